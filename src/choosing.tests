import ./contractions { Contraction, Places }
import ./helpers {
  anywhere, contraction, dots_of, shown, small_table, symbols_of, table_of_accepted,
}
import ./reading
import ./writing

// Whether letters stand alone between these, to both the writer and the reader. If they do, "it"
// becomes the cell of x, and so a real x needs a grade 1 indicator. If they don't, neither happens.
fn is_alone(before: Str, after: Str) -> Bool {
  table = Table([contraction("it", "1346", Places { alone: true })])
  word = symbols_of("{before}it{after}")
  start = symbols_of(before).size
  is_found = stands_alone(word, start, start + 2)
  expect writing.write(table, word).any(cell => cell.role == :contraction(0)) == is_found

  // With no table, nothing marks the x.
  cells = writing.write(Table([]), symbols_of("{before}x{after}")).map(cell => cell.dots)
  expect reading.read_word(table, cells).contains("it") == is_found
  is_found
}

// Every character that has a sign and isn't a letter, and the lookalikes.
const others = `!"#$%&'()*+,-./0123456789:;<=>?@[\]^_{|}~¢£€°π—•±×÷−≠≤≥√∠≈·‘’“”–…` + "`"

fn marks_where(test_mark: fn(Str) -> Bool) -> Text {
  Text.from_chars(others.char_list().filter(char => test_mark("{char}")))
}

test "only an opening bracket, a quote, a hyphen or a dash may come before a word that's alone" {
  expect marks_where(mark => is_alone(mark, "")) == `"'(-[{—‘’“”–`
}

test "only closing punctuation, a hyphen or a dash may come after a word that's alone" {
  expect marks_where(mark => mark != "“" and is_alone("", mark)) == `!"'),-.:;?]}—‘’”–…`
}

test "a word sign would be misread before an opening quote, so the word is spelled out" {
  expect shown(writing.write(small_table(), symbols_of("it“"))) == "it^8"
  expect reading.read_word(small_table(), dots_of("x^8")) == `x"`
}

test "only a hyphen or a dash may part a word that's alone from another" {
  expect marks_where(mark => is_alone("a{mark}", "")) == "-—–"
  expect marks_where(mark => is_alone("", "{mark}a")) == "-—–"
}

test "only a bracket may touch a lower sign for a whole word" {
  table = small_table()
  for (before, after, brackets) in [("", "his", "([\{"), ("his", "", ")]}")] {
    expect marks_where(mark => {
      writing.write(table, symbols_of(before + mark + after))
        .any(cell => cell.role is :contraction(_))
    }) == brackets
  }
}

test "a later entry replaces a lower sign beside punctuation, unless letters are shorter" {
  alone = Places { alone: true }
  for (numbers, expected) in [("2456-234", "ws4"), ("2456-1-1-234", "was4")] {
    table = Table([contraction("was", "356", alone), contraction("was", numbers, alone)])
    expect shown(writing.write(table, symbols_of("was."))) == expected
  }
}

test "a word is alone before just six endings that follow an apostrophe" {
  alphabet = "abcdefghijklmnopqrstuvwxyz".char_list()
  endings = alphabet.flat_map(first => ["{first}"] + alphabet.map(second => "{first}{second}"))
  expect endings.filter(ending => ending != "it" and is_alone("", "'{ending}"))
    == ["d", "ll", "re", "s", "t", "ve"]
}

test is_alone {
  `a-(["`, `'ve."])—a` => true
  "", "’LL,"           => true
  "($", ""             => false
  "$(", ""             => false
  "", ")%"             => false
  "", "'s's"           => false
  "", "'ss"            => false
  "", "'s2"            => false
  "", ".'s"            => false
}

// With only two letters, entries often overlap.
type Letter = a | b
type Letters = List<Letter> where 1 <= it.size <= 3
type Cells = List<Dots> where 1 <= it.size <= 3
data Row { letters: Letters, cells: Cells, is_lower: Bool, places: Places }

fn contraction_of(row: Row) -> Contraction {
  print = row.letters.map(letter => letter.name).join("")
  cells = if row.is_lower { row.cells.map(cell => Dots(cell & 0b110110)) } else { row.cells }
  Contraction { print, cells, places: row.places }
}

// The rest is a slow model, for words made of a and b, in either case, and a few marks.
data Piece { print: List<Char>, cells: List<Dots>, is_contraction: Bool }

fn by_itself(char: Char) -> Piece {
  Piece { print: [char], cells: signs.cells_of(char.lower_ascii()), is_contraction: false }
}

fn lacks_top_dots(cell: Dots) -> Bool { cell % 2 == 0 and cell / 8 % 2 == 0 }
fn has_letter(word: [Char], at: Int) -> Bool { word.get(at) is some('a' | 'b' | 'A' | 'B') }

// Whether an indicator comes between the letter at `at` and one before it.
fn has_indicator(word: [Char], at: Int) -> Bool {
  at < word.size
    and word[..at + 1] is [.., 'a' | 'b', 'A' | 'B'] | [.., 'A' | 'B', 'A' | 'B', 'a' | 'b']
}

// The entries for the letters from `start` to `end` whose places allow them there.
fn entries_for(table: Table, word: [Char], start: Int, end: Int) -> List<Entry> {
  for at in start + 1..end {
    if has_indicator(word, at) { return [] }
  }

  begins = Text.from_chars(word[..start]).trim_chars(ascii_set(`("`))
  ends = Text.from_chars(word[end..]).cut('-').0.trim_chars(ascii_set(`)".`))
  is_at_beginning = begins.is_empty() or begins.ends_with("-")
  table.entries.filter(entry => {
    entry.letters == word[start..end].map(char => char.lower_ascii())
      and (entry.places.start or not has_indicator(word, start))
      and (entry.places.end or not has_indicator(word, end))
      and match (has_letter(word, start - 1), has_letter(word, end)) {
        (false, false) =>
          entry.places == anywhere or (entry.places.alone and is_at_beginning and ends.is_empty())
        (false, true) => entry.places.start and (entry.places.middle or is_at_beginning)
        (true, true) => entry.places.middle
        (true, false) => entry.places.end
      }
  })
}

// Every way to write a word from `start` on.
fn spellings(table: Table, word: [Char], start: Int) -> List<List<Piece>> {
  if start == word.size { return [[]] }

  var found = spellings(table, word, start + 1).map(rest => [by_itself(word[start])] + rest)
  for end in start + 1..=word.size {
    is_whole = not has_letter(word, start - 1) and not has_letter(word, end)
    touches = [start - 1, end].any(at => word.get(at) is some(mark) and mark is not '(' | ')')
    entries = entries_for(table, word, start, end)
    at = entries.find_where(entry => {
      not (is_whole and touches and entry.cells.all(lacks_top_dots) and entry.places != anywhere)
    }) else continue

    piece = Piece { print: entries[at].letters, cells: entries[at].cells, is_contraction: true }
    with_entry = spellings(table, word, end).map(rest => [piece] + rest)
    if is_whole and at == 0 { return with_entry }
    found.extend(with_entry)
  }

  found
}

// The fewest cells win, then the fewest lower ones, and then the longer contraction.
fn weight(pieces: [Piece]) -> (Int, Int, List<Int>) {
  cells = pieces.flat_map(piece => piece.cells)
  lengths = pieces.map(piece => if piece.is_contraction { -piece.print.size } else { 0 })
  (cells.size, cells.count(lacks_top_dots), lengths)
}

fn modeled(table: Table, word: [Char]) -> List<Dots> {
  var best = copy spellings(table, word, 0).sorted_by(weight)[0]
  if best.size >= 2
      and best.all(piece => piece.cells.all(lacks_top_dots))
      and edit best.last_where(piece => piece.is_contraction) is some(last) {
    last.cells = last.print.flat_map(letter => signs.cells_of(letter))
  }

  best.flat_map(piece => piece.cells)
}

fn chosen(table: Table, word: [Char]) -> List<Dots> {
  choices = choose(table, symbols_of(Text.from_chars(word)))
  var cells = List<Dots>(), at = 0
  while at < word.size {
    if choices[at] is some(index) {
      cells.extend(table.entries[index].cells)
      at += table.entries[index].letters.size
    } else {
      cells.extend(by_itself(word[at]).cells)
      at += 1
    }
  }

  cells
}

// Every word of these letters, up to this size.
fn words_up_to(longest: Int, letters: Str = "ab") -> List<Text> {
  if longest == 0 { return [] }
  ([""] + words_up_to(longest - 1, letters)).flat_map(
    word => letters.char_list().map(letter => "{word}{letter}")
  )
}

test "the spelling is the table's for the whole word, or else the best there is" (rows: List<Row>) {
  table = table_of_accepted(rows.map(contraction_of))
  for word in words_up_to(5) {
    expect chosen(table, word.char_list()) == modeled(table, word.char_list())
  }
}

test "the spelling is the best that a word's capital indicators leave" (rows: List<Row>) {
  table = table_of_accepted(rows.map(contraction_of))
  for word in words_up_to(4, "abAB") {
    expect chosen(table, word.char_list()) == modeled(table, word.char_list())
  }
}

test "the spelling beside punctuation is the best that UEB's rules leave" (rows: List<Row>) {
  table = table_of_accepted(rows.map(contraction_of))
  for letters in words_up_to(3) {
    for before in ["", "(", `"`, `"(`, "/", "a-"] {
      for after in ["", ")", ".", ").", "/", "-a"] {
        word = (before + letters + after).char_list()
        expect chosen(table, word) == modeled(table, word)
      }
    }
  }
}
