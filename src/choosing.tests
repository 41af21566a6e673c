import ./contractions { Contraction, Places }
import ./helpers { contraction, symbols_of }
import ./reading
import ./writing

// Whether letters stand alone between these, to both the writer and the reader. If they do, "it"
// becomes the cell of x, and so a real x needs a grade 1 indicator. If they don't, neither happens.
fn is_alone(before: Str, after: Str) -> Bool {
  table = Table([contraction("it", "1346", Places { alone: true })])
  word = symbols_of("{before}it{after}")
  start = symbols_of(before).size
  is_found = stands_alone(word, start, start + 2)
  expect writing.write(table, word).any(cell => cell.role == :contraction(0)) == is_found

  // With no table, nothing marks the x.
  cells = writing.write(Table([]), symbols_of("{before}x{after}")).map(cell => cell.dots)
  expect reading.read_word(table, cells).contains("it") == is_found
  is_found
}

// Every character that has a sign and isn't a letter, and the lookalikes.
const others = `!"#$%&'()*+,-./0123456789:;<=>?@[\]^_{|}~¢£€°π—•±×÷−≠≤≥‘’“”–…` + "`"

fn marks_where(test_mark: fn(Str) -> Bool) -> Text {
  Text.from_chars(others.char_list().filter(char => test_mark("{char}")))
}

test "only an opening bracket, a quote, a hyphen or a dash may come before a word that's alone" {
  expect marks_where(mark => is_alone(mark, "")) == `"'(-[{—‘’“”–`
}

test "only closing punctuation, a hyphen or a dash may come after it" {
  expect marks_where(mark => is_alone("", mark)) == `!"'),-.:;?]}—‘’“”–…`
}

test "only a hyphen or a dash parts it from another word" {
  expect marks_where(mark => is_alone("a{mark}", "")) == "-—–"
  expect marks_where(mark => is_alone("", "{mark}a")) == "-—–"
}

test "just six endings may follow an apostrophe" {
  alphabet = "abcdefghijklmnopqrstuvwxyz".char_list()
  endings = alphabet.flat_map(first => ["{first}"] + alphabet.map(second => "{first}{second}"))
  expect endings.filter(ending => ending != "it" and is_alone("", "'{ending}"))
    == ["d", "ll", "re", "s", "t", "ve"]
}

test is_alone {
  `a-(["`, `'ve."])—a` => true
  "", "’LL,"           => true
  "($", ""             => false
  "$(", ""             => false
  "", ")%"             => false
  "", "'s's"           => false
  "", "'ss"            => false
  "", "'s2"            => false
  "", ".'s"            => false
}

// With only two letters, entries often overlap.
type Letter = a | b
type Letters = List<Letter> where 1 <= it.size <= 3
type Cells = List<Dots> where 1 <= it.size <= 3
data Row { letters: Letters, cells: Cells, places: Places }

// Leaves out the rows that a table refuses.
fn table_of(rows: [Row]) -> Table {
  var given = List<Contraction>()
  for row in rows {
    print = row.letters.map(letter => letter.name).join("")
    given.push(Contraction { print, cells: row.cells, places: row.places })
    _ = Table(given) catch _ { _ = given.pop() }
  }

  Table(given)
}

// The first entry for the letters from `start` to `end` that's allowed there, in a word of letters.
fn first_entry(table: Table, word: [Char], start: Int, end: Int) -> Entry? {
  table.entries.first_where(entry => {
    entry.letters == word[start..end] and match (start == 0, end == word.size) {
      (true, true) => entry.places.alone
      (true, false) => entry.places.start
      (false, false) => entry.places.middle
      (false, true) => entry.places.end
    }
  })
}

// Every way to write a word from `start` on.
fn spellings(table: Table, word: [Char], start: Int) -> List<List<Dots>> {
  if start == word.size { return [[]] }

  var found = spellings(table, word, start + 1).map(rest => copy signs.cells_of(word[start]) + rest)
  for end in start + 1..=word.size {
    entry = first_entry(table, word, start, end) else continue
    found.append(spellings(table, word, end).map(rest => entry.cells + rest))
  }

  found
}

// The number of cells, and then of those that have neither dot 1 nor dot 4.
fn weight(cells: [Dots]) -> (Int, Int) {
  (cells.size, cells.count(cell => cell % 2 == 0 and cell / 8 % 2 == 0))
}

fn chosen(table: Table, word: [Char]) -> List<Dots> {
  choices = choose(table, symbols_of(Text.from_chars(word)))
  var cells = List<Dots>(), at = 0
  while at < word.size {
    if choices[at] is some(index) {
      cells.extend(table.entries[index].cells)
      at += table.entries[index].letters.size
    } else {
      cells.extend(signs.cells_of(word[at]))
      at += 1
    }
  }

  cells
}

test "the spelling is the table's for the whole word, or else the best there is" (rows: List<Row>) {
  table = table_of(rows)
  for size in 1..=5 {
    for code in 0..1 << size {
      word = List.filled_by(size, at => if (code >> at) % 2 == 0 { Char('a') } else { Char('b') })
      if first_entry(table, word, 0, size) is some(entry) {
        expect chosen(table, word) == entry.cells
      } else {
        expect weight(chosen(table, word)) == spellings(table, word, 0).map(weight).min()
      }
    }
  }
}
