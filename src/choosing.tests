import ./contractions { Places }
import ./helpers { contraction, symbols_of }
import ./reading
import ./writing

// Whether letters stand alone between these, to both the writer and the reader. If they do, "it"
// becomes the cell of x, and so a real x needs a grade 1 indicator. If they don't, neither happens.
fn is_alone(before: Str, after: Str) -> Bool {
  table = Table([contraction("it", "1346", Places { alone: true })])
  word = symbols_of("{before}it{after}")
  start = symbols_of(before).size
  is_found = stands_alone(word, start, start + 2)
  expect writing.write(table, word).any(cell => cell.role == :contraction(0)) == is_found

  // With no table, nothing marks the x.
  cells = writing.write(Table([]), symbols_of("{before}x{after}")).map(cell => cell.dots)
  expect reading.read_word(table, cells).contains("it") == is_found
  is_found
}

// Every character that has a sign and isn't a letter, and the lookalikes.
const others = `!"#$%&'()*+,-./0123456789:;<=>?@[\]^_{|}~¢£€°π—•±×÷−≠≤≥‘’“”–…` + "`"

fn marks_where(test_mark: fn(Str) -> Bool) -> Text {
  Text.from_chars(others.char_list().filter(char => test_mark("{char}")))
}

test "only an opening bracket, a quote, a hyphen or a dash may come before a word that's alone" {
  expect marks_where(mark => is_alone(mark, "")) == `"'(-[{—‘’“”–`
}

test "only closing punctuation, a hyphen or a dash may come after it" {
  expect marks_where(mark => is_alone("", mark)) == `!"'),-.:;?]}—‘’“”–…`
}

test "only a hyphen or a dash parts it from another word" {
  expect marks_where(mark => is_alone("a{mark}", "")) == "-—–"
  expect marks_where(mark => is_alone("", "{mark}a")) == "-—–"
}

test "just six endings may follow an apostrophe" {
  alphabet = "abcdefghijklmnopqrstuvwxyz".char_list()
  endings = alphabet.flat_map(first => ["{first}"] + alphabet.map(second => "{first}{second}"))
  expect endings.filter(ending => ending != "it" and is_alone("", "'{ending}"))
    == ["d", "ll", "re", "s", "t", "ve"]
}

test is_alone {
  `a-(["`, `'ve."])—a` => true
  "", "’LL,"           => true
  "($", ""             => false
  "$(", ""             => false
  "", ")%"             => false
  "", "'s's"           => false
  "", "'ss"            => false
  "", "'s2"            => false
  "", ".'s"            => false
}
