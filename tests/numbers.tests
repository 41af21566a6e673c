// A student gives every digit the number and level that it has in print. These tests find the
// numbers in the print and in the dots, with none of the library's code, and compare them. They
// show a number as "20", "^2" if it's raised, "_3" if it's lowered, or "1/2".

import ../braille { translate }
import ../src/contractions { Table }
import ../src/helpers { sample_table }
import ./embossing { one_line }

// Takes as many of these characters as there are from the front of a word.
fn take_run(edit rest: List<Char>, chars: Str) -> Text {
  var run = ""
  while rest.first() is some(char) and chars.contains("{char}") { run.push_char(rest.remove(0)) }
  run
}

// Takes one of these characters, if it's at the front.
fn take_one(edit rest: List<Char>, chars: Str) -> Bool {
  is_there = rest.first() is some(char) and chars.contains("{char}")
  if is_there { _ = rest.remove(0) }
  is_there
}

fn numbers_in_print(word: Str) -> List<Text> {
  var rest = word.char_list(), numbers = List<Text>()
  while rest.first() is some(first) {
    match first {
      '½' => {
        _ = rest.remove(0)
        numbers.push("1/2")
      }
      '²' => {
        top = "2".repeat(take_run(edit rest, "²").char_count())
        if rest is ['/', '₃', ..] {
          _ = rest.remove(0)
          numbers.push(top + "/" + take_run(edit rest, "₃").replace("₃", "3"))
        } else {
          numbers.push("^" + top)
        }
      }
      '₃' => numbers.push("_" + take_run(edit rest, "₃").replace("₃", "3"))
      '5' => numbers.push(take_run(edit rest, "5,.").trim_chars(marks))
      else => _ = rest.remove(0)
    }
  }

  numbers
}

const marks = ascii_set(",.")

// Reads a word of Braille ASCII as a student would, who knows only the rules of UEB.
fn numbers_in_braille(word: Str) -> List<Text> {
  is_grade_1_word = word.starts_with(";;")
  var rest = word.trim_prefix(";;").char_list(), numbers = List<Text>()
  var is_after_number = false, level = "", is_in_group = false
  while not rest.is_empty() {
    is_grade_1 = take_one(edit rest, ";") or is_grade_1_word or is_after_number
    cell = rest.remove(0)
    if is_grade_1 and cell is '9' | '5' {
      level = if cell == '9' { "^" } else { "_" }
      is_in_group = (is_grade_1_word or is_after_number) and take_one(edit rest, "<")
      continue
    }

    match cell {
      '#' => {
        numbers.push(level + as_digits(take_run(edit rest, "ABCDEFGHIJ14/")))
        is_after_number = true
      }
      '"' | '^' | '_' | '.' | '@' => _ = rest.remove(0)  // These begin signs of two cells.
      '-' => is_after_number = false
      '>' if is_grade_1 => is_in_group = false
      else => {}
    }

    if not is_in_group { level = "" }
  }

  numbers
}

fn as_digits(ascii: Str) -> Text {
  Text.from_chars(ascii.char_list().map(cell => {
    "1234567890,./".char_list()[
      "ABCDEFGHIJ14/".char_list().find(cell) else panic("not in a number")
    ]
  })).trim_chars(marks)
}

test numbers_in_print {
  "5½.5,5"     => ["5", "1/2", "5,5"]
  "x²²⁻²/₃₃/₃" => ["^22", "2/33", "_3"]
}

test numbers_in_braille {
  "#B#A/B"          => ["2", "1/2"]
  "#BA/B"           => ["21/2"]
  "X;9#BE"          => ["^25"]
  "X;9#B4E"         => ["^2.5"]
  "X9#B"            => ["2"]
  `#E9<"-#C"6#B>#E` => ["5", "^3", "^2", "5"]
}

// The "in" has the cell of a level indicator, and the b has that of a digit.
const pieces: List<Text> = ["5", "½", "²", "⁻", "₃", "/", ".", ",", "-", "b", "in"]

type Piece = Int where 0 <= it < 11

fn check_numbers(table: Table, words: [Text]) {
  document = translate(table, [:paragraph(words.join(" "))], one_line)
  file = document.brf().replace("\"\r\n\u{c}", "").replace("\u{c}", "")
  expect file.words().map(numbers_in_braille) == words.map(word => numbers_in_print(word))

  // Only a fraction with a plain slash reads back in another form.
  expect document.flags.map(flag => "{flag.print} {flag.reason}")
    == words.filter(word => word.contains("²/₃")).map(word => "{word} typography")
}

fn words_of(count: Int) -> List<Text> {
  if count == 0 { return [""] }
  words_of(count - 1).flat_map(word => pieces.map(piece => word + piece))
}

test "a student finds the print's numbers in every word of up to five pieces" {
  set_time_limit(120s)
  expect pieces.size == 11
  table = sample_table()
  for count in 1..=5 {
    for words in words_of(count).chunks(50) { check_numbers(table, words) }
  }
}

test "a student finds the print's numbers in a word of any length" (
  first: Piece,
  rest: List<Piece>,
) {
  check_numbers(sample_table(), [pieces[first] + rest.map(piece => pieces[piece]).join("")])
}
