// Text that has invisible characters, as it's embossed with the sample table. In the print here, a
// | stands for one of them, and a ~ for U+00A0.

import ../braille { Document }
import ../src/proofreading { Flag }
import ../src/worksheet { Source }
import ./embossing { lines_of, on_pages, paragraph }

fn pasted(print: Str, invisible: Str = "\u{ad}", cells_per_line: Int = 40) -> Document {
  on_pages([paragraph(print.replace("|", invisible))], cells_per_line)
}

test "soft hyphens don't spoil a word, and a zero-width space by itself isn't one" {
  document = pasted("The un|der|stand|ing is \u{200b} here.")
  expect lines_of(document) == [`  ,! "U/&+ IS "H4`]
  expect document.flags == [
    Flag {
      print: "un\u{ad}der\u{ad}stand\u{ad}ing",
      read_back: "understanding",
      reason: :typography,
      source: Source { block: 0, part: :text, start: 4, end: 23 },
      page: 1,
      line: 1,
    },
  ]
}

test "a number goes on through an invisible character" {
  document = pasted("3\u{2060}b 1\u{feff}2")
  expect lines_of(document) == ["  #C;B #AB"]
  expect document.flags.map(flag => flag.reason) == [:typography, :typography]
}

test "so do a fraction, a power and a blank" {
  document = pasted("¹|²|/|₃|₄ x⁻|³ _|_", each("\u{ad}", "\u{200b}", "\u{2060}", "\u{feff}"))
  expect lines_of(document) == [`  #AB/CD ;;X9<"-#C> .-`]
}

test "one at either end of a word is flagged too, unless the word has a more serious flag" {
  expect pasted("|a b| | ☃|").flags.map(flag => (flag.print, flag.reason))
    == [("\u{ad}a", :typography), ("b\u{ad}", :typography), ("☃\u{ad}", :no_sign)]
}

test "a text that has nothing else takes no room" {
  expect pasted("|| |~|") == Document { pages: [], flags: [] }
}

test "they neither join words nor undo a join" {
  expect lines_of(pasted("The rope is 12{each("~|~", "|~|")}m long.", cells_per_line: 18))
    == ["  ,! ROPE IS", "#AB ;M L;G4"]

  expect lines_of(pasted("The rope is 12{each("| |", " |~", "~| ")}m long.", "\u{2060}", 18))
    == ["  ,! ROPE IS #AB", ";M L;G4"]
}

test "a space's source takes in the invisible characters beside it, and so do the words' flags" {
  document = pasted("a| \u{200b}b")
  expect lines_of(document) == ["  A ;B"]
  expect document.pages[0].lines[0].cells[2..].map(cell => cell.source)
    == [bytes(0, 1), bytes(1, 7), bytes(7, 8), bytes(7, 8)]

  expect document.flags.map(flag => (flag.reason, flag.source))
    == [(:typography, bytes(0, 3)), (:typography, bytes(4, 8))]
}

fn bytes(start: Size, end: Size) -> Source { Source { block: 0, part: :text, start, end } }
