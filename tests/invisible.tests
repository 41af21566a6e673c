// Text that has invisible characters, as it's embossed with the sample table. In the print here, a
// | stands for one of them, and a ~ for U+00A0.

import ../braille { Document, translate }
import ../src/helpers { sample_table }
import ../src/pages { Layout }
import ../src/proofreading { Flag }
import ../src/worksheet { Source }

fn embossed(print: Str, invisible: Str = "\u{ad}", cells_per_line: Int = 40) -> Document {
  layout = Layout { cells_per_line, lines_per_page: 25, has_page_numbers: false }
  text = print.replace("|", invisible).replace("~", "\u{a0}")
  translate(sample_table(), [:paragraph(text)], layout)
}

fn shown(document: Document) -> Text { document.brf().trim_end() }

test "soft hyphens don't spoil a word, and a zero-width space by itself isn't one" {
  document = embossed("The un|der|stand|ing is \u{200b} here.")
  expect shown(document) == `  ,! "U/&+ IS "H4`
  expect document.flags == [
    Flag {
      print: "un\u{ad}der\u{ad}stand\u{ad}ing",
      read_back: "understanding",
      reason: :typography,
      source: Source { block: 0, part: :text, start: 4, end: 23 },
      page: 1,
      line: 1,
    },
  ]
}

test "a number goes on through an invisible character" {
  document = embossed("3\u{2060}b 1\u{feff}2")
  expect shown(document) == "  #C;B #AB"
  expect document.flags.map(flag => flag.reason) == [:typography, :typography]
}

test "so do a fraction, a power and a blank" {
  document = embossed("¹|²|/|₃|₄ x⁻|³ _|_", each("\u{ad}", "\u{200b}", "\u{2060}", "\u{feff}"))
  expect shown(document) == `  #AB/CD ;;X9<"-#C> .-`
}

test "one at either end of a word is flagged too, unless the word has a more serious flag" {
  expect embossed("|a b| | ☃|").flags.map(flag => (flag.print, flag.reason))
    == [("\u{ad}a", :typography), ("b\u{ad}", :typography), ("☃\u{ad}", :no_sign)]
}

test "a text that has nothing else takes no room" {
  expect embossed("|| |~|") == Document { pages: [], flags: [] }
}

test "they neither join words nor undo a join" {
  expect shown(embossed("The rope is 12{each("~|~", "|~|")}m long.", cells_per_line: 18))
    == "  ,! ROPE IS\r\n#AB ;M L;G4"

  expect shown(embossed("The rope is 12{each("| |", " |~", "~| ")}m long.", "\u{2060}", 18))
    == "  ,! ROPE IS #AB\r\n;M L;G4"
}

test "a space's source takes in the invisible characters beside it, and so do the words' flags" {
  document = embossed("a| \u{200b}b")
  expect shown(document) == "  A ;B"
  expect document.pages[0].lines[0].cells[2..].map(cell => cell.source)
    == [bytes(0, 1), bytes(1, 7), bytes(7, 8), bytes(7, 8)]

  expect document.flags.map(flag => (flag.reason, flag.source))
    == [(:typography, bytes(0, 3)), (:typography, bytes(4, 8))]
}

fn bytes(start: Size, end: Size) -> Source { Source { block: 0, part: :text, start, end } }
