// Both of a quotation's marks read back as the same straight quote, so no flag shows one that faces
// the wrong way. So these tests give the cells, or put quotations together and know which mark is
// which.

import ../braille { translate }
import ../src/contractions { Table }
import ../src/helpers { sample_table, shown }
import ../src/pages { Layout }
import ./embossing { embossed }

test "a curly quote faces as it does in print" {
  expect embossed("said:“Stop” wait—”she") == "SAID3^8,/OP0 WAIT,-0%E"
  expect embossed("“ a ” ”a“") == ";;^8 A ;;0 0A^8"
}

test "a straight quote's direction is guessed, and a curly one counts as the way that it faces" {
  expect embossed(`said:"Hi"`) == "SAID30,HI0"
  expect embossed(`a:“un-"a ”a/"a`) == "A3^8UN-0A 0A_/^8A"
  expect embossed(`a/"...” "“a”"s ”".`) == "A_/^84440 88A00S ;;004"
}

// Checks the two marks of a quotation, with straight quotes, curly ones and one of each.
fn check_quotation(table: Table, before: Str, quoted: Str, after: Str) {
  layout = Layout { cells_per_line: 100, lines_per_page: 1, has_page_numbers: false }
  for (open, close) in [("\"", "\""), ("“", "”"), ("“", "\""), ("\"", "”")] {
    document = translate(table, [:paragraph(before + open + quoted + close + after)], layout)
    marks = document.pages[0].lines[0].cells.filter(cell => cell.role == :punctuation)
    opening = shown(marks.filter(cell => cell.source?.start == before.size))
    closing = shown(marks.filter(cell => cell.source?.start == (before + open + quoted).size))
    expect opening is "8" | "^8" and closing == "0"
    expect document.flags.all(flag => flag.reason != :misread)
  }
}

const befores: List<Text> = [
  "",
  "a ",
  "(",
  "['",
  "a—",
  "a-",
  "a—(",
  "a/",
  "f(",
  "a[",
  "a\{",
  `"a"/`,
  `"a-"/`,
  `"a"—`,
]

const ends: List<Text> = ["", " a", ",", ".", "?", ")", "').", "];"]
const sequels: List<Text> = ["—a", "/a", "'s", "___", `/"a"`, `—"a"`]

test "a quotation within a word opens and closes, whatever it holds" {
  set_time_limit(120s)
  table = sample_table()
  for quoted in `a his A 5 $5 ½ ☃ un- -ing so— - ? . ... ( ) / ' 'a' a, a,b ___ "a" "un-"`.words() {
    for before in befores {
      for after in ends + sequels { check_quotation(table, before, quoted, after) }
    }
  }
}

test "a quotation of several words opens and closes" {
  set_time_limit(120s)
  table = sample_table()
  for first in `a his $5 -ing ...a 'a (a)`.words() {
    for before in befores {
      for last in ["a", "5", "a.", "a'", "a:", "a)"] {
        for after in ends + sequels { check_quotation(table, before, "{first} {last}", after) }
      }
    }
  }
}

test "a quotation of several words may begin with an ellipsis, or break off" {
  table = sample_table()
  for quoted in ["... a", ". . . a", "a so—", "a un-", "a and/", "a 'so—'"] {
    for before in ["", "a ", "(", "['"] {
      for after in ends { check_quotation(table, before, quoted, after) }
    }
  }
}
