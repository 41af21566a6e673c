// Helpers that translate with the sample table, and show the result in Braille ASCII.

import ../braille { Document, read_brf, translate }
import ../src/helpers { sample_table }
import ../src/pages { Layout }
import ../src/worksheet { Block, Question }

pub const one_line = Layout { cells_per_line: 1000, lines_per_page: 1, has_page_numbers: false }

// In the print of these three, a ~ stands for U+00A0.
pub fn heading(print: Str) -> Block { :heading(typed(print)) }
pub fn paragraph(print: Str) -> Block { :paragraph(typed(print)) }

pub fn question(number: Size, print: Str) -> Block {
  :question(Question { number, text: typed(print) })
}

fn typed(print: Str) -> Text { print.replace("~", "\u{a0}") }

pub fn on_one_line(print: Str) -> Document {
  translate(sample_table(), [:paragraph(print)], one_line)
}

pub fn on_pages(blocks: [Block], cells_per_line: Int) -> Document {
  layout = Layout { cells_per_line, lines_per_page: 25, has_page_numbers: false }
  translate(sample_table(), blocks, layout)
}

// Leaves out the empty lines at the end of the page.
pub fn lines_of(document: Document) -> List<Text> {
  document.brf().trim_end().split_text("\r\n").map(line => "{line}")
}

pub fn read_back(file: Str) -> Text { read_brf(sample_table(), file, false).trim() }

// Returns a paragraph's cells, without its indent. It has to read back as its print, but with
// straight quotes, and just the words that have curly ones are flagged.
pub fn embossed(print: Str) -> Text {
  document = on_one_line(print)
  expect read_back(document.brf()) == straightened(print)
  curly = print.words().filter(word => straightened(word) != word)
  expect document.flags.map(flag => "{flag.print} {flag.reason}")
    == curly.map(word => "{word} typography")

  document.brf().trim()
}

fn straightened(print: Str) -> Text { print.replace("“", `"`).replace("”", `"`) }
