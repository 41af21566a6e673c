// School math as it's embossed with the sample table, in Braille ASCII.

import ../braille { Document, read_brf, translate }
import ../src/helpers { sample_table }
import ../src/pages { Layout }

const one_line = Layout { cells_per_line: 1000, lines_per_page: 1, has_page_numbers: false }

fn paragraph(print: Str) -> Document { translate(sample_table(), [:paragraph(print)], one_line) }
fn read_back(file: Str) -> Text { read_brf(sample_table(), file, false).trim() }

// Leaves out the indent. The paragraph has to read back as its print, with no flags.
fn embossed(print: Str) -> Text {
  document = paragraph(print)
  expect read_back(document.brf()) == print and document.flags.is_empty()
  document.brf().trim()
}

test "a root, an angle, an approximation and a dot are just marks" {
  expect embossed("√16 ∠ABC π≈3.14 3·4") == `"%#AF _[,,ABC .P^9#C4AD #C"4#D`
  expect embossed("√.5 √x it≈ 3·a") == `"%#4E "%X IT^9 #C"4A`
}

test "of those, only the dot is a lower sign" {
  expect embossed("in√ in∠ in≈ in·") == `9"% 9_[ 9^9 IN"4`
}
