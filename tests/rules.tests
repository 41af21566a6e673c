// Checks the rules in NOTES.md on generated worksheets and tables. The checks work from the print
// and the finished pages, and use none of the library's own helpers for the rule that they check.

import ../braille { translate }
import ../src/contractions { Table }
import ../src/helpers { sample_table, table_of_accepted }
import ../src/pages { Layout }
import ../src/worksheet { Block }
import ./generated { Draft, Row, Shape, block_of, contraction_of, layout_of, pieces }
import ./page_checks { check_flags, check_lines, check_sizes, check_sources, words_of }
import ./word_checks { check_cell, check_word }

pub fn check_rules(table: Table, blocks: [Block], shape: Shape) {
  document = translate(table, blocks, layout_of(shape))
  cells = document.pages
    .flat_map(page => page.lines.flat_map(line => line.cells))
    .filter(cell => cell.role is not :margin | :continuation | :page_number)

  check_sizes(document.brf(), shape)
  check_flags(table, blocks, document, shape.has_page_numbers)
  check_sources(blocks, cells)
  check_lines(blocks, document, shape.width)
  for cell in cells { check_cell(table, blocks, cell) }
  for word in words_of(document) { check_word(table, blocks, word) }
}

test "a worksheet keeps the rules in NOTES.md with the sample table" (
  drafts: List<Draft>,
  shape: Shape,
) {
  check_rules(sample_table(), drafts.map(block_of), shape)
}

test "a worksheet keeps the rules in NOTES.md with any table" (
  rows: List<Row>,
  drafts: List<Draft>,
  shape: Shape,
) {
  check_rules(table_of_accepted(rows.map(contraction_of)), drafts.map(block_of), shape)
}

test "every word of three pieces keeps the rules in NOTES.md" {
  set_time_limit(120s)
  table = sample_table()
  for first in pieces {
    blocks =
      pieces.map(second => Block.paragraph(pieces.map(third => first + second + third).join(" ")))
    check_rules(table, blocks, Shape { width: 9, height: 8, has_page_numbers: true })
  }
}

test "any text is translated, and only its unknown characters and typography are flagged" (
  text: Text,
) {
  layout = Layout { cells_per_line: 12, lines_per_page: 4, has_page_numbers: true }
  table = sample_table()
  blocks: List<Block> = [:paragraph(text)]
  check_flags(table, blocks, translate(table, blocks, layout), true)
}
