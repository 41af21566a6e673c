// Translates worksheets into pages of braille, and reads braille back into print.

import ./src/brf { NotBraille }
import ./src/cells
import ./src/composing { write_block }
import ./src/contractions { Table }
import ./src/dots { Dots }
import ./src/indents
import ./src/joins
import ./src/pages { BadLayout, Layout, Page }
import ./src/proofreading { Flag }
import ./src/spelling
import ./src/table_text
import ./src/worksheet { Block }

// The flags are in reading order.
pub data Document { pages: List<Page>, flags: List<Flag> }

// Translates a worksheet, and proofreads the result. One that has no words has no pages.
export fn translate(table: Table, blocks: [Block], layout: Layout) -> Document fails BadLayout {
  // No worksheet is refused for what it says, and 20 cells can hold any page's number.
  spec fewest_lines = if layout.has_page_numbers { 2 } else { 1 }
  claim if 8 <= layout.cells_per_line <= 1000 and fewest_lines <= layout.lines_per_page <= 1000 {
    succeeds or (layout.has_page_numbers and layout.cells_per_line < 20 and fails :too_many_pages)
  }

  // Every page has just the lines that were asked for, and none is too long.
  claim if succeeds {
    every page in result.pages { pages.fits(page, layout) }
  }

  // The pages have the signs for all the print, each once and in order, and every contraction is in
  // a place that its entry allows. Each of those cells leads back to its own print. No word that
  // has a contraction and another sign is all lower, and a curly quote keeps its direction. A
  // student gives every digit the number and level that it has in print.
  claim if succeeds {
    spelling.spell_blocks(pages.flow_of(result.pages, layout), table, blocks)
  }

  // A reader takes for digits exactly the cells that are digits, even in a number that's divided
  // between lines or pages.
  claim if succeeds { cells.has_clear_numbers(pages.flow_of(result.pages, layout)) }

  // Joined words share a line, if one can hold them. If not, they're only parted at the end of a
  // line that has no other words.
  claim if succeeds {
    every index, block in blocks {
      joins.are_kept(
        pages.lines_of(result.pages),
        block,
        write_block(table, block, index),
        layout.cells_per_line,
      )
    }
  }

  // A paragraph's first line begins after two blanks, and a question's later lines after four.
  claim if succeeds {
    every index, block in blocks {
      indents.are_kept(pages.lines_of(result.pages), block, write_block(table, block, index))
    }
  }

  // A space leads back to the print between its neighbors, and the layout's cells lead nowhere.
  claim if succeeds {
    every page in result.pages { pages.has_true_gaps(page, layout) }
  }

  // A word is flagged just when it reads back differently, or has a character with no sign.
  claim if succeeds {
    proofreading.are_flags_for(
      result.flags,
      table,
      worksheet.words_of(blocks),
      proofreading.words_on(proofreading.sheets_of(result.pages), layout.has_page_numbers),
    )
  }

  layout.check()
  passages = composing.passages_of(table, blocks, layout.cells_per_line)
  spec composed = passages
  finished = pages.paginate(passages, layout)
  proof composing.lines_reach_pages(finished, composed, table, blocks, layout.cells_per_line)

  found = proofreading.words_on(proofreading.sheets_of(finished), layout.has_page_numbers)
  flags = proofreading.find_flags(table, worksheet.words_of(blocks), found)
  Document { pages: finished, flags }
}

// Returns the file that an embosser takes: Braille ASCII, with CR LF after each line and a form
// feed after each page.
export fn Document.brf(self) -> Text {
  claim result == brf.file_for(@pages)

  brf.write(@pages)
}

// Reads an embosser's file back into print, line for line, with a form feed after each page.
// Margins are left out, and a divided word is whole on the line where it begins.
export fn read_brf(table: Table, file: Str, has_page_numbers: Bool) -> Text fails NotBraille {
  proofreading.read_sheets(table, brf.parse(file), has_page_numbers)
}

// Reads a line of cells back into print, with one space between words.
export fn read_cells(table: Table, cells: [Dots]) -> Text { proofreading.read_line(table, cells) }
