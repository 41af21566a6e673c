// Translates worksheets into pages of braille, and reads braille back into print.

import ./src/brf
import ./src/contractions { Table }
import ./src/lines
import ./src/pages { BadLayout, Layout, Page, Passage }
import ./src/symbols
import ./src/worksheet { Block }
import ./src/writing

pub data Document { pages: List<Page> }

// Translates a worksheet. One that has no words has no pages.
export fn translate(table: Table, blocks: [Block], layout: Layout) -> Document fails BadLayout {
  claim if succeeds {
    every page in result.pages { pages.fits(page, layout) }
  }

  layout.check()
  var passages = List<Passage>()
  for index, block in blocks {
    words = block.words(index).map(word => writing.write(table, symbols.of(word)))
    block_lines = lines.of_block(block, words, layout.cells_per_line)
    passages.push(Passage { lines: block_lines, is_heading: block is :heading(_) })
  }

  Document { pages: pages.paginate(passages, layout) }
}

// Returns the file that an embosser takes: Braille ASCII, with CR LF after each line and a form
// feed after each page.
export fn Document.brf(self) -> Text { brf.write(@pages) }
