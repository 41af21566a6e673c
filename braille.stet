// Translates worksheets into pages of braille, and reads braille back into print.

import ./src/brf { NotBraille }
import ./src/cells
import ./src/contractions { Table }
import ./src/dots { Dots }
import ./src/flow
import ./src/indents
import ./src/joins
import ./src/lines { WrittenWord }
import ./src/pages { BadLayout, Layout, Page, Passage }
import ./src/proofreading { Flag }
import ./src/spelling
import ./src/symbols
import ./src/table_text
import ./src/worksheet { Block, Word }
import ./src/writing

// The flags are in reading order.
pub data Document { pages: List<Page>, flags: List<Flag> }

// Translates a worksheet, and proofreads the result. One that has no words has no pages.
export fn translate(table: Table, blocks: [Block], layout: Layout) -> Document fails BadLayout {
  // No worksheet is refused for what it says, and 20 cells can hold any page's number.
  spec fewest_lines = if layout.has_page_numbers { 2 } else { 1 }
  claim if 8 <= layout.cells_per_line <= 1000 and fewest_lines <= layout.lines_per_page <= 1000 {
    succeeds or (layout.has_page_numbers and layout.cells_per_line < 20 and fails :too_many_pages)
  }

  claim if succeeds {
    every page in result.pages { pages.fits(page, layout) }
  }

  // The pages have the signs for all the print, each once and in order, and every contraction is in
  // a place that its entry allows. Each of those cells leads back to its own print. No word that
  // has a contraction and another sign is all lower, and a curly quote keeps its direction. A
  // student gives every digit the number and level that it has in print.
  claim if succeeds {
    spelling.spell_blocks(pages.flow_of(result.pages, layout), table, blocks)
  }

  // A reader takes for digits exactly the cells that are digits, even in a number that's divided
  // between lines or pages.
  claim if succeeds { cells.has_clear_numbers(pages.flow_of(result.pages, layout)) }

  // Joined words share a line, if one can hold them. If not, they're only parted at the end of a
  // line that has no other words.
  claim if succeeds {
    every index, block in blocks {
      joins.are_kept(
        pages.lines_of(result.pages),
        block,
        write_block(table, block, index),
        layout.cells_per_line,
      )
    }
  }

  // A paragraph's first line begins after two blanks, and a question's later lines after four.
  claim if succeeds {
    every index, block in blocks {
      indents.are_kept(pages.lines_of(result.pages), block, write_block(table, block, index))
    }
  }

  // A space leads back to the print between its neighbors, and the layout's cells lead nowhere.
  claim if succeeds {
    every page in result.pages { pages.has_true_gaps(page, layout) }
  }

  claim if succeeds {
    proofreading.are_flags_for(
      result.flags,
      table,
      worksheet.words_of(blocks),
      proofreading.words_on(proofreading.sheets_of(result.pages), layout.has_page_numbers),
    )
  }

  layout.check()
  var passages = List<Passage>()
  for index, block in blocks {
    // The passages so far spell the blocks so far.
    invariant spelling.spell_blocks(pages.flow_of_passages(passages), table, blocks[..index])
    invariant passages.size == index and every at, passage in passages {
      joins.are_kept(
        passage.lines,
        blocks[at],
        write_block(table, blocks[at], at),
        layout.cells_per_line,
      )
    }

    invariant every at, passage in passages {
      indents.suit(passage.lines, blocks[at])
        and flow.of(passage.lines) == flow.of_words(write_block(table, blocks[at], at))
    }

    spec before = pages.flow_of_passages(passages)
    block_lines = lines.of_block(block, write_block(table, block, index), layout.cells_per_line)
    passages.push(Passage { lines: block_lines, is_heading: block is :heading(_) })
    spec run = pages.flow_of_passages(passages)
    prove run[..before.size] == before
      and spelling.spell_block(run[before.size..], table, block, index)
  }

  proof spelling.blocks_have_clear_numbers(pages.flow_of_passages(passages), table, blocks)
  spec all_passages = passages
  finished = pages.paginate(passages, layout)
  prove every index, block in blocks {
    joins.are_kept(
      pages.lines_of(finished),
      block,
      write_block(table, block, index),
      layout.cells_per_line,
    )
  } by {
    joins.lines_may_move(
      pages.lines_of(finished),
      all_passages[index].lines,
      block,
      write_block(table, block, index),
      layout.cells_per_line,
    )
  }

  prove every index, block in blocks {
    indents.are_kept(pages.lines_of(finished), block, write_block(table, block, index))
  }

  found = proofreading.words_on(proofreading.sheets_of(finished), layout.has_page_numbers)
  flags = proofreading.find_flags(table, worksheet.words_of(blocks), found)
  Document { pages: finished, flags }
}

// Returns the cells of each of a block's words.
fn write_block(table: Table, block: Block, index: Size) -> List<WrittenWord> {
  claim spelling.spell_block(flow.of_words(result), table, block, index)
  claim every word in result { cells.are_one_word(word.cells) }
  claim result.map(word => word.is_joined) == block.words(index).map(word => word.is_joined)

  words = block.words(index)
  written = words.map(word => write_word(table, word))
  proof spelling.words_add_up(written, table, words)
  written
}

fn write_word(table: Table, word: Word) -> WrittenWord {
  proved require not worksheet.is_unseen(word.print)
  claim spelling.spell_word(result.cells, table, word)

  WrittenWord { cells: writing.write(table, symbols.of(word)), is_joined: word.is_joined }
}

// Returns the file that an embosser takes: Braille ASCII, with CR LF after each line and a form
// feed after each page.
export fn Document.brf(self) -> Text {
  claim result == brf.file_for(@pages)

  brf.write(@pages)
}

// Reads an embosser's file back into print, line for line, with a form feed after each page.
// Margins are left out, and a divided word is whole on the line where it begins.
export fn read_brf(table: Table, file: Str, has_page_numbers: Bool) -> Text fails NotBraille {
  proofreading.read_sheets(table, brf.parse(file), has_page_numbers)
}

// Reads a line of cells back into print, with one space between words.
export fn read_cells(table: Table, cells: [Dots]) -> Text { proofreading.read_line(table, cells) }
