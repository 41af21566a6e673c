// Turns each block of a worksheet into lines of braille.

part proofs/composing

import ./cells
import ./contractions { Table }
import ./flow
import ./indents
import ./joins
import ./lines { Line, WrittenWord }
import ./pages { Page, Passage }
import ./spelling
import ./symbols
import ./worksheet { Block, Word }
import ./writing

// Returns a passage for each block, whose lines have at most `width` cells.
pub fn passages_of(table: Table, blocks: [Block], width: Size) -> List<Passage> {
  require width >= lines.min_width
  claim spelling.spell_blocks(pages.flow_of_passages(result), table, blocks)
  claim cells.has_clear_numbers(pages.flow_of_passages(result))
  claim are_laid_out(result, table, blocks, width)

  var passages = List<Passage>()
  for index, block in blocks {
    // The passages so far spell the blocks so far.
    invariant spelling.spell_blocks(pages.flow_of_passages(passages), table, blocks[..index])

    spec before = pages.flow_of_passages(passages)
    block_lines = lines.of_block(block, write_block(table, block, index), width)
    passages.push(Passage { lines: block_lines, is_heading: block is :heading(_) })
    spec now = pages.flow_of_passages(passages)
    prove now[..before.size] == before
      and spelling.spell_block(now[before.size..], table, block, index)
  }

  proof spelling.blocks_have_clear_numbers(pages.flow_of_passages(passages), table, blocks)
  passages
}

// Returns the cells of each of a block's words.
pub fn write_block(table: Table, block: Block, index: Size) -> List<WrittenWord> {
  claim spelling.spell_block(flow.of_words(result), table, block, index)
  claim every word in result { cells.are_one_word(word.cells) }
  claim result.map(word => word.is_joined) == block.words(index).map(word => word.is_joined)

  words = block.words(index)
  written = words.map(word => write_word(table, word))
  proof spelling.words_add_up(written, table, words)
  written
}

fn write_word(table: Table, word: Word) -> WrittenWord {
  proved require not worksheet.is_all_invisible_in_claims(word.print)
  claim spelling.spell_word(result.cells, table, word)

  WrittenWord { cells: writing.write(table, symbols.of(word)), is_joined: word.is_joined }
}
