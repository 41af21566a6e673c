// Why each block's lines still keep its joins and indents once they're on pages.

part of composing

// Whether each passage has the lines that its block should.
pub spec fn are_laid_out(passages: [Passage], table: Table, blocks: [Block], width: Int) -> Bool {
  passages.size == blocks.size and every index, block in blocks {
    lay_out(passages[index].lines, block, write_block(table, block, index), width)
  }
}

spec fn lay_out(own: [Line], block: Block, words: [WrittenWord], width: Int) -> Bool {
  (every line in own { line.cells.size <= width })
    and flow.of(own) == flow.of_words(words)
    and flow.have_true_gaps(own)
    and joins.are_kept(own, block, words, width)
    and indents.suit(own, block)
}

pub proof fn lines_reach_pages(
  finished: [Page],
  passages: [Passage],
  table: Table,
  blocks: [Block],
  width: Int,
) {
  spec page_lines = pages.lines_of(finished)

  require are_laid_out(passages, table, blocks, width)
  require every passage in passages { lines.are_among(passage.lines, page_lines) }

  claim every index, block in blocks {
    joins.are_kept(page_lines, block, write_block(table, block, index), width)
  } by {
    joins.lines_may_move(
      page_lines,
      passages[index].lines,
      block,
      write_block(table, block, index),
      width,
    )
  }

  claim every index, block in blocks {
    indents.are_kept(page_lines, block, write_block(table, block, index))
  }
}
