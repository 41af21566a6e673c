// Says in which cell each line of a paragraph or a question begins. Only claims use this.

import ./cells
import ./flow
import ./lines { Line, WrittenWord }
import ./worksheet { Block }

// Whether some of the pages' lines have just a block's words, and are indented as its kind asks.
pub spec fn are_kept(page_lines: [Line], block: Block, words: [WrittenWord]) -> Bool {
  any own: List<Line> {
    lines.are_among(own, page_lines) and flow.of(own) == flow.of_words(words) and suit(own, block)
  }
}

pub spec fn suit(own: [Line], block: Block) -> Bool {
  match block {
    :heading(_) => true
    :paragraph(_) => are(own, 2, 0)
    :question(_) => are(own, 0, 4)
  }
}

pub spec fn are(own: [Line], first: Int, later: Int) -> Bool {
  every at, line in own {
    of(line) == if at == 0 { first } else { later }
  }
}

// How many blanks a line begins with. One that has nothing else has no indent.
pub spec fn of(line: Line) -> Int? { line.cells.find_where(cell => cell.dots != 0) }

// Whatever the indents are, no line of a question begins in the same cell as a paragraph's first.
pub proof fn paragraph_stands_out(
  question: Block,
  paragraph: Block,
  asked: [WrittenWord],
  told: [WrittenWord],
  width: Size,
) {
  require question is :question(_), paragraph is :paragraph(_), width >= lines.min_width
  require every word in asked { cells.are_one_word(word.cells) }
  require every word in told { cells.are_one_word(word.cells) }
  claim if lines.of_block(paragraph, told, width).first() is some(first) {
    every line in lines.of_block(question, asked, width) { of(line) != of(first) }
  }
}
