// Says what a reader meets in going along some lines, which is called their flow. Only claims use
// this. It goes by the dots alone, as the reader has to, and not by the cells' roles.

import ./cells { Cell }
import ./lines { Line, WrittenWord }
import ./patterns
import ./worksheet { Source }

// This stands for any blank between words, and for the end of a line.
pub const gap = Cell { dots: 0, role: :margin, source: none }

// The flow of some lines. Indents are passed over, and a word goes on in the next line
// if its own ends with dot 5.
pub spec fn of(some_lines: [Line]) -> [Cell] { some_lines.flat_map(line => along(line.cells)) }

pub spec fn along(line: [Cell]) -> [Cell] {
  first = line.find_where(cell => cell.dots != 0) else return []
  if line[line.size - 1].dots == patterns.dot_5 {
    with_gaps(line[first..line.size - 1])
  } else {
    with_gaps(line[first..]) + [gap]
  }
}

spec fn with_gaps(line: [Cell]) -> [Cell] {
  line.map(cell => if cell.dots == 0 { gap } else { cell })
}

// The flow that has just these words.
pub spec fn of_words(words: [WrittenWord]) -> [Cell] { words.flat_map(word => word.cells + [gap]) }

// Whether the cells that `along` passes over or replaces have the right roles and sources.
pub spec fn has_true_gaps(line: [Cell]) -> Bool {
  (every at, cell in line { cell.dots != 0 or is_true_blank(line, at) })
    and if line.last() is some(last) and last.dots == patterns.dot_5 {
      last.role == :continuation and last.source is none
    }
}

pub spec fn have_true_gaps(some_lines: [Line]) -> Bool {
  every line in some_lines { has_true_gaps(line.cells) }
}

// A blank between two cells of one text leads to the print between theirs. Any other is a margin.
spec fn is_true_blank(line: [Cell], at: Int) -> Bool {
  if not 0 <= at < line.size { return false }

  blank = line[at]
  if 0 < at < line.size - 1
      and line[at - 1].source is some(left)
      and line[at + 1].source is some(right)
      and left.part == right.part {
    blank.role == :space and blank.source == Source { ..left, start: left.end, end: right.start }
  } else {
    blank.role == :margin and blank.source is none
  }
}
