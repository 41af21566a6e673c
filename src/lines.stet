// Breaks a block's words into lines.

import ./cells { Cell }
import ./signs
import ./worksheet { Block, Source }

// A line has no blank cells at its end.
pub data Line { cells: List<Cell> }

const indent = 2
const heading_margin = 3

// Between a heading's margins, there has to be room for a cell and a continuation indicator.
pub const min_width = 2 * heading_margin + 2

// A heading is centered. A paragraph indents its first line, and a question all but its first.
pub fn of_block(block: Block, words: [List<Cell>], width: Size) -> List<Line> {
  require width >= min_width
  claim every line in result { line.cells.size <= width }

  match block {
    :heading(_) => wrap(words, 0, 0, width - 2 * heading_margin).map(line => centered(line, width))
    :paragraph(_) => wrap(words, indent, 0, width)
    :question(_) => wrap(words, 0, indent, width)
  }
}

fn centered(line: Line, width: Size) -> Line {
  require line.cells.size <= width

  Line { cells: margin((width - line.cells.size) / 2) + line.cells }
}

pub fn margin(size: Size) -> List<Cell> {
  List.filled(size, Cell { dots: signs.blank, role: :margin, source: none })
}

fn wrap(words: [List<Cell>], first_indent: Size, later_indent: Size, width: Size) -> List<Line> {
  require first_indent + 2 <= width, later_indent + 2 <= width
  claim every line in result { line.cells.size <= width }

  var lines = List<Line>()
  for word in words {
    if edit lines.last() is some(last) and last.cells.size + 1 + word.size <= width {
      last.cells.push(space_between(last.cells, word))
      last.cells.extend(word)
      continue
    }

    // The word begins a line, and is divided only if a whole line can't hold it.
    var rest = word[..], start = if lines.is_empty() { first_indent } else { later_indent }
    while start + rest.size > width {
      cut = division(rest, width - start - 1)
      continuation = Cell { dots: signs.continuation, role: :continuation, source: none }
      lines.push(Line { cells: margin(start) + rest[..cut] + [continuation] })
      (rest, start) = (rest[cut..], later_indent)
    }

    lines.push(Line { cells: margin(start) + rest })
  }

  lines
}

// The space after a question's label isn't in the print, so it counts as a margin.
fn space_between(before: [Cell], after: [Cell]) -> Cell {
  left = before.last()?.source else panic("a word ends in print")
  right = after.first()?.source else panic("a word begins in print")
  if left.part != right.part {
    return Cell { dots: signs.blank, role: :margin, source: none }
  }

  Cell {
    dots: signs.blank,
    role: :space,
    source: Source { ..left, start: left.end, end: right.start },
  }
}

// Returns how many cells go on this line. A sign stays whole, and with its indicators, unless
// that's longer than the line.
fn division(word: [Cell], room: Size) -> Size {
  require 1 <= room < word.size
  claim 1 <= result <= room

  for cut in reverse 1..room + 1 {
    if word[cut - 1].source?.start != word[cut].source?.start { return cut }
  }

  room
}
