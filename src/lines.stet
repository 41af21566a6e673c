// Breaks a block's words into lines.

import ./cells { Cell }
import ./flow
import ./indents
import ./joins
import ./patterns
import ./signs
import ./worksheet { Block, Source }

// The cells of one word, and whether it's joined to the word before it.
pub data WrittenWord { cells: List<Cell>, is_joined: Bool }

// A line has no blank cells at its end.
pub data Line { cells: List<Cell> }

// Whether each line that has cells is one of the others.
pub spec fn are_among(some_lines: [Line], others: [Line]) -> Bool {
  every line in some_lines { line.cells.is_empty() or others.has(line) }
}

spec fn are_well_formed(
  some_lines: [Line],
  first_indent: Int,
  later_indent: Int,
  width: Int,
) -> Bool {
  indents.are(some_lines, first_indent, later_indent)
    and every line in some_lines { line.cells.size <= width and flow.has_true_gaps(line.cells) }
}

const paragraph_indent = 2
const question_indent = 4
const heading_margin = 3

// Between a heading's margins, there has to be room for a cell and a continuation indicator.
pub const min_width = 2 * heading_margin + 2

// A heading is centered. A paragraph indents its first line, and a question all but its first.
pub fn of_block(block: Block, words: [WrittenWord], width: Size) -> List<Line> {
  require width >= min_width
  proved require every word in words { cells.are_one_word(word.cells) }
  claim every line in result { line.cells.size <= width }
  claim flow.of(result) == flow.of_words(words)
  claim flow.have_true_gaps(result)
  claim joins.are_kept(result, block, words, width)
  claim indents.suit(result, block)

  match block {
    :heading(_) => wrap(words, 0, 0, width - 2 * heading_margin).map(line => centered(line, width))
    :paragraph(_) => wrap(words, paragraph_indent, 0, width)
    :question(_) => wrap(words, 0, question_indent, width)
  }
}

fn centered(line: Line, width: Size) -> Line {
  require line.cells.size <= width
  claim result.cells.size <= width
  claim flow.along(result.cells) == flow.along(line.cells)
  claim if flow.has_true_gaps(line.cells) { flow.has_true_gaps(result.cells) }

  Line { cells: margin((width - line.cells.size) / 2) + line.cells }
}

pub fn margin(size: Size) -> List<Cell> {
  List.filled(size, Cell { dots: signs.blank, role: :margin, source: none })
}

// Puts each word on the last line if there's room, and otherwise begins another.
fn wrap(words: [WrittenWord], first_indent: Size, later_indent: Size, width: Size) -> List<Line> {
  require first_indent + 2 <= width, later_indent + 2 <= width
  proved require every word in words { cells.are_one_word(word.cells) }
  claim every line in result { line.cells.size <= width }
  claim flow.of(result) == flow.of_words(words)
  claim flow.have_true_gaps(result)
  spec room = joins.Room { first: width - first_indent, later: width - later_indent }
  claim joins.are_kept_within(result, words, room)
  claim indents.are(result, first_indent, later_indent)

  var lines = List<Line>()
  for at, word in words {
    invariant flow.of(lines) == flow.of_words(words[..at])
    invariant joins.will_be_kept(lines, words, at, width, room)
    invariant if lines.last() is some(line) {
      line.cells.last() is some(end) and end.dots is not 0 | patterns.dot_5
    }

    spec before = lines
    if edit lines.last() is some(last) and has_room(last, words[at..], width) {
      add_word(edit last, word.cells)
      prove before == before[..before.size - 1] + [before[before.size - 1]]
      prove lines == before[..before.size - 1] + [lines[before.size - 1]]
      proof joins.word_is_added(lines, before, words, at, width, room)
    } else {
      begin_line(edit lines, word.cells, first_indent, later_indent, width)
      proof joins.word_begins_line(lines, before, words, at, width, room)
    }
  }

  lines
}

// Whether the first of these words goes on this line. The first of some joined words needs room for
// them all, so the others only begin a line if a whole one is too short.
fn has_room(line: Line, words: [WrittenWord], width: Size) -> Bool {
  needed = if words[0].is_joined { words[0].cells.size } else { joined_size(words) }
  line.cells.size + 1 + needed <= width
}

// Returns the cells that a line needs for the first of these words and all that are joined to it.
fn joined_size(words: [WrittenWord]) -> Int {
  require words.size > 0
  claim result == words[0].cells.size + joins.still_to_come(words[1..])

  var size = words[0].cells.size
  for word in words[1..] {
    if not word.is_joined { break }
    size += 1 + word.cells.size
  }

  size
}

// Puts a word on a new line, or divides it among several if a whole one can't hold it.
fn begin_line(
  edit lines: List<Line>,
  word: [Cell],
  first_indent: Size,
  later_indent: Size,
  width: Size,
) {
  proved require first_indent + 2 <= width, later_indent + 2 <= width, cells.are_one_word(word)
  proved require are_well_formed(lines, first_indent, later_indent, width)
  spec before = old lines
  spec indent = if before.is_empty() { first_indent } else { later_indent }
  claim are_well_formed(lines, first_indent, later_indent, width)
  claim flow.of(lines) == flow.of(before) + word + [flow.gap]
  claim lines.last() is some(line) and line.cells.last() == word.last()
  claim joins.begins_line(lines, before, word, width, width - indent)

  var rest = word[..], start = if lines.is_empty() { first_indent } else { later_indent }
  while start + rest.size > width {
    invariant cells.are_one_word(rest) and are_well_formed(lines, first_indent, later_indent, width)
    invariant start == if lines.is_empty() { first_indent } else { later_indent }
    invariant flow.of(lines) + rest == flow.of(before) + word

    // Nothing is cut from a word that fits.
    invariant indent + word.size > width or (rest == word and start == indent)

    cut = division(rest, width - start - 1)
    lines.push(divided_line(start, rest[..cut]))
    (rest, start) = (rest[cut..], later_indent)
  }

  lines.push(new_line(start, rest))
}

fn new_line(start: Size, word: [Cell]) -> Line {
  proved require cells.are_one_word(word)
  claim result.cells.size == start + word.size and result.cells.last() == word.last()
  claim flow.along(result.cells) == word + [flow.gap] and flow.has_true_gaps(result.cells)
  claim indents.of(result) == start

  Line { cells: margin(start) + word }
}

fn divided_line(start: Size, piece: [Cell]) -> Line {
  proved require every cell in piece { cell.dots != 0 }
  claim result.cells.size == start + piece.size + 1
  claim flow.along(result.cells) == piece and flow.has_true_gaps(result.cells)
  claim indents.of(result) == start

  continuation = Cell { dots: signs.continuation, role: :continuation, source: none }
  Line { cells: margin(start) + piece + [continuation] }
}

fn add_word(edit line: Line, word: [Cell]) {
  proved require line.cells.last() is some(end) and end.dots is not 0 | patterns.dot_5
  proved require cells.are_one_word(word) and flow.has_true_gaps(line.cells)
  claim line.cells.size == old line.cells.size + 1 + word.size and line.cells.last() == word.last()
  claim flow.along(line.cells) == flow.along(old line.cells) + word + [flow.gap]
  claim flow.has_true_gaps(line.cells) and indents.of(line) == indents.of(old line)

  space = space_between(line.cells, word)
  line.cells.push(space)
  line.cells.extend(word)
}

// The space after a question's label isn't in the print, so it counts as a margin.
fn space_between(before: [Cell], after: [Cell]) -> Cell {
  left = before.last()?.source else panic("a word ends in print")
  right = after.first()?.source else panic("a word begins in print")
  if left.part != right.part {
    return Cell { dots: signs.blank, role: :margin, source: none }
  }

  Cell {
    dots: signs.blank,
    role: :space,
    source: Source { ..left, start: left.end, end: right.start },
  }
}

// Returns how many cells go on this line. A sign stays whole, and with its indicators, unless
// that's longer than the line.
fn division(word: [Cell], room: Size) -> Size {
  require 1 <= room < word.size
  claim 1 <= result <= room

  for cut in reverse 1..room + 1 {
    if word[cut - 1].source?.start != word[cut].source?.start { return cut }
  }

  room
}
