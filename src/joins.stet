// Says what it means for lines to keep joined words together. Only claims use this.

part proofs/joins

import ./cells { Cell }
import ./flow
import ./lines { Line, WrittenWord }
import ./worksheet { Block }

// Whether each of a block's words shares a line with all the earlier ones that it's joined to, if a
// line has room for them beside its indent or margins. Even if not, none is left behind.
pub spec fn are_kept(some_lines: [Line], block: Block, words: [WrittenWord], width: Int) -> Bool {
  are_kept_within(some_lines, words, match block {
    :heading(_) => Room { first: width - 6, later: width - 6 }
    :paragraph(_) => Room { first: width - 2, later: width }
    :question(_) => Room { first: width, later: width - 4 }
  })
}

// The cells that a block's first line has for words, and that each later line has.
pub spec data Room { first: Int, later: Int }

pub spec fn are_kept_within(some_lines: [Line], words: [WrittenWord], room: Room) -> Bool {
  share_lines(some_lines, words, room) and leave_none_behind(some_lines, words)
}

spec fn share_lines(some_lines: [Line], words: [WrittenWord], room: Room) -> Bool {
  every end in 1..=words.size {
    if spare_room(words[..end], room) >= 0 {
      any line in some_lines { contains(flow.along(line.cells), last_joined(words[..end])) }
    }
  }
}

// Whether a "C." is never left after answer B, however long its own answer is. Each joined word
// follows a blank on its line, or else the words that it's joined to end a line that has no others.
spec fn leave_none_behind(some_lines: [Line], words: [WrittenWord]) -> Bool {
  every at in 1..words.size {
    if words[at].is_joined {
      any line in some_lines { shows_join(flow.along(line.cells), words[..at], words[at]) }
    }
  }
}

spec fn shows_join(line: [Cell], before: [WrittenWord], word: WrittenWord) -> Bool {
  contains(line, [flow.gap] + word.cells)
    or (line.size > 0 and ends_with(last_joined(before), line))
}

// The flow that has the last of these words, and all that it's joined to.
spec fn last_joined(words: [WrittenWord]) -> [Cell] {
  last = words.last() else return []
  before = if last.is_joined { last_joined(words[..words.size - 1]) } else { [] }
  before + last.cells + [flow.gap]
}

// How many cells would be left if those words had a line to themselves.
spec fn spare_room(words: [WrittenWord], room: Room) -> Int {
  last = words.last() else return 0
  if words.size == 1 { return room.first - last.cells.size }
  if not last.is_joined { return room.later - last.cells.size }
  spare_room(words[..words.size - 1], room) - 1 - last.cells.size
}

spec fn contains(whole: [Cell], piece: [Cell]) -> Bool {
  any start in 0..=whole.size { piece.is_prefix_of(whole[start..]) }
}

spec fn ends_with(whole: [Cell], piece: [Cell]) -> Bool {
  piece.size <= whole.size and whole[whole.size - piece.size..] == piece
}
