// What holds as each word is put on a line.

part of joins

// The cells that these words will add to a line because they're joined to the word before them.
pub spec fn still_to_come(words: [WrittenWord]) -> Int {
  claim result >= 0

  first = words.first() else return 0
  if first.is_joined { 1 + first.cells.size + still_to_come(words[1..]) } else { 0 }
}

// Whether these lines keep the words before `at` together, and will be able to go on doing so. The
// last ones are at the end of a line that has room for the rest, or that they have to themselves.
pub spec fn will_be_kept(
  some_lines: [Line],
  words: [WrittenWord],
  at: Int,
  width: Int,
  room: Room,
) -> Bool {
  if not 0 < at <= words.size { return at == 0 and some_lines.is_empty() }

  last = some_lines.last() else return false
  spare = spare_room(words[..at], room)
  last_flow = flow.along(last.cells)
  are_kept_within(some_lines, words[..at], room)
    and joins_stay_shown(some_lines, words[..at])
    and last_flow.last() == flow.gap
    and (ends_with(last_joined(words[..at]), last_flow)
      or width - last.cells.size >= still_to_come(words[at..]))
    and if spare >= 0 {
      ends_with(last_flow, last_joined(words[..at]))
        and width - last.cells.size >= min(spare, still_to_come(words[at..]))
    }
}

// The last line may still grow, so a join can't count on its having no other words.
spec fn joins_stay_shown(some_lines: [Line], words: [WrittenWord]) -> Bool {
  every at in 1..words.size {
    if words[at].is_joined { join_stays_shown(some_lines, words[..at], words[at]) }
  }
}

spec fn join_stays_shown(some_lines: [Line], before: [WrittenWord], word: WrittenWord) -> Bool {
  any at in 0..some_lines.size {
    contains(flow.along(some_lines[at].cells), [flow.gap] + word.cells)
      or (at < some_lines.size - 1 and shows_join(flow.along(some_lines[at].cells), before, word))
  }
}

// Whether there's room on the last line for a word, and for the rest if it's the first of several.
spec fn has_room(some_lines: [Line], words: [WrittenWord], at: Int, width: Int) -> Bool {
  last = some_lines.last() else return false
  word = words.get(at) else return false
  rest = if word.is_joined { 0 } else { still_to_come(words[at + 1..]) }
  last.cells.size + 1 + word.cells.size + rest <= width
}

pub proof fn word_is_added(
  now: [Line],
  before: [Line],
  words: [WrittenWord],
  at: Int,
  width: Int,
  room: Room,
) {
  require will_be_kept(before, words, at, width, room), has_room(before, words, at, width)
  require now.size == before.size, now[..now.size - 1] == before[..now.size - 1]
  require now[now.size - 1].cells.size == before[now.size - 1].cells.size + 1 + words[at].cells.size
  require flow.along(now[now.size - 1].cells)
    == flow.along(before[now.size - 1].cells) + words[at].cells + [flow.gap]
  claim will_be_kept(now, words, at + 1, width, room)

  prove contains(flow.along(now[now.size - 1].cells), [flow.gap] + words[at].cells) by {
    prove ([flow.gap] + words[at].cells).is_prefix_of(
      flow.along(now[now.size - 1].cells)[flow.along(before[now.size - 1].cells).size - 1..]
    )
  }

  word_follows(now, before, words[..at + 1], room)
}

// Whether `now` is `before` and then some lines that end with a word. If a new line has room for
// the word, it's whole on the last.
pub spec fn begins_line(now: [Line], before: [Line], word: [Cell], width: Int, room: Int) -> Bool {
  last = now.last() else return false
  last_flow = flow.along(last.cells)
  before.size < now.size
    and before.is_prefix_of(now)
    and last_flow.size > 0
    and ends_with(word + [flow.gap], last_flow)
    and if word.size <= room {
      last_flow == word + [flow.gap] and width - last.cells.size == room - word.size
    }
}

pub proof fn word_begins_line(
  now: [Line],
  before: [Line],
  words: [WrittenWord],
  at: Int,
  width: Int,
  room: Room,
) {
  require at < words.size, will_be_kept(before, words, at, width, room)
  require not has_room(before, words, at, width)
  require begins_line(
    now,
    before,
    words[at].cells,
    width,
    if at == 0 { room.first } else { room.later },
  )
  claim will_be_kept(now, words, at + 1, width, room)
}

proof fn word_follows(now: [Line], before: [Line], words: [WrittenWord], room: Room) {
  require words.size > 0, now.size > 0, before.size <= now.size
  require every at, line in before {
    flow.along(line.cells).is_prefix_of(flow.along(now[at].cells))
  }

  require are_kept_within(before, words[..words.size - 1], room)
  require if spare_room(words, room) >= 0 {
    ends_with(flow.along(now[now.size - 1].cells), last_joined(words))
  }

  require joins_stay_shown(before, words[..words.size - 1]), before.size > 0 or words.size == 1
  require every at in 0..before.size - 1 { now[at] == before[at] }
  require if words.size > 1 and words[words.size - 1].is_joined {
    join_stays_shown(now, words[..words.size - 1], words[words.size - 1])
  }

  claim joins_stay_shown(now, words)
  claim are_kept_within(now, words, room)
}

// Putting the lines on pages changes none of that.
pub proof fn lines_may_move(
  now: [Line],
  before: [Line],
  block: Block,
  words: [WrittenWord],
  width: Int,
) {
  require are_kept(before, block, words, width), lines.are_among(before, now)
  claim are_kept(now, block, words, width)
}
