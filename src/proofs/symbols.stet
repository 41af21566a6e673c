// Why the symbols still cover the print after each of its characters.

part of symbols

// Whether `now` is `before` with what a visible character stands for.
spec fn adds_char(now: [Symbol], before: [Symbol], char: Char, source: Source) -> Bool {
  if char == '_' and before.last()?.print == '_' { return lengthens_last(now, before, source) }
  if parts_of_fraction("{char}") is some(parts) {
    return parts.last() is some('₀'..='₉') and adds_parts(now, before, parts, source)
  }

  now.size == before.size + (if char == '…' { 3 } else { 1 })
    and now[..before.size] == before
    and every at in before.size..now.size {
      now[at].source == source and stands_for(now[at], "{char}")
    }
}

spec fn lengthens_last(now: [Symbol], before: [Symbol], source: Source) -> Bool {
  last = before.last() else return false
  now.size == before.size
    and now[..now.size - 1] == before[..now.size - 1]
    and now[now.size - 1] == Symbol { ..last, source: Source { ..last.source, end: source.end } }
}

spec fn adds_parts(now: [Symbol], before: [Symbol], parts: [Char], source: Source) -> Bool {
  now.size == before.size + parts.size
    and now[..before.size] == before
    and every at in before.size..now.size {
      now[at].source == source and is_part(now[at], parts[at - before.size])
    }
}

proof fn char_is_covered(now: [Symbol], before: [Symbol], word: Word, char: Char, source: Source) {
  spec (from, to) = (source.start - word.source.start, source.end - word.source.start)

  require source.block == word.source.block and source.part == word.source.part
  require 0 <= from < to <= word.print.size and word.print.bytes[from..to] == "{char}"
  require are_sound(before) and cover(before, word, from)
  require if worksheet.is_invisible_in_claims(Int(char)) {
    now == before
  } else {
    adds_char(now, before, char, source)
  }

  claim cover(now, word, to)

  if worksheet.is_invisible_in_claims(Int(char)) {
    invisible_is_covered(before, word, from, to)
  } else if char == '_' and before.last()?.print == '_' {
    blank_grows(now, before, word, from)
  }
}

proof fn invisible_is_covered(symbols: [Symbol], word: Word, from: Int, to: Int) {
  require 0 <= from <= to <= word.print.size
  require cover(symbols, word, from),
    worksheet.is_all_invisible_in_claims(word.print.bytes[from..to])
  claim cover(symbols, word, to)

  print = word.print.bytes
  end = (symbols.last()?.source.end else word.source.start) - word.source.start
  utf8_join(print[end..from], print[from..to])
}

// A blank takes in the underscore at `from`, and any invisible characters before that.
proof fn blank_grows(now: [Symbol], before: [Symbol], word: Word, from: Int) {
  spec (print, count) = (word.print.bytes, before.size - 1)

  require 0 <= from < print.size and print[from..from + 1] == "_"
  require count >= 0 and before[count].print == '_' and suits_level(before[count])
  require cover(before, word, from), now.size == before.size, now[..count] == before[..count]
  require now[count] == Symbol { ..before[count], source: now[count].source }
  require now[count].source == Source { ..before[count].source, end: now[count].source.end }
  require now[count].source.end == word.source.start + from + 1

  claim cover(now, word, from + 1)

  start = before[count].source.start - word.source.start
  end = before[count].source.end - word.source.start
  prove print[start..from] == print[start..end] + print[end..from]
  prove print[start..from + 1] == print[start..from] + "_".bytes
}

proof fn fraction_has_parts(char: Char, parts: [Char]) {
  require levels.spelled_out(char) is some(fraction) and parts == fraction.char_list()
  claim parts.last() is some('₀'..='₉') and every part in parts { may_be_part(part) }
  claim parts_of_fraction("{char}") == parts
}
