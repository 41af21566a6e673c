// Why the words so far are those of the text so far.

part of worksheet

spec fn has_no_space(print: [u8]) -> Bool {
  is_utf8(print) and utf8_chars(print).all(code => not is_space(code))
}

spec fn is_at(char: Char, text: [u8], at: Int) -> Bool {
  0 <= at <= text.size - char.utf8_size() and text[at..at + char.utf8_size()] == "{char}"
}

// Whether these are the words before a piece, which is visible and joined as the last two say.
spec fn is_split_up_to(
  words: [Word],
  text: [u8],
  piece: Source,
  is_visible: Bool,
  is_joined: Bool,
) -> Bool {
  if not piece.start <= piece.end <= text.size { return false }

  (before, print) = (text[..piece.start], text[piece.start..piece.end])
  are_words_in(words, before, piece.block, piece.part)
    and (every word in words { not is_all_invisible_in_claims(word.print) })
    and may_begin_word(words, before)
    and has_no_space(print)
    and is_visible == not is_all_invisible_in_claims(print)
    and is_joined == ends_in_join(words, before)
}

proof fn piece_grows(text: [u8], start: Int, at: Int, char: Char) {
  spec end = at + char.utf8_size()

  require 0 <= start <= at, is_at(char, text, at)
  require has_no_space(text[start..at]), not is_space(Int(char))

  claim has_no_space(text[start..end])
  claim is_all_invisible_in_claims(text[start..end])
    == (is_all_invisible_in_claims(text[start..at]) and is_invisible_in_claims(Int(char)))

  prove utf8_chars("{char}") == [Int(char)]
  prove text[start..end] == text[start..at] + "{char}".bytes
  utf8_join(text[start..at], "{char}")
}

// A piece is a word if it's visible, and otherwise just more of the gap.
proof fn piece_is_added(
  now: [Word],
  before: [Word],
  text: [u8],
  piece: Source,
  is_visible: Bool,
  is_joined: Bool,
) {
  spec (start, end) = (piece.start, piece.end)

  require is_split_up_to(before, text, piece, is_visible, is_joined)
  require if is_visible {
    now.last() is some(word)
      and now[..now.size - 1] == before
      and word.print == text[start..end]
      and word.source == piece
      and word.is_joined == is_joined
  } else {
    now == before
  }

  claim are_words_in(now, text[..end], piece.block, piece.part)
  claim ends_in_join(now, text[..end]) == (is_visible or is_joined)

  if not is_visible and start < end {
    gap_grows(before, text[..start], text[start..end], piece.block, piece.part)
  }
}

proof fn space_is_added(words: [Word], text: [u8], at: Int, space: Char, block: Int, part: Part) {
  spec end = at + space.utf8_size()

  require is_at(space, text, at), is_space(Int(space)), are_words_in(words, text[..at], block, part)

  claim are_words_in(words, text[..end], block, part) and may_begin_word(words, text[..end])
  claim ends_in_join(words, text[..end])
    == (ends_in_join(words, text[..at]) and keeps_join(Int(space)))

  prove utf8_chars("{space}") == [Int(space)]
  gap_grows(words, text[..at], "{space}", block, part)
}

proof fn gap_grows(words: [Word], text: [u8], more: [u8], block: Int, part: Part) {
  require are_words_in(words, text, block, part), is_gap(more)
  require words.last()?.source.end != text.size or utf8_chars(more).first_items(1).all(is_space)
  claim are_words_in(words, text + more, block, part)
  claim ends_in_join(words, text + more)
    == (ends_in_join(words, text) and utf8_chars(more).all(keeps_join))
  claim if utf8_chars(more).last() is some(code) and is_space(code) {
    may_begin_word(words, text + more)
  }

  end = words.last()?.source.end else 0
  utf8_join(text[end..], more)
  utf8_chars_join(text[end..], more)
}
