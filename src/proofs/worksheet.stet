// Why the words so far are those of the text so far.

part of worksheet

proof fn gap_grows(words: [Word], text: [u8], more: [u8], block: Int, part: Part) {
  require are_words_in(words, text, block, part), is_gap(more)
  require words.last()?.source.end != text.size or utf8_chars(more).first_items(1).all(is_space)
  claim are_words_in(words, text + more, block, part)
  claim ends_in_join(words, text + more)
    == (ends_in_join(words, text) and utf8_chars(more).all(keeps_join))
  claim if utf8_chars(more).last() is some(code) and is_space(code) {
    may_begin_word(words, text + more)
  }

  end = words.last()?.source.end else 0
  utf8_join(text[end..], more)
  utf8_chars_join(text[end..], more)
}
