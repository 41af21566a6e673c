// What it means for some words to be a worksheet's.

part of worksheet

// Whether these are all the words of a worksheet, each once and in order.
pub spec fn are_words_of(words: [Word], blocks: [Block]) -> Bool {
  decreases blocks.size

  block = blocks.last() else return words.is_empty()
  index = blocks.size - 1
  any start in 0..=words.size {
    are_words_of(words[..start], blocks[..index]) and are_block_words(words[start..], block, index)
  }
}

pub spec fn are_block_words(words: [Word], block: Block, index: Int) -> Bool {
  match block {
    :heading(text) | :paragraph(text) => are_words_in(words, text, index, :text)
    :question(question) => any start in 0..=words.size {
      are_words_in(words[..start], "{question.number}.", index, :label)
        and are_words_in(words[start..], question.text, index, :text)
    }
  }
}

// Whether these are all the words of a text, in order, and each says where it is and whether it's
// joined.
spec fn are_words_in(words: [Word], text: [u8], block: Int, part: Part) -> Bool {
  last = words.last() else return is_gap(text)
  source = last.source
  earlier = words[..words.size - 1]
  source.block == block
    and source.part == part
    and source.start < source.end <= text.size
    and last.print == text[source.start..source.end]
    and utf8_chars(last.print).all(code => not is_space(code))
    and not is_all_invisible_in_claims(last.print)
    and is_gap(text[source.end..])
    and utf8_chars(text[source.end..]).first_items(1).all(is_space)
    and may_begin_word(earlier, text[..source.start])
    and last.is_joined == ends_in_join(earlier, text[..source.start])
    and are_words_in(earlier, text[..source.start], block, part)
}

// Whether a text is empty, or ends in a space that's after these words.
spec fn may_begin_word(words: [Word], text: [u8]) -> Bool {
  end = words.last()?.source.end else 0
  (words.is_empty() and text.is_empty())
    or (end <= text.size and utf8_chars(text[end..]).last() is some(code) and is_space(code))
}

// Whether a text has a word, and no spaces after its last one but no-break ones.
spec fn ends_in_join(words: [Word], text: [u8]) -> Bool {
  last = words.last() else return false
  last.source.end <= text.size and utf8_chars(text[last.source.end..]).all(keeps_join)
}

spec fn keeps_join(code: Int) -> Bool {
  code is 0xa0 | 0x2007 | 0x202f or is_invisible_in_claims(code)
}

spec fn is_gap(text: [u8]) -> Bool {
  is_utf8(text) and utf8_chars(text).all(code => is_space(code) or is_invisible_in_claims(code))
}

// Whether this print has only invisible characters.
pub spec fn is_all_invisible_in_claims(print: [u8]) -> Bool {
  is_utf8(print) and utf8_chars(print).all(is_invisible_in_claims)
}

// Claims use this list, so that a slip in `is_invisible` can't change them.
pub spec fn is_invisible_in_claims(code: Int) -> Bool { code is 0xad | 0x200b | 0x2060 | 0xfeff }

// Unicode's White_Space characters.
spec fn is_space(code: Int) -> Bool {
  code is 9..=13 | 0x20 | 0x85 | 0xa0 | 0x1680 | 0x2000..=0x200a | 0x2028 | 0x2029 | 0x202f | 0x205f
    | 0x3000
}
