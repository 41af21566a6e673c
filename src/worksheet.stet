// A worksheet in print, and the words that it's made of.

pub data Question { number: Size, text: Text }
pub type Block = heading(Text) | paragraph(Text) | question(Question)

// A question's label is its number and a period, such as "12.".
pub type Part = text | label

// A stretch of print: the bytes from `start` up to `end`, in one part of one block. Blocks are
// counted from 0.
pub data Source { block: Size, part: Part, start: Size, end: Size }

// Print between spaces, with its punctuation and any invisible characters, though those aren't a
// word by themselves. It's joined if the only spaces between it and the word before it in the same
// text are no-break ones.
pub data Word { print: Text, source: Source, is_joined: Bool = false }

// Whether these are all the words of a worksheet, each once and in order.
pub spec fn are_words_of(words: [Word], blocks: [Block]) -> Bool {
  decreases blocks.size

  block = blocks.last() else return words.is_empty()
  index = blocks.size - 1
  any start in 0..=words.size {
    are_words_of(words[..start], blocks[..index]) and are_block_words(words[start..], block, index)
  }
}

pub spec fn are_block_words(words: [Word], block: Block, index: Int) -> Bool {
  match block {
    :heading(text) | :paragraph(text) => are_words_in(words, text, index, :text)
    :question(question) => any start in 0..=words.size {
      are_words_in(words[..start], "{question.number}.", index, :label)
        and are_words_in(words[start..], question.text, index, :text)
    }
  }
}

// Whether these are all the words of a text, in order, and each says where it is and whether it's
// joined.
spec fn are_words_in(words: [Word], text: [u8], block: Int, part: Part) -> Bool {
  last = words.last() else return is_gap(text)
  source = last.source
  earlier = words[..words.size - 1]
  source.block == block
    and source.part == part
    and source.start < source.end <= text.size
    and last.print == text[source.start..source.end]
    and utf8_chars(last.print).all(code => not is_space(code))
    and not is_unseen(last.print)
    and is_gap(text[source.end..])
    and utf8_chars(text[source.end..]).first_items(1).all(is_space)
    and may_begin_word(earlier, text[..source.start])
    and last.is_joined == ends_in_join(earlier, text[..source.start])
    and are_words_in(earlier, text[..source.start], block, part)
}

// Whether a text is empty, or ends in a space that's after these words.
spec fn may_begin_word(words: [Word], text: [u8]) -> Bool {
  end = words.last()?.source.end else 0
  (words.is_empty() and text.is_empty())
    or (end <= text.size and utf8_chars(text[end..]).last() is some(code) and is_space(code))
}

// Whether a text has a word, and no spaces after its last one but no-break ones.
spec fn ends_in_join(words: [Word], text: [u8]) -> Bool {
  last = words.last() else return false
  last.source.end <= text.size and utf8_chars(text[last.source.end..]).all(keeps_join)
}

spec fn keeps_join(code: Int) -> Bool { code is 0xa0 | 0x2007 | 0x202f or is_unseen_code(code) }

spec fn is_gap(text: [u8]) -> Bool {
  is_utf8(text) and utf8_chars(text).all(code => is_space(code) or is_unseen_code(code))
}

// Whether this print has only invisible characters.
pub spec fn is_unseen(print: [u8]) -> Bool {
  is_utf8(print) and utf8_chars(print).all(is_unseen_code)
}

// Claims use this list, so that a slip in `is_invisible` can't change them.
pub spec fn is_unseen_code(code: Int) -> Bool { code is 0xad | 0x200b | 0x2060 | 0xfeff }

// Unicode's White_Space characters.
spec fn is_space(code: Int) -> Bool {
  code is 9..=13 | 0x20 | 0x85 | 0xa0 | 0x1680 | 0x2000..=0x200a | 0x2028 | 0x2029 | 0x202f | 0x205f
    | 0x3000
}

pub fn words_of(blocks: [Block]) -> List<Word> {
  claim are_words_of(result, blocks)

  var words = List<Word>()
  for index, block in blocks {
    spec before = words
    words.append(block.words(index))
    prove words[..before.size] == before and are_block_words(words[before.size..], block, index)
  }

  words
}

// Returns the words of the block that's at `index` in its worksheet.
pub fn Block.words(self, index: Size) -> List<Word> {
  claim are_block_words(result, self, index)
  claim every word in result { not is_unseen(word.print) }

  match self {
    :heading(text) | :paragraph(text) => split(text, index, :text)
    :question(question) => {
      label = split("{question.number}.", index, :label)
      spec start = label.size
      words = label + split(question.text, index, :text)
      prove are_words_in(words[start..], question.text, index, :text)
      words
    }
  }
}

// Text from the web has these characters, which a teacher can't see. They get no cell.
pub fn is_invisible(char: Char) -> Bool { char is '\u{ad}' | '\u{200b}' | '\u{2060}' | '\u{feff}' }

fn split(text: Str, block: Size, part: Part) -> List<Word> {
  claim are_words_in(result, text, block, part)
  claim every word in result { not is_unseen(word.print) }

  var words = List<Word>(), end: Size = 0, after_space: Size = 0, joins_next = false
  for char in text.chars {
    invariant end <= text.size and _rest == text.bytes[end..]
    invariant are_words_in(words, text.bytes[..end], block, part)
    invariant joins_next == ends_in_join(words, text.bytes[..end])
    invariant every word in words { not is_unseen(word.print) }

    // Outside a word, there are only invisible characters since the last space.
    invariant words.last()?.source.end == end
      or (after_space <= end
        and is_unseen(text.bytes[after_space..end])
        and are_words_in(words, text.bytes[..after_space], block, part)
        and may_begin_word(words, text.bytes[..after_space])
        and joins_next == ends_in_join(words, text.bytes[..after_space]))

    start = end
    end += char.utf8_size()
    prove text.bytes[start..end] == "{char}"
    prove utf8_chars("{char}") == [Int(char)]
    if char.is_space() {
      proof gap_grows(words, text.bytes[..start], "{char}", block, part)
      prove text.bytes[..end] == text.bytes[..start] + "{char}".bytes
      if char is not '\u{a0}' | '\u{2007}' | '\u{202f}' { joins_next = false }
      after_space = end
      continue
    }

    spec before = words
    if words.last()?.source.end != start {
      // A word takes in the invisible characters that come straight before its first other one.
      if is_invisible(char) {
        proof gap_grows(words, text.bytes[..start], "{char}", block, part)
        prove text.bytes[..end] == text.bytes[..start] + "{char}".bytes
        prove text.bytes[after_space..end] == text.bytes[after_space..start] + "{char}".bytes
        proof utf8_join(text.bytes[after_space..start], "{char}")
        proof utf8_chars_join(text.bytes[after_space..start], "{char}")
        continue
      }

      source = Source { block, part, start: after_space, end: start }
      words.push(Word { print: text[after_space..start], source, is_joined: joins_next })
    }

    edit word = words[words.size - 1]
    proof utf8_chars_join(word.print, "{char}")
    word.print.push_char(char)
    word.source.end = end
    joins_next = true
  }

  words
}

proof fn gap_grows(words: [Word], text: [u8], more: [u8], block: Int, part: Part) {
  require are_words_in(words, text, block, part), is_gap(more)
  require words.last()?.source.end != text.size or utf8_chars(more).first_items(1).all(is_space)
  claim are_words_in(words, text + more, block, part)
  claim ends_in_join(words, text + more)
    == (ends_in_join(words, text) and utf8_chars(more).all(keeps_join))
  claim if utf8_chars(more).last() is some(code) and is_space(code) {
    may_begin_word(words, text + more)
  }

  end = words.last()?.source.end else 0
  utf8_join(text[end..], more)
  utf8_chars_join(text[end..], more)
}
