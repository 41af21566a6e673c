// A worksheet in print, and the words that it's made of.

part claims/worksheet, proofs/worksheet

pub data Question { number: Size, text: Text }
pub type Block = heading(Text) | paragraph(Text) | question(Question)

// A question's label is its number and a period, such as "12.".
pub type Part = text | label

// A stretch of print: the bytes from `start` up to `end`, in one part of one block. Blocks are
// counted from 0.
pub data Source { block: Size, part: Part, start: Size, end: Size }

// Print between spaces, with its punctuation and any invisible characters, though those aren't a
// word by themselves. It's joined if the only spaces between it and the word before it in the same
// text are no-break ones.
pub data Word { print: Text, source: Source, is_joined: Bool = false }

pub fn words_of(blocks: [Block]) -> List<Word> {
  claim are_words_of(result, blocks)

  var words = List<Word>()
  for index, block in blocks {
    spec before = words
    words.append(block.words(index))
    prove words[..before.size] == before and are_block_words(words[before.size..], block, index)
  }

  words
}

// Returns the words of the block that's at `index` in its worksheet.
pub fn Block.words(self, index: Size) -> List<Word> {
  claim are_block_words(result, self, index)
  claim every word in result { not is_unseen(word.print) }

  match self {
    :heading(text) | :paragraph(text) => split(text, index, :text)
    :question(question) => {
      label = split("{question.number}.", index, :label)
      spec start = label.size
      words = label + split(question.text, index, :text)
      prove are_words_in(words[start..], question.text, index, :text)
      words
    }
  }
}

// Text from the web has these characters, which a teacher can't see. They get no cell.
pub fn is_invisible(char: Char) -> Bool { char is '\u{ad}' | '\u{200b}' | '\u{2060}' | '\u{feff}' }

fn split(text: Str, block: Size, part: Part) -> List<Word> {
  claim are_words_in(result, text, block, part)
  claim every word in result { not is_unseen(word.print) }

  var words = List<Word>(), end: Size = 0, after_space: Size = 0, joins_next = false
  for char in text.chars {
    invariant end <= text.size and _rest == text.bytes[end..]
    invariant are_words_in(words, text.bytes[..end], block, part)
    invariant joins_next == ends_in_join(words, text.bytes[..end])
    invariant every word in words { not is_unseen(word.print) }

    // Outside a word, there are only invisible characters since the last space.
    invariant words.last()?.source.end == end
      or (after_space <= end
        and is_unseen(text.bytes[after_space..end])
        and are_words_in(words, text.bytes[..after_space], block, part)
        and may_begin_word(words, text.bytes[..after_space])
        and joins_next == ends_in_join(words, text.bytes[..after_space]))

    start = end
    end += char.utf8_size()
    prove text.bytes[start..end] == "{char}"
    prove utf8_chars("{char}") == [Int(char)]
    if char.is_space() {
      proof gap_grows(words, text.bytes[..start], "{char}", block, part)
      prove text.bytes[..end] == text.bytes[..start] + "{char}".bytes
      if char is not '\u{a0}' | '\u{2007}' | '\u{202f}' { joins_next = false }
      after_space = end
      continue
    }

    spec before = words
    if words.last()?.source.end != start {
      // A word takes in the invisible characters that come straight before its first other one.
      if is_invisible(char) {
        proof gap_grows(words, text.bytes[..start], "{char}", block, part)
        prove text.bytes[..end] == text.bytes[..start] + "{char}".bytes
        prove text.bytes[after_space..end] == text.bytes[after_space..start] + "{char}".bytes
        proof utf8_join(text.bytes[after_space..start], "{char}")
        proof utf8_chars_join(text.bytes[after_space..start], "{char}")
        continue
      }

      source = Source { block, part, start: after_space, end: start }
      words.push(Word { print: text[after_space..start], source, is_joined: joins_next })
    }

    edit word = words[words.size - 1]
    proof utf8_chars_join(word.print, "{char}")
    word.print.push_char(char)
    word.source.end = end
    joins_next = true
  }

  words
}
