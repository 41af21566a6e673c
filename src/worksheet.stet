// A worksheet in print, and the words that it's made of.

part claims/worksheet, proofs/worksheet

pub data Question { number: Size, text: Text }
pub type Block = heading(Text) | paragraph(Text) | question(Question)

// A question's label is its number and a period, such as "12.".
pub type Part = text | label

// A stretch of print: the bytes from `start` up to `end`, in one part of one block. Blocks are
// counted from 0.
pub data Source { block: Size, part: Part, start: Size, end: Size }

// Print between spaces, with its punctuation and any invisible characters, though those aren't a
// word by themselves. It's joined if the only spaces between it and the word before it in the same
// text are no-break ones.
pub data Word { print: Text, source: Source, is_joined: Bool = false }

pub fn words_of(blocks: [Block]) -> List<Word> {
  claim are_words_of(result, blocks)

  var words = List<Word>()
  for index, block in blocks {
    spec before = words
    words.append(block.words(index))
    prove words[..before.size] == before and are_block_words(words[before.size..], block, index)
  }

  words
}

// Returns the words of the block that's at `index` in its worksheet.
pub fn Block.words(self, index: Size) -> List<Word> {
  claim are_block_words(result, self, index)
  claim every word in result { not is_all_invisible_in_claims(word.print) }

  match self {
    :heading(text) | :paragraph(text) => split(text, index, :text)
    :question(question) => {
      label = split("{question.number}.", index, :label)
      spec start = label.size
      words = label + split(question.text, index, :text)
      prove are_words_in(words[start..], question.text, index, :text)
      words
    }
  }
}

// Text from the web has these characters, which a teacher can't see. They get no cell. Claims
// have a list of their own, in `is_invisible_in_claims`.
pub fn is_invisible(char: Char) -> Bool { char is '\u{ad}' | '\u{200b}' | '\u{2060}' | '\u{feff}' }

// Cuts a text at every space. Each piece that has anything visible is a word.
fn split(text: Str, block: Size, part: Part) -> List<Word> {
  claim are_words_in(result, text, block, part)
  claim every word in result { not is_all_invisible_in_claims(word.print) }

  var words = List<Word>(), piece = Source { block, part, start: 0, end: 0 }
  var is_visible = false, is_joined = false  // These are about that piece, so far.
  for char in text.chars {
    invariant is_split_up_to(words, text, piece, is_visible, is_joined)
    invariant _rest == text.bytes[piece.end..]

    end = piece.end + char.utf8_size()
    if char.is_space() {
      spec before = words
      if is_visible { words.push(word_at(text, piece, is_joined)) }
      proof piece_is_added(words, before, text, piece, is_visible, is_joined)
      proof space_is_added(words, text, piece.end, char, block, part)
      is_joined = (is_visible or is_joined) and is_no_break(char)
      (piece.start, is_visible) = (end, false)
    } else {
      proof piece_grows(text, piece.start, piece.end, char)
      if not is_invisible(char) { is_visible = true }
    }

    piece.end = end
  }

  spec before = words
  if is_visible { words.push(word_at(text, piece, is_joined)) }
  proof piece_is_added(words, before, text, piece, is_visible, is_joined)
  words
}

fn word_at(text: Str, source: Source, is_joined: Bool) -> Word {
  Word { print: text[source.start..source.end], source, is_joined }
}

fn is_no_break(space: Char) -> Bool { space is '\u{a0}' | '\u{2007}' | '\u{202f}' }
