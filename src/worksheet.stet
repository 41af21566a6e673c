// A worksheet in print, and the words that it's made of.

import unicode

pub data Question { number: Size, text: Text }
pub type Block = heading(Text) | paragraph(Text) | question(Question)

// A question's label is its number and a period, such as "12.".
pub type Part = text | label

// A stretch of print: the bytes from `start` up to `end`, in one part of one block. Blocks are
// counted from 0.
pub data Source { block: Size, part: Part, start: Size, end: Size }

// Print between spaces, with its punctuation.
pub data Word { print: Text, source: Source }

pub fn words_of(blocks: [Block]) -> List<Word> {
  var words = List<Word>()
  for index, block in blocks { words.append(block.words(index)) }
  words
}

// Returns the words of the block that's at `index` in its worksheet.
pub fn Block.words(self, index: Size) -> List<Word> {
  match self {
    :heading(text) | :paragraph(text) => split(text, index, :text)
    :question(question) =>
      split("{question.number}.", index, :label) + split(question.text, index, :text)
  }
}

fn split(text: Str, block: Size, part: Part) -> List<Word> {
  var words = List<Word>()
  for (start, char) in unicode.char_indices(text) {
    if char.is_space() { continue }

    if words.last()?.source.end != start {
      words.push(Word { print: "", source: Source { block, part, start, end: start } })
    }

    edit word = words[words.size - 1]
    word.print.push_char(char)
    word.source.end = start + char.utf8_size()
  }

  words
}
