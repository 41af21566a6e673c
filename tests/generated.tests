// The worksheets, tables and layouts that tests can generate.

import ../src/contractions { Contraction, Places }
import ../src/helpers { dots_of }
import ../src/pages { Layout }
import ../src/worksheet { Block, Part, Question }

// Worksheets are made of a few pieces that are likely to clash.
const spaces: List<Text> = [" ", " ", " ", "\u{a0}\n", "\u{a0}", "\u{2007}", "\u{202f}"]

const visible =
  `a b e s t k A B T É π ea the ing st his con ence 1 20 . , : ? ! ' " - — ( ) / _ ’ “ ” … ☃`

const math = "½ ² ⁻ ₃ \u{2044} ≈"

pub const pieces: List<Text> = spaces + "{visible} {math}".words().map(piece => "{piece}")

pub type Piece = Int where 0 <= it < 51
pub type Kind = heading | paragraph | question
pub data Draft { kind: Kind, pieces: List<Piece> }

pub type Width = Int where 8 <= it <= 24
pub type Height = Int where 2 <= it <= 8
pub data Shape { width: Width, height: Height, has_page_numbers: Bool }

// Tables give a few prints the cells of letters, of punctuation and of indicators.
const prints: List<Text> = ["a", "ab", "ea", "st", "the", "th", "be", "ing"]

const signs: List<Text> = [
  "a", "b", "1", "4", "8", "'", ";", ";a", ";;", "\"a", "!", "a1", "9", "5", "/", "<", ";9", "\"-",
  "^",
]

pub type PrintIndex = Int where 0 <= it < 8
pub type SignIndex = Int where 0 <= it < 19
pub data Row { print: PrintIndex, sign: SignIndex, places: Places }

pub fn block_of(draft: Draft) -> Block {
  text = draft.pieces.map(piece => pieces[piece]).join("")
  match draft.kind {
    :heading => :heading(text)
    :paragraph => :paragraph(text)
    :question => :question(Question { number: draft.pieces.size, text })
  }
}

pub fn contraction_of(row: Row) -> Contraction {
  Contraction { print: prints[row.print], cells: dots_of(signs[row.sign]), places: row.places }
}

pub fn print_of(block: Block, part: Part) -> Text {
  match block {
    :question(question) => if part == :label { "{question.number}." } else { question.text }
    :heading(text) | :paragraph(text) => if part == :label { "" } else { text }
  }
}

pub fn layout_of(shape: Shape) -> Layout {
  has_page_numbers = shape.has_page_numbers
  Layout { cells_per_line: shape.width, lines_per_page: shape.height, has_page_numbers }
}

pub fn with_text(block: Block, text: Str) -> Block {
  match block {
    :heading(_) => :heading(text)
    :paragraph(_) => :paragraph(text)
    :question(question) => :question(Question { ..question, text })
  }
}

pub const invisibles = ['\u{ad}', '\u{200b}', '\u{2060}', '\u{feff}']

pub fn without_invisibles(print: Str) -> Text {
  Text.from_chars(print.char_list().filter(char => not invisibles.has(char)))
}

test "every piece, print and sign can be drawn" {
  expect (pieces.size, prints.size, signs.size) == (51, 8, 19)
}
