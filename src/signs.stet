// The signs of Unified English Braille that don't depend on the table of contractions.

import ./dots { Dots }
import ./patterns

pub const blank: Dots = 0
pub const hyphen: Dots = 0b100100             // Dots 36.
pub const continuation: Dots = 0b010000       // Dot 5, which ends a line that divides a word.
pub const number_indicator: Dots = 0b111100   // Dots 3456.
pub const capital_indicator: Dots = 0b100000  // Dot 6. Two of them begin a run of capitals.
pub const capitals_end: Dots = 0b000100       // Dot 3, which comes after a capital indicator.
pub const grade_1_indicator: Dots = 0b110000  // Dots 56. Two of them cover a whole word.
pub const fraction_line: Dots = 0b001100      // Dots 34.
pub const raised_indicator: Dots = 0b010100   // Dots 35.
pub const lowered_indicator: Dots = 0b100010  // Dots 26.
pub const group_start: Dots = 0b100011        // Dots 126.
pub const group_end: Dots = 0b011100          // Dots 345.
pub const opening_quote: Dots = 0b100110      // Dots 236, which is also the question mark.
pub const placeholder: Dots = 0b111001        // Dots 1456, for print that has no sign.

// Dots 45-236, for an opening quote where dots 236 would be read as a question mark.
pub const long_opening_quote: List<Dots> = [0b011000, opening_quote]

pub type Kind = letter | digit | punctuation | unknown
pub data Sign { print: Char, kind: Kind, cells: List<Dots> }

// The lower-case letters that have signs. Claims use this list, and not the chart.
pub fn is_letter(print: Char) -> Bool {
  print is 'a'..='z' | 'à'..='ä' | 'ç'..='ï' | 'ñ'..='ö' | 'ù'..='ü'
}

// Whether a run of capitals would go on through this. That includes π, which is a letter to a
// reader, though it's never part of a word that a table can contract.
pub fn has_case(print: Char) -> Bool { is_letter(print) or print == 'π' }

// Whether a reader would keep these cells in one word: there are some, none is blank, and the last
// isn't dot 5, which would join them to the next line.
pub spec fn are_unbroken(cells: [Dots]) -> Bool {
  cells.size > 0 and not cells.has(0) and cells[cells.size - 1] != patterns.dot_5
}

fn Sign.is_sound(self, print: Char) -> Bool {
  (@kind == :letter) == is_letter(print)
    and (@kind == :digit) == (print is '0'..='9')
    and @kind != :unknown
    and @cells.last() is some(last)
    and last != continuation
    and not @cells.has(blank)
    and (print != '"' or @cells == [patterns.dots_356])
    and (@kind != :digit or @cells.size == 1)
    and (print is not ',' | '.' or @cells is [patterns.dot_2 | patterns.dots_256])
    and (has_top_dot(@cells) or (@kind == :punctuation and is_lower(@cells)))
}

// Whether a cell has dot 1 or 4. An opening quote can have dots 45 too, so those count only in ≈.
// Only claims and the chart's check use this.
pub fn has_top_dot(cells: [Dots]) -> Bool {
  cells.any(cell => (cell & patterns.dots_14) != 0 and cell != patterns.dots_45)
    or cells == [patterns.dots_45, patterns.dots_35]
}

// The chart is too large for the prover to work through, so the build checks what proofs rely on.
type Chart { by_print: Map<Char, Sign> }
  where (every print, sign in by_print { sign.is_sound(print) }) and every print in '"'..='ü' {
    by_print.has(print) or not (is_letter(print) or print is '"' | ',' | '.' | '0'..='9')
  }

// Each character is followed by its dot numbers.
const letters = """
  a 1     b 12    c 14    d 145   e 15    f 124   g 1245  h 125   i 24    j 245
  k 13    l 123   m 134   n 1345  o 135   p 1234  q 12345 r 1235  s 234   t 2345
  u 136   v 1236  w 2456  x 1346  y 13456 z 1356
  á 45-34-1   é 45-34-15   í 45-34-24   ó 45-34-135   ú 45-34-136
  à 45-16-1   è 45-16-15   ì 45-16-24   ò 45-16-135   ù 45-16-136
  â 45-146-1  ê 45-146-15  î 45-146-24  ô 45-146-135  û 45-146-136
  ä 45-25-1   ë 45-25-15   ï 45-25-24   ö 45-25-135   ü 45-25-136
  ã 45-12456-1  ñ 45-12456-1345  õ 45-12456-135  ç 45-12346-14
  """

const digits = "1 1  2 12  3 14  4 145  5 15  6 124  7 1245  8 125  9 24  0 245"

const punctuation = """
  , 2       ; 23      : 25      . 256     ! 235     ? 236     ' 3       " 356
  - 36      — 6-36    _ 46-36   / 456-34  \\ 456-16  | 456-1256  • 456-256
  ( 5-126   ) 5-345   [ 46-126  ] 46-345  \{ 456-126  } 456-345
  + 5-235   − 5-36    × 5-236   ÷ 5-34    = 5-2356  * 5-35    ± 456-235
  < 4-126   > 4-345   ≤ 456-4-126  ≥ 456-4-345  ≠ 5-2356-4-156
  √ 5-146   ∠ 456-246  ≈ 45-35  · 5-256
  $ 4-234   ¢ 4-14    £ 4-123   € 4-15    % 46-356  ° 45-245  π 46-1234
  & 4-12346  @ 4-1    # 456-1456  ^ 4-26  ~ 4-35    ` 46-16
  """

const all: List<Sign> =
  parse(letters, :letter) + parse(digits, :digit) + parse(punctuation, :punctuation)

const chart = Chart { by_print: Map.of(all, sign => (sign.print, sign)) }

const by_cells: Map<List<Dots>, Sign> =
  Map.of(all.filter(sign => sign.kind != :digit), sign => (sign.cells, sign))

const longest_sign = all.map(sign => sign.cells.size).max() else 0

fn parse(text: Str, kind: Kind) -> List<Sign> {
  text.words().list().chunks(2).map(pair => Sign {
    print: pair[0].char_list()[0],
    kind,
    cells: dots.parse(pair[1]) else panic("the chart has dot numbers"),
  })
}

// Finds the sign of a lower-case letter, a digit or a punctuation mark.
pub fn of_print(print: Char) -> read Sign? {
  claim (result?.kind == :letter) == is_letter(print)
  claim (result?.kind == :digit) == (print is '0'..='9')
  claim print != '"' or (result is some(quote) and quote.cells == [patterns.dots_356])
  claim if result is some(sign) {
    has_top_dot(sign.cells) or (sign.kind == :punctuation and is_lower(sign.cells))
  }

  claim if print is '0'..='9' { result is some(digit) and digit.cells.size == 1 }
  claim if print is ',' | '.' {
    result is some(mark) and mark.cells is [patterns.dot_2 | patterns.dots_256]
  }

  claim if result is some(sign) { sign.kind != :unknown and are_unbroken(sign.cells) }

  chart.by_print.get(print)
}

pub fn cells_of(print: Char) -> [Dots] {
  of_print(print)?.cells else panic("every letter, digit and quote has a sign")
}

// Finds the longest letter or punctuation mark that these cells begin with.
pub fn at_start_of(cells: [Dots]) -> read Sign? {
  for size in reverse 1..=min(longest_sign, cells.size) {
    if by_cells.get(cells[..size]) is some(sign) { return sign }
  }

  none
}

// The digits have the same cells as the letters a to j.
pub table digit_of(cell: Dots) -> Char? {
  0b000001 => '1'
  0b000011 => '2'
  0b001001 => '3'
  0b011001 => '4'
  0b010001 => '5'
  0b001011 => '6'
  0b011011 => '7'
  0b010011 => '8'
  0b001010 => '9'
  0b011010 => '0'
  else     => none
}

// A number goes on through digits, commas (dot 2), periods (dots 256) and a fraction line.
pub fn continues_number(cell: Dots) -> Bool {
  digit_of(cell) is not none or cell is 0b000010 | 0b110010 or cell == fraction_line
}

// A lower cell has no dot in the top row, and a lower sign has only such cells.
pub fn is_lower_cell(cell: Dots) -> Bool { (cell & 0b001001) == 0 }
pub fn is_lower(sign: [Dots]) -> Bool { sign.all(is_lower_cell) }

pub fn is_bracket(print: Char) -> Bool { print is '(' | ')' | '[' | ']' | '{' | '}' }

// These say what may be around a word that stands alone.
pub fn is_dash(print: Char) -> Bool { print is '-' | '—' }
pub fn is_opening(print: Char) -> Bool { print is '(' | '[' | '{' | '"' | '\'' }

pub fn is_closing(print: Char) -> Bool {
  print is ')' | ']' | '}' | '"' | '\'' | ',' | ';' | ':' | '.' | '!' | '?'
}

// What may follow an apostrophe, as in "you'll".
pub fn is_ending(ending: [Char]) -> Bool {
  ending is ['d' | 's' | 't'] | ['l', 'l'] | ['r' | 'v', 'e']
}
