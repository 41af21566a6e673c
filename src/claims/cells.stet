// What a reader makes of some cells: which are digits, where a word ends, and which signs are
// lower.

part of cells

// Whether a reader who has come to the end of these cells is in a number. One begins at dots 3456,
// and goes on through the cells of a to j, commas, periods and dots 34.
pub spec fn ends_in_number(cells: [Cell]) -> Bool {
  last = cells.last() else return false
  if last.dots == patterns.dots_3456 { return true }
  (looks_like_digit(last.dots)
      or last.dots is patterns.dot_2 | patterns.dots_256 | patterns.dots_34)
    and ends_in_number(cells[..cells.size - 1])
}

// The cells of a to j have dot 1 or 4, no dot 3 or 6, and aren't dot 4 or dots 45 by themselves.
spec fn looks_like_digit(dots: Dots) -> Bool {
  (dots & patterns.dots_14) != 0
    and (dots & patterns.dots_36) == 0
    and dots is not patterns.dot_4 | patterns.dots_45
}

// Whether the cells that a reader takes for digits are exactly those that were meant as digits.
pub spec fn has_clear_numbers(cells: [Cell]) -> Bool {
  every at in 0..cells.size {
    (cells[at].role == :digit) == (looks_like_digit(cells[at].dots) and ends_in_number(cells[..at]))
  }
}

// Whether a reader would take these for one whole word: there are some, none is blank, and the last
// isn't dot 5, which would join them to the next line.
pub spec fn are_one_word(cells: [Cell]) -> Bool {
  cells.size > 0
    and cells[cells.size - 1].dots != patterns.dot_5
    and every cell in cells { cell.dots != 0 }
}

// Whether a reader can tell a word's contraction from punctuation: it's the only sign, or some sign
// isn't lower.
pub spec fn has_clear_contractions(word: [Cell]) -> Bool {
  has_upper_sign(word) or every cell in word {
    if cell.role is :contraction(_) {
      every other in word { other.source == cell.source or not is_in_sign(other) }
    }
  }
}

// Whether some sign isn't lower. The only top dot of ≈ is in dots 45, which dots 35 follow.
pub spec fn has_upper_sign(word: [Cell]) -> Bool {
  word.any(is_upper) or any first in word {
    first.role == :punctuation
      and first.dots == patterns.dots_45
      and word.has(Cell { ..first, dots: patterns.dots_35 })
  }
}

// Whether this cell keeps its sign from being lower. The dots 45 of an opening quote don't.
pub spec fn is_upper(cell: Cell) -> Bool {
  is_in_sign(cell)
    and (cell.dots & patterns.dots_14) != 0
    and not (cell.role == :punctuation and cell.dots == patterns.dots_45)
}

spec fn is_in_sign(cell: Cell) -> Bool {
  cell.role is not :capital_indicator | :number_indicator | :grade_1_indicator | :level_indicator
    | :grouping_indicator
}
