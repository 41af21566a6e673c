// Cells of braille, each of which knows why it's there.

part claims/cells, proofs/cells

import ./dots { Dots }
import ./numbers { step, student_after }
import ./patterns
import ./signs
import ./worksheet { Source }

pub type Role =
  | letter
  | digit
  | punctuation
  | contraction(Size)  // This holds the index of its entry in the table.
  | placeholder        // This stands for a character that has no sign.
  | capital_indicator
  | number_indicator
  | grade_1_indicator
  | space  // This is between two words, and stands for the white space between them in print.
  | margin  // This and the next two come from the layout, and have no source.
  | continuation  // This ends a line whose last word goes on in the next.
  | page_number
  // C sees the roles by their numbers, so a new one goes last.
  | fraction_line
  | level_indicator
  | grouping_indicator

// An indicator's source is the character that it comes before, but one that closes a group has
// the character that it comes after.
pub data Cell { dots: Dots, role: Role, source: Source? }

// Collects the cells of one word, and marks any that would be taken for more digits.
pub type Writer { pub readonly cells: List<Cell> = [], is_in_number: Bool = false }
  claim @is_in_number == ends_in_number(@cells)
  claim has_clear_numbers(@cells)

pub fn Writer.new() -> Writer { Writer {} }

// A digit's number has to have begun already, since only the print says where one begins.
pub fn Writer.put(edit self, dots: Dots, role: Role, source: Source) {
  require role != :digit or signs.digit_of(dots) is not none
  proved require role != :digit or ends_in_number(@cells)
  claim student_after(@cells) == step(student_after(old @cells), dots, role)
  claim if dots == signs.number_indicator
      or (ends_in_number(old @cells)
        and signs.continues_number(dots)
        and (role == :digit or signs.digit_of(dots) is none)) {
    ends_in_number(@cells)
  }

  if role != :digit and @is_in_number and signs.digit_of(dots) is not none {
    @push(Cell { dots: signs.grade_1_indicator, role: :grade_1_indicator, source })
  }

  @push(Cell { dots, role, source })
}

fn Writer.push(edit self, cell: Cell) {
  proved require (cell.role == :digit) == (@is_in_number and signs.digit_of(cell.dots) is not none)

  @cells.push(cell)
  @is_in_number =
    cell.dots == signs.number_indicator or (@is_in_number and signs.continues_number(cell.dots))
}
