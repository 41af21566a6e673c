// Says which number each digit is in, and at what level, in print and to a student. Only claims use
// this.

part proofs/numbers

import ./cells { Cell, Role }
import ./dots { Dots }
import ./levels { Level }
import ./patterns
import ./symbols { Symbol }

// A word's numbers are listed as the start of each, and then an item for each of its digits. A
// fraction is one number, which starts on the line.
pub type Item = start(Level) | digit

// Whether a student finds in these cells just the numbers that the print has.
pub spec fn agree(written: [Cell], word: [Symbol]) -> Bool {
  student_after(written).items == in_print(word, word.size)
}

// The numbers in a word's first `count` symbols.
pub spec fn in_print(word: [Symbol], count: Int) -> [Item] {
  decreases count

  if not 0 < count <= word.size { return [] }
  before = in_print(word, count - 1)
  symbol = word[count - 1]
  if symbol.print is not '0'..='9' { return before }
  if symbol.continues_number {
    before + [:digit]
  } else {
    before + [:start(level_of(symbol)), :digit]
  }
}

pub spec fn level_of(symbol: Symbol) -> Level {
  if symbol.level is :raised | :lowered { symbol.level } else { :base }
}

// What a student has found so far, and the level of what comes next.
pub spec data Student { items: List<Item>, level: Level, is_in_group: Bool }

pub spec fn student_after(written: [Cell]) -> Student {
  last = written.last() else return Student { items: [], level: :base, is_in_group: false }
  step(student_after(written[..written.size - 1]), last.dots, last.role)
}

// A level lasts to the end of its group, or else for one sign or number. Every number indicator
// starts a new number.
pub spec fn step(student: Student, dots: Dots, role: Role) -> Student {
  match role {
    :grade_1_indicator | :capital_indicator => student
    :level_indicator => Student {
      ..student,
      level: if dots == patterns.dots_35 { :raised } else { :lowered },
    }
    :grouping_indicator if dots == patterns.dots_126 => Student { ..student, is_in_group: true }
    :grouping_indicator => Student { ..student, level: :base, is_in_group: false }
    :number_indicator => Student {
      ..moved_on(student),
      items: student.items + [:start(student.level)],
    }
    :digit => Student { ..moved_on(student), items: student.items + [:digit] }
    else => moved_on(student)
  }
}

pub spec fn moved_on(student: Student) -> Student {
  if student.is_in_group { student } else { Student { ..student, level: :base } }
}
