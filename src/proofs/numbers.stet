// What a student knows between the writer's steps.

part of numbers

// Whether a student who has read the signs for the symbols up to `at` has found their numbers, and
// is at the right level for what's next.
pub spec fn keeps_up(written: [Cell], word: [Symbol], at: Int) -> Bool {
  student = student_after(written)
  has_found(written, word, at)
    and student.is_in_group == (is_mid_script(word, at) and is_grouped(word, at))
    and student.level == if student.is_in_group { word[at].level } else { :base }
}

// A leading point has started its number already, and a number that goes on is still open.
pub spec fn has_found(written: [Cell], word: [Symbol], at: Int) -> Bool {
  0 <= at <= word.size
    and student_after(written).items
      == (if follows_point(word, at) {
        in_print(word, at) + [:start(:base)]
      } else {
        in_print(word, at)
      })
    and if follows_point(word, at) or (at < word.size and word[at].continues_number) {
      cells.ends_in_number(written)
    }
}

// Whether the symbol before this is the point in a number such as ".5".
pub spec fn follows_point(word: [Symbol], at: Int) -> Bool {
  0 < at < word.size
    and word[at].kind == :digit
    and word[at].level == :base
    and word[at - 1].print == '.'
    and (at == 1
      or (word[at - 2].kind == :punctuation
        and word[at - 2].level == :base
        and word[at - 2].print is not '.' | ','))
}

// Whether these symbols are a whole superscript or subscript.
spec fn is_script(word: [Symbol], start: Int, end: Int) -> Bool {
  0 <= start < end <= word.size
    and (every at in start + 1..end { is_mid_script(word, at) })
    and not is_mid_script(word, start)
    and not is_mid_script(word, end)
}

// Whether this goes on from raised or lowered print at the same level.
pub spec fn is_mid_script(word: [Symbol], at: Int) -> Bool {
  0 < at < word.size
    and word[at].level is :raised | :lowered
    and word[at].level == word[at - 1].level
}

// Whether this symbol is in a script that has more than a single sign or number.
pub spec fn is_grouped(word: [Symbol], at: Int) -> Bool {
  not (is_plain_start(word, at) and is_plain_rest(word, at + 1))
}

// Whether any script that goes on here has only digits, from its start to this symbol.
spec fn is_plain_start(word: [Symbol], at: Int) -> Bool {
  decreases at

  not is_mid_script(word, at)
    or (word[at - 1].kind == :digit and word[at].kind == :digit and is_plain_start(word, at - 1))
}

// Whether any script that goes on here has only digits, from the symbol before this to its end.
spec fn is_plain_rest(word: [Symbol], at: Int) -> Bool {
  decreases word.size - at

  not is_mid_script(word, at)
    or (word[at - 1].kind == :digit and word[at].kind == :digit and is_plain_rest(word, at + 1))
}

// Whether a student is ready for the sign of the symbol at `at`, after its indicators.
pub spec fn is_ready(written: [Cell], word: [Symbol], at: Int) -> Bool {
  has_found(written, word, at)
    and at < word.size
    and (word[at].continues_number or student_after(written).level == level_of(word[at]))
}

// Whether `now` has a sign more than `before`, as far as levels go.
pub spec fn moves_on(now: [Cell], before: [Cell]) -> Bool {
  student_after(now).level == moved_on(student_after(before)).level
    and student_after(now).is_in_group == student_after(before).is_in_group
}

// The symbol that begins a script is grouped just when that script needs a group.
pub proof fn script_is_grouped(word: [Symbol], start: Int, end: Int) {
  require is_script(word, start, end)
  claim is_grouped(word, start) == not has_one_item(word, start, end)
}

pub spec fn has_one_item(word: [Symbol], start: Int, end: Int) -> Bool {
  0 <= start < end <= word.size
    and (end == start + 1 or every at in start..end { word[at].kind == :digit })
}

pub proof fn letters_have_no_numbers(word: [Symbol], start: Int, end: Int) {
  require 0 <= start <= end <= word.size
    and every at in start..end { word[at].print is not '0'..='9' }
  decreases end
  claim in_print(word, end) == in_print(word, start)

  if start < end { letters_have_no_numbers(word, start, end - 1) }
}

// What a student makes of the sign that `now` has and `before` doesn't.
pub spec fn takes_sign(now: [Cell], before: [Cell], sign: [Dots], role: Role) -> Bool {
  if sign.is_empty() { return now == before }

  student_after(now) == step(student_after(before), sign[0], role)
    and if cells.ends_in_number(before)
        and sign.size == 1
        and (role == :digit or sign[0] is patterns.dot_2 | patterns.dots_256 | patterns.dots_34) {
          cells.ends_in_number(now)
        }
}
