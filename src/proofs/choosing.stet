// Why the choices for a word never leave a contraction among only lower signs, and why
// `stands_alone` may stop at the first mark that isn't closing punctuation.

part of choosing

// Whether these choices give a sign that isn't lower, or just one sign, or no contraction.
pub spec fn keep_lower_sign_rule(choices: [Size?], table: Table, word: [Symbol]) -> Bool {
  reaches_upper(choices, table, word, 0)
    or is_one_sign(choices, table, word)
    or every choice in choices { choice is none }
}

// Whether writing from `at` on, with these choices, comes to a sign that isn't lower.
pub spec fn reaches_upper(choices: [Size?], table: Table, word: [Symbol], at: Int) -> Bool {
  decreases word.size - at

  if not (0 <= at < word.size and at < choices.size) { return false }
  index = choices[at] else return is_upper(word[at]) or reaches_upper(choices, table, word, at + 1)
  entry = table.entries.get(index) else return false
  entry.letters.size > 0
    and (not signs.is_lower(entry.cells)
      or reaches_upper(choices, table, word, at + entry.letters.size))
}

pub spec fn is_upper(symbol: Symbol) -> Bool {
  sign = signs.of_print(symbol.print) else return true
  not signs.is_lower(sign.cells)
}

pub spec fn is_one_sign(choices: [Size?], table: Table, word: [Symbol]) -> Bool {
  choices.size > 0 and choices[0] is not none and size_of(choices[0], table) == word.size
}

// Whether these bound some letters, where writing begins a sign.
spec fn are_reached(start: Int, end: Int, choices: [Size?], table: Table, word: [Symbol]) -> Bool {
  0 <= start < end <= word.size and comes_to(choices, table, start) and is_upper(word[start])
}

// Whether writing comes to `at`, with these choices.
spec fn comes_to(choices: [Size?], table: Table, at: Int) -> Bool {
  decreases at

  if not 0 < at <= choices.size { return at == 0 }
  any from in 0..at {
    at == from + size_of(choices[from], table) and comes_to(choices, table, from)
  }
}

spec fn size_of(choice: Size?, table: Table) -> Int {
  index = choice else return 1
  if index < table.entries.size { table.entries[index].letters.size } else { 0 }
}

// What the choices are from `at` on has no effect on how writing gets there.
proof fn upper_is_reached(
  choices: [Size?],
  changed: [Size?],
  table: Table,
  word: [Symbol],
  at: Int,
) {
  require comes_to(choices, table, at), reaches_upper(changed, table, word, at)
  require choices.size == word.size and changed.size == word.size
  require every before in 0..at { changed[before] == choices[before] }
  decreases at
  claim reaches_upper(changed, table, word, 0)

  prove every from in 0..at {
    if at == from + size_of(choices[from], table) and comes_to(choices, table, from) {
      reaches_upper(changed, table, word, 0)
    }
  } by {
    upper_is_reached(choices, changed, table, word, from)
  }
}

proof fn closes_at_first_other(word: [Symbol], at: Int) {
  require 0 <= at <= word.size
  decreases word.size - at
  claim closes(word, at)
    == match word[at..].find_where(symbol => not signs.is_closing(symbol.print)) {
      some(next) => signs.is_dash(word[at + next].print)
      none => true
    }

  if at < word.size { closes_at_first_other(word, at + 1) }
}
