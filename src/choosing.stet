// Chooses the contractions for one word.

part claims/choosing, proofs/choosing

import ./capitals
import ./contractions { Entry, Position, Table }
import ./dots { Dots }
import ./patterns
import ./signs
import ./symbols { Symbol, is_letter }

// The fewest cells are best. UEB breaks a tie against cells that have no dot in the top row, so
// that "near" has ar and not ea.
type Cost { cells: Int = 0, lower_cells: Int = 0 }

Cost is Ordered

fn Cost.plus(self, cells: [Dots]) -> Cost {
  lower_cells = cells.count(signs.is_lower_cell)
  Cost { cells: @cells + cells.size, lower_cells: @lower_cells + lower_cells }
}

// For each symbol, returns the entry to use if writing reaches that symbol, or none to spell it.
pub fn choose(table: Table, word: [Symbol]) -> List<Size?> {
  proved require symbols.are_sound(word)
  claim are_allowed(result, table, word)
  claim keep_lower_sign_rule(result, table, word)

  var choices = shortest(table, word)
  if last_of_lower_signs(table, word, choices) is some((start, end)) {
    spec before = choices
    choices[start..end].fill(none)
    proof upper_is_reached(before, choices, table, word, start)
  }

  choices
}

// Returns where the last contraction's letters begin and end, if the word would be two or more
// signs that are all lower. An opening quote counts as the chart's closing one, which is lower.
fn last_of_lower_signs(table: Table, word: [Symbol], choices: [Size?]) -> (Size, Size)? {
  proved require are_allowed(choices, table, word)
  claim match result {
    some((start, end)) => are_reached(start, end, choices, table, word)
    none => keep_lower_sign_rule(choices, table, word)
  }

  var last: (Size, Size)? = none, at: Size = 0
  while at < word.size {
    invariant at <= word.size and comes_to(choices, table, at)
    invariant match last {
      some((start, end)) => are_reached(start, end, choices, table, word)
      none => every before in 0..at { choices[before] is none }
    }

    prove if reaches_upper(choices, table, word, at) { reaches_upper(choices, table, word, 0) } by {
      upper_is_reached(choices, choices, table, word, at)
    }

    if choices[at] is some(index) {
      entry = table.entries[index]
      if not signs.is_lower(entry.cells) or entry.letters.size == word.size { return none }
      last = (at, at + entry.letters.size)
      at += entry.letters.size
    } else {
      if not signs.is_lower((try signs.of_print(word[at].print)).cells) { return none }
      at += 1
    }
  }

  last
}

fn shortest(table: Table, word: [Symbol]) -> List<Size?> {
  proved require symbols.are_sound(word)
  claim are_allowed(result, table, word)

  prints = word.map(symbol => symbol.print)
  var choices = List<Size?>.filled(word.size, none)
  var costs = List.filled(word.size + 1, Cost {})  // The cost of the rest, from each symbol on.
  var reach = word.size  // A contraction can't go past the letters, or over a capital indicator.
  for start, symbol in reverse word {
    if not is_letter(word, start + 1) or capitals.mark_at(word, start + 1) is not none {
      reach = start + 1
    }

    costs[start] = costs[start + 1]
    if symbol.kind != :letter or symbol.is_after_number { continue }

    costs[start] = costs[start + 1].plus(signs.cells_of(symbol.print))
    for count in table.letter_counts {
      end = start + count
      if end > reach { break }

      place = position(word, start, end)
      letters = prints[start..end]
      index = table.find_by_letters(
        letters,
        place,
        entry => may_write(entry, place, word, start, end),
      ) else continue
      cost = costs[end].plus(table.entries[index].cells)

      // The first entry for the whole word wins if it may be written, so a table can list
      // exceptions.
      is_exception =
        place is :alone | :attached and table.find_by_letters(letters, place, _ => true) == index
      if cost <= costs[start] or is_exception { (costs[start], choices[start]) = (cost, index) }
    }
  }

  choices
}

// Whether a reader could tell this entry from punctuation here. Only writing has these limits,
// since files that were made without them still have to read back.
fn may_write(entry: Entry, place: Position, word: [Symbol], start: Size, end: Size) -> Bool {
  match place {
    :alone => suits_marks_beside(entry, word, start, end)
    :start => suits_marks_before(entry, word[start]) and suits_capital_after(entry, word, end)
    :middle => suits_capital_before(entry, word, start) and suits_capital_after(entry, word, end)
    :end => suits_capital_before(entry, word, start)
    :attached => true
  }
}

// A lower sign for a whole word may touch only brackets, unless it's allowed anywhere.
fn suits_marks_beside(entry: Entry, word: [Symbol], start: Size, end: Size) -> Bool {
  entry.places.are_anywhere()
    or not (signs.is_lower(entry.cells) and (is_mark(word, start - 1) or is_mark(word, end)))
}

// A sign that isn't allowed in the middle may follow only opening punctuation, a hyphen or a dash.
fn suits_marks_before(entry: Entry, first: Symbol) -> Bool {
  entry.places.middle or first.is_at_opening
}

// To a reader, a capital indicator between two letters ends one word and starts another.
fn suits_capital_before(entry: Entry, word: [Symbol], start: Size) -> Bool {
  entry.places.start or capitals.mark_at(word, start) is none
}

fn suits_capital_after(entry: Entry, word: [Symbol], end: Size) -> Bool {
  entry.places.end or capitals.mark_at(word, end) is none
}

// Whether a word's neighbor is there, and isn't a bracket.
fn is_mark(word: [Symbol], at: Int) -> Bool {
  word.get(at) is some(symbol) and not signs.is_bracket(symbol.print)
}

fn position(word: [Symbol], start: Size, end: Size) -> Position {
  match (is_letter(word, start - 1), is_letter(word, end)) {
    (false, true) => :start
    (true, true) => :middle
    (true, false) => :end
    (false, false) => if stands_alone(word, start, end) { :alone } else { :attached }
  }
}

// Letters stand alone if there's a space, a hyphen or a dash on each side of them. Opening
// punctuation may come before them, and an ending such as 's and closing punctuation after.
pub fn stands_alone(word: [Symbol], start: Size, end: Size) -> Bool {
  claim if symbols.are_sound(word) and start < end <= word.size {
    result == is_alone(word, start, end)
  }

  if word.get(start)?.is_at_opening != true or end > word.size { return false }

  rest = without_ending(word[end..])
  proof closes_at_first_other(word, word.size - rest.size)
  next = rest.first_where(symbol => not signs.is_closing(symbol.print)) else return true
  signs.is_dash(next.print)
}

fn without_ending(rest: [Symbol]) -> [Symbol] {
  claim result.size <= rest.size and result == rest[rest.size - result.size..]
  claim if every symbol in rest { (symbol.kind == :letter) == signs.is_letter(symbol.print) } {
    size = ending_size(rest)
    has_more_letters = size < rest.size and signs.is_letter(rest[size].print)
    result.size == rest.size - if has_more_letters { 0 } else { size }
  }

  if rest.first()?.print != '\'' { return rest }

  end = symbols.end_of_letters(rest, 1)
  if signs.is_ending(rest[1..end].map(symbol => symbol.print)) { rest[end..] } else { rest }
}
