// What it means for a table to allow a contraction where it is in a word.

part of choosing

// Whether this entry has the letters that begin at `start`, and its table allows it there.
pub spec fn is_allowed(entry: Entry, word: [Symbol], start: Int) -> Bool {
  end = start + entry.letters.size
  if not 0 <= start < end <= word.size { return false }

  has_letter_before = start > 0 and signs.is_letter(word[start - 1].print)
  has_letter_after = end < word.size and signs.is_letter(word[end].print)
  places = entry.places
  is_in_place = match (has_letter_before, has_letter_after) {
    (false, true) => places.start and (places.middle or symbols.opens(word, start))
    (true, true) => places.middle
    (true, false) => places.end
    (false, false) => places.alone
      and (places.start and places.middle and places.end
        or is_alone(word, start, end) and not is_lower_beside_mark(entry, word, start, end))
  }

  is_in_place
    and (places.start or not changes_case(word, start))
    and (places.end or not changes_case(word, end))
    and every at, letter in entry.letters { word[start + at].print == letter }
}

// Whether the letters on either side of `at` need an indicator between them: a capital follows a
// small letter, or a small letter follows two capitals. This goes by the print, and not
// `capitals.mark_at`.
spec fn changes_case(word: [Symbol], at: Int) -> Bool {
  if not 0 < at < word.size { return false }

  (left, right) = (word[at - 1], word[at])
  signs.is_letter(left.print)
    and signs.is_letter(right.print)
    and left.is_capital != right.is_capital
    and (right.is_capital or (at > 1 and word[at - 2].is_capital))
}

// Whether no cell of this entry has dot 1 or 4, and its letters touch anything but a bracket.
spec fn is_lower_beside_mark(entry: Entry, word: [Symbol], start: Int, end: Int) -> Bool {
  (every cell in entry.cells { (cell & patterns.dots_14) == 0 }) and [start - 1, end].any(at => {
    0 <= at < word.size and word[at].print is not '(' | ')' | '[' | ']' | '{' | '}'
  })
}

pub spec fn are_allowed(choices: [Size?], table: Table, word: [Symbol]) -> Bool {
  choices.size == word.size and every start, choice in choices {
    if choice is some(index) {
      index < table.entries.size and is_allowed(table.entries[index], word, start)
    }
  }
}

// What it means to stand alone. These three work from the print and list their own marks, so that a
// slip in `stands_alone` or its helpers can't change them.
spec fn is_alone(word: [Symbol], start: Int, end: Int) -> Bool {
  0 <= end <= word.size
    and symbols.opens(word, start)
    and closes(word, end + ending_size(word[end..]))
}

spec fn ending_size(rest: [Symbol]) -> Int {
  match rest.map(symbol => symbol.print) {
    ['\'', 'd' | 's' | 't', ..] => 2
    ['\'', 'l', 'l', ..] | ['\'', 'r', 'e', ..] | ['\'', 'v', 'e', ..] => 3
    else => 0
  }
}

// Whether there's only closing punctuation from `at` to the next hyphen or dash, or to the end.
spec fn closes(word: [Symbol], at: Int) -> Bool {
  decreases word.size - at

  if not 0 <= at < word.size { return at == word.size }
  match word[at].print {
    '-' | '—' => true
    ')' | ']' | '}' | '"' | '\'' | ',' | ';' | ':' | '.' | '!' | '?' => closes(word, at + 1)
    else => false
  }
}
