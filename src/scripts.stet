// Finds a word's superscripts and subscripts. Each such script is as many raised symbols, or as
// many lowered ones, as come in a row outside a fraction.

import ./numbers
import ./symbols { Symbol }

// Returns the script that begins here, if one does.
pub fn beginning_at(word: [Symbol], start: Size) -> [Symbol]? {
  level = word[start].level
  if not level.is_script() or word.get(start - 1)?.level == level { return none }

  rest = word[start..]
  rest[..(rest.find_where(symbol => symbol.level != level) else rest.size)]
}

// Whether a script that needs a group ends just before `end`.
pub fn ends_group(word: [Symbol], end: Size) -> Bool {
  require 0 < end <= word.size
  claim result == (numbers.is_grouped(word, end - 1) and not numbers.is_mid_script(word, end))

  level = word[end - 1].level
  if not level.is_script() or word.get(end)?.level == level { return false }

  start = 1 + (word[..end].find_last_where(symbol => symbol.level != level) else -1)
  needs_group(word[start..end])
}

// By itself, a level indicator covers one number or one sign.
pub fn needs_group(script: [Symbol]) -> Bool {
  script.size > 1 and script.any(symbol => symbol.kind != :digit)
}
