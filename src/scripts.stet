// Finds a word's superscripts and subscripts. Each such script is as many raised symbols, or as
// many lowered ones, as come in a row outside a fraction.

import ./symbols { Symbol }

// Returns the script that begins here, if one does.
pub fn beginning_at(word: [Symbol], start: Size) -> [Symbol]? {
  level = word[start].level
  if not level.is_script() or word.get(start - 1)?.level == level { return none }

  rest = word[start..]
  rest[..(rest.find_where(symbol => symbol.level != level) else rest.size)]
}

// By itself, a level indicator covers one number or one sign.
pub fn needs_group(script: [Symbol]) -> Bool {
  script.size > 1 and script.any(symbol => symbol.kind != :digit)
}
