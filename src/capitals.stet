// Says where a word needs capital indicators.

import ./signs
import ./symbols { Symbol }

// The indicator that goes before a symbol to show its case.
pub type Mark = capital | capitals | capitals_end

pub fn mark_at(word: [Symbol], at: Size) -> Mark? {
  if is_capital(word, at) {
    if is_capital(word, at - 1) { return none }
    return if is_capital(word, at + 1) { :capitals } else { :capital }
  }

  // Anything but a letter ends a run of capitals by itself.
  is_after_capitals = is_capital(word, at - 1) and is_capital(word, at - 2)
  if is_after_capitals and word.get(at) is some(symbol) and signs.has_case(symbol.print) {
    :capitals_end
  } else {
    none
  }
}

fn is_capital(word: [Symbol], at: Int) -> Bool { word.get(at)?.is_capital == true }
