// Decides which way each of a word's double quotes faces.

import ./signs
import ./symbols { Facing, Symbol }

// Goes through a word's double quotes, and counts the quotations that are still open.
pub type Quotations { open_count: Int = 0 }

pub fn Quotations.new() -> Quotations { Quotations {} }

// Takes the word's next double quote, and returns which way it faces.
pub fn Quotations.pass(edit self, word: [Symbol], at: Size) -> Facing {
  claim if word[at].facing is some(in_print) { result == in_print }

  facing = word[at].facing
    else if seems_to_open(word, at, @open_count > 0) { :opening } else { :closing }
  if facing == :opening { @open_count += 1 } else if @open_count > 0 { @open_count -= 1 }

  facing
}

// A straight quote doesn't say which way it faces, so that's guessed from what's around it.
fn seems_to_open(word: [Symbol], at: Size, is_in_quotation: Bool) -> Bool {
  if at + 1 == word.size { return false }

  // It closes the word's quotation, unless two begin together.
  if is_in_quotation {
    return word[at - 1].print == '"'
      and may_open(word[at - 1])
      and word[at + 1].kind != :punctuation
  }

  // Before mere punctuation, it opens `"... and so"` but closes `"and so—".`
  if word[at + 1..].all(symbol => signs.is_closing(symbol.print) and symbol.print != '"') {
    return word[..at].all(may_open)
  }

  word[at].is_at_opening or word[at - 1].print is '(' | '[' | '{' | '/'
}

fn may_open(symbol: Symbol) -> Bool { signs.is_opening(symbol.print) and symbol.facing != :closing }
