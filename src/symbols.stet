// Takes a word apart into symbols, each of which has one sign in uncontracted braille.

import unicode
import ./signs { Kind }
import ./worksheet { Source, Word }

pub data Symbol {
  // A letter is in lower case, and a lookalike has been replaced.
  print: Char,
  kind: Kind,
  is_capital: Bool,
  source: Source,
  // Only opening punctuation is between this and the last space, hyphen or dash.
  is_at_opening: Bool,
  // A digit is between this and the last space, hyphen or dash.
  is_after_number: Bool,
}

// Word processors put in these characters, which braille writes as plainer ones.
table lookalike(char: Char) -> Str? {
  '‘' or '’'               => "'"
  '“' or '”'               => "\""
  '\u{2010}' or '\u{2011}' => "-"
  '–'                      => "—"
  '…'                      => "..."
  else                     => none
}

// Whether there's only opening punctuation between `at` and the last hyphen or dash, or the start
// of the word. It lists the marks itself, so that a slip in the code's lists can't change it.
pub spec fn opens(word: [Symbol], at: Int) -> Bool {
  decreases at

  if not 0 < at <= word.size { return at == 0 }
  before = word[at - 1].print
  before is '-' | '—' or (before is '(' | '[' | '{' | '"' | '\'' and opens(word, at - 1))
}

// Whether what each symbol says of its kind and its place is true of the print.
pub spec fn are_sound(word: [Symbol]) -> Bool {
  every at, symbol in word {
    (symbol.kind == :letter) == signs.is_letter(symbol.print)
      and symbol.is_at_opening == opens(word, at)
  }
}

pub fn of(word: Word) -> List<Symbol> {
  claim are_sound(result)

  var symbols = List<Symbol>()
  for (offset, char) in unicode.char_indices(word.print) {
    start = word.source.start + offset
    source = Source { ..word.source, start, end: start + char.utf8_size() }

    if char == '_' and symbols.last()?.print == '_' {
      // A blank to fill in is one sign, however long it is in print.
      symbols[symbols.size - 1].source.end = source.end
    } else if lookalike(char) is some(plain) {
      for each_char in plain.chars { symbols.push(next(symbols.last(), each_char, source)) }
    } else {
      symbols.push(next(symbols.last(), char, source))
    }
  }

  symbols
}

fn next(previous: Symbol?, char: Char, source: Source) -> Symbol {
  lower = unicode.lower_char(char)
  is_capital = lower != char and unicode.upper_char(lower) == char and kind_of(lower) == :letter
  print = if is_capital { lower } else { char }

  (is_at_opening, is_after_number) = match previous {
    some(last) if not signs.is_dash(last.print) => (
      last.is_at_opening and signs.is_opening(last.print),
      last.is_after_number or last.kind == :digit,
    )
    else => (true, false)
  }

  Symbol { print, kind: kind_of(print), is_capital, source, is_at_opening, is_after_number }
}

fn kind_of(print: Char) -> Kind { signs.of_print(print)?.kind else :unknown }

// Returns the print that a reader gets from these symbols.
pub fn plain_print(symbols: [Symbol]) -> Text {
  Text.from_chars(symbols.map(symbol => {
    if symbol.is_capital { unicode.upper_char(symbol.print) } else { symbol.print }
  }))
}

// The indicator that goes before a symbol to show its case.
pub type CaseMark = capital | capitals | capitals_end

pub fn case_mark(symbols: [Symbol], at: Size) -> CaseMark? {
  if is_capital(symbols, at) {
    if is_capital(symbols, at - 1) { return none }
    return if is_capital(symbols, at + 1) { :capitals } else { :capital }
  }

  // Anything but a letter ends a run of capitals by itself.
  is_after_run = is_capital(symbols, at - 1) and is_capital(symbols, at - 2)
  if is_after_run and is_letter(symbols, at) { :capitals_end } else { none }
}

fn is_capital(symbols: [Symbol], at: Int) -> Bool { symbols.get(at)?.is_capital == true }
pub fn is_letter(symbols: [Symbol], at: Int) -> Bool { symbols.get(at)?.kind == :letter }

// Returns where the run of letters that begins at `start` ends.
pub fn end_of_letters(symbols: [Symbol], start: Size) -> Size {
  require start <= symbols.size
  claim start <= result <= symbols.size

  count = symbols[start..].find_where(symbol => symbol.kind != :letter) else return symbols.size
  start + count
}
