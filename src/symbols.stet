// Takes a word apart into symbols, each of which has one sign in uncontracted braille. An invisible
// character gets none.

part claims/symbols, proofs/symbols

import unicode
import ./levels { FractionFinder, Level }
import ./signs { Kind }
import ./worksheet { Source, Word }

pub data Symbol {
  // A letter is in lower case, a lookalike has been replaced, and a digit is the plain one.
  print: Char,
  kind: Kind,
  level: Level,
  is_capital: Bool,
  // A curly double quote's print is the straight one, and this says which way it faced.
  facing: Facing?,
  source: Source,
  // Only opening punctuation is between this and the last space, hyphen or dash.
  is_at_opening: Bool,
  // A digit is between this and the last space, hyphen or dash.
  is_after_number: Bool,
  // This is part of the same number as the symbol before it.
  continues_number: Bool,
}

pub type Facing = opening | closing

table facing_of(char: Char) -> Facing? {
  '“'  => :opening
  '”'  => :closing
  else => none
}

// Word processors put in these characters, which braille writes as plainer ones.
table plain_form(char: Char) -> Char {
  '‘' or '’'               => '\''
  '\u{2010}' or '\u{2011}' => '-'
  '–'                      => '—'
  '\u{2044}'               => '/'
  else                     => char
}

// Returns a word's symbols, in order.
pub fn of(word: Word) -> List<Symbol> {
  claim are_symbols_of(result, word)

  var symbols = List<Symbol>(), fractions = FractionFinder.new(), end = word.source.start
  for char in word.print.chars {
    invariant _rest == word.print.bytes[end - word.source.start..]

    // The symbols so far stand for the print so far.
    invariant are_sound(symbols) and cover(symbols, word, end - word.source.start)

    spec before = symbols
    source = Source { ..word.source, start: end, end: end + char.utf8_size() }
    end = source.end
    if not worksheet.is_invisible(char) {
      is_in_fraction = fractions.pass(char, word.print, source.start - word.source.start)
      add_char(edit symbols, char, source, is_in_fraction)
    }

    proof char_is_covered(symbols, before, word, char, source)
  }

  symbols
}

// Adds what a visible character stands for. If that's several symbols, they all have its source.
fn add_char(edit symbols: List<Symbol>, char: Char, source: Source, is_in_fraction: Bool) {
  proved require are_sound(symbols) and not worksheet.is_invisible(char)
  claim are_sound(symbols) and adds_char(symbols, old symbols, char, source)

  if char == '_' and symbols.last()?.print == '_' {
    // A blank to fill in is one sign, however long it is in print.
    symbols[symbols.size - 1].source.end = source.end
  } else if levels.spelled_out(char) is some(fraction) {
    parts = fraction.char_list()
    proof fraction_has_parts(char, parts)
    add_fraction(edit symbols, parts, source)
  } else if char == '…' {
    for _ in 0..3 { add(edit symbols, '.', source, is_in_fraction) }
  } else {
    add(edit symbols, plain_form(char), source, is_in_fraction)
  }
}

fn add_fraction(edit symbols: List<Symbol>, parts: [Char], source: Source) {
  proved require are_sound(symbols) and every part in parts { may_be_part(part) }
  spec before = old symbols
  claim are_sound(symbols) and adds_parts(symbols, before, parts, source)

  for part in parts { add(edit symbols, part, source, is_in_fraction: true) }
}

fn add(edit symbols: List<Symbol>, char: Char, source: Source, is_in_fraction: Bool) {
  proved require are_sound(symbols) and not worksheet.is_invisible(char)
  claim are_sound(symbols)
  claim symbols == old symbols + [symbol_after((old symbols).last(), char, source, is_in_fraction)]

  symbols.push(symbol_after(symbols.last(), char, source, is_in_fraction))
}

// Makes the symbol for a character. The one before it settles whether it's at a word's opening, and
// whether it's in a number or after one.
fn symbol_after(previous: Symbol?, char: Char, source: Source, is_in_fraction: Bool) -> Symbol {
  proved require not worksheet.is_invisible(char)
  claim result.source == source
  claim if char is not '…' | '\u{2044}' | '¼'..='¾' | '⅐'..='⅞' { stands_for(result, "{char}") }
  claim if is_in_fraction and may_be_part(char) { is_part(result, char) }
  claim if char is '\'' | '"' | '-' | '.' | '—' | '/' {
    result.print == char and not result.is_capital
  }

  (plain, level) = levels.take_apart(char, is_in_fraction)
  lower = unicode.lower_char(char)
  is_capital = level == :base
    and lower != char
    and unicode.upper_char(lower) == char
    and kind_of(lower) == :letter
  facing = facing_of(char)
  print = if is_capital { lower } else if facing is not none { '"' } else { plain }

  (is_at_opening, is_after_number) = match previous {
    some(last) if not signs.is_dash(last.print) => (
      last.is_at_opening and signs.is_opening(last.print),
      last.is_after_number or last.kind == :digit,
    )
    else => (true, false)
  }

  Symbol {
    print,
    kind: kind_of(print),
    level,
    is_capital,
    facing,
    source,
    is_at_opening,
    is_after_number,
    continues_number: previous is some(last) and number_goes_on(last, print, level),
  }
}

// A number keeps to one level, unless it's a fraction. On the line, it has commas and periods too.
fn number_goes_on(last: Symbol, print: Char, level: Level) -> Bool {
  if last.kind != :digit and not last.continues_number { return false }
  if level == :fraction_line { return last.level == :numerator }
  print is '0'..='9' | ',' | '.'
    and (level == last.level or (last.level, level) is (:fraction_line, :denominator))
}

fn kind_of(print: Char) -> Kind { signs.of_print(print)?.kind else :unknown }

// Returns the print that a reader gets from these symbols.
pub fn plain_print(symbols: [Symbol]) -> Text {
  var print = "", fraction = ""
  for at, symbol in symbols {
    char = if symbol.is_capital {
      unicode.upper_char(symbol.print)
    } else {
      levels.put_at(symbol.level, symbol.print)
    }

    if symbol.level.is_in_fraction() { fraction.push_char(char) } else { print.push_char(char) }
    if symbol.level == :denominator and symbols.get(at + 1)?.level != :denominator {
      print.add(levels.read_back(fraction))
      fraction.clear()
    }
  }

  print
}

pub fn is_letter(symbols: [Symbol], at: Int) -> Bool { symbols.get(at)?.kind == :letter }

// Returns where the run of letters that begins at `start` ends.
pub fn end_of_letters(symbols: [Symbol], start: Size) -> Size {
  require start <= symbols.size
  claim start <= result <= symbols.size

  count = symbols[start..].find_where(symbol => symbol.kind != :letter) else return symbols.size
  start + count
}
