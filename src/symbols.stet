// Takes a word apart into symbols, each of which has one sign in uncontracted braille. An invisible
// character gets none.

part claims/symbols, proofs/symbols

import unicode
import ./levels { Level }
import ./signs { Kind }
import ./worksheet { Source, Word }

pub data Symbol {
  // A letter is in lower case, a lookalike has been replaced, and a digit is the plain one.
  print: Char,
  kind: Kind,
  level: Level,
  is_capital: Bool,
  // A curly double quote's print is the straight one, and this says which way it faced.
  facing: Facing?,
  source: Source,
  // Only opening punctuation is between this and the last space, hyphen or dash.
  is_at_opening: Bool,
  // A digit is between this and the last space, hyphen or dash.
  is_after_number: Bool,
  // This is part of the same number as the symbol before it.
  continues_number: Bool,
}

pub type Facing = opening | closing

table facing_of(char: Char) -> Facing? {
  '“'  => :opening
  '”'  => :closing
  else => none
}

// Word processors put in these characters, which braille writes as plainer ones.
table lookalike(char: Char) -> Str? {
  '‘' or '’'               => "'"
  '\u{2010}' or '\u{2011}' => "-"
  '–'                      => "—"
  '…'                      => "..."
  '\u{2044}'               => "/"
  else                     => none
}

pub fn of(word: Word) -> List<Symbol> {
  claim are_symbols_of(result, word)

  var symbols = List<Symbol>(), end = word.source.start, fraction_end = 0
  var is_after_raised = false
  for char in word.print.chars {
    invariant 0 <= end - word.source.start <= word.print.size
    invariant _rest == word.print.bytes[end - word.source.start..]
    invariant are_sound(symbols)
    invariant cover(symbols, word, end - word.source.start)

    source = Source { ..word.source, start: end, end: end + char.utf8_size() }
    end = source.end
    spec before = symbols
    from = source.start - word.source.start
    spec to = end - word.source.start
    prove word.print.bytes[from..to] == "{char}"

    prove utf8_chars("{char}") == [Int(char)]
    if worksheet.is_invisible(char) {
      proof invisible_is_covered(symbols, word, from, to)
      continue
    }

    // A fraction takes a whole run of raised digits, so it's only looked for where one begins.
    is_raised = levels.is_raised_digit(char)
    if is_raised
        and not is_after_raised
        and levels.size_of_fraction(word.print[from..]) is some(size) {
      fraction_end = from + size
    }

    is_after_raised = is_raised
    is_in_fraction = from < fraction_end
    if char == '_' and symbols.last()?.print == '_' {
      // A blank to fill in is one sign, however long it is in print.
      symbols[symbols.size - 1].source.end = source.end
      proof blank_grows(symbols, before, word, from)
      prove cover(symbols, word, to)
    } else if levels.spelled_out(char) is some(fraction) {
      parts = fraction.char_list()
      proof fraction_has_parts(char, parts)
      add_fraction(edit symbols, parts, source)
      prove parts_of_fraction("{char}") == parts
      proof fraction_is_covered(symbols, before, parts, word, source)
    } else if lookalike(char) is some(plain) {
      for count, each_char in plain.char_list() {
        invariant symbols.size == before.size + count and symbols[..before.size] == before
        invariant are_sound(symbols)
        invariant every at in before.size..symbols.size {
          symbols[at].source == source and stands_for(symbols[at], "{char}")
        }

        add(edit symbols, each_char, source, is_in_fraction)
      }

      prove symbols.size == before.size + if char == '…' { 3 } else { 1 }
      prove cover(symbols, word, to)
    } else {
      add(edit symbols, char, source, is_in_fraction)
      prove ("{char}" == "…") == (char == '…')
      prove parts_of_fraction("{char}") is none
      prove stands_for(symbols[before.size], "{char}") and symbols[..before.size] == before
      prove cover(symbols, word, to)
    }
  }

  symbols
}

// Every symbol of a fraction that's a single character has that character's source.
fn add_fraction(edit symbols: List<Symbol>, parts: [Char], source: Source) {
  proved require are_sound(symbols) and every part in parts { may_be_part(part) }
  spec before = old symbols
  claim are_sound(symbols) and adds_parts(symbols, before, parts, source)

  for part in parts { add(edit symbols, part, source, is_in_fraction: true) }
}

fn add(edit symbols: List<Symbol>, char: Char, source: Source, is_in_fraction: Bool) {
  proved require are_sound(symbols) and not worksheet.is_invisible(char)
  claim are_sound(symbols)
  claim symbols == old symbols + [next((old symbols).last(), char, source, is_in_fraction)]

  symbols.push(next(symbols.last(), char, source, is_in_fraction))
}

fn next(previous: Symbol?, char: Char, source: Source, is_in_fraction: Bool) -> Symbol {
  proved require not worksheet.is_invisible(char)
  claim result.source == source
  claim if char is not '…' | '\u{2044}' | '¼'..='¾' | '⅐'..='⅞' { stands_for(result, "{char}") }
  claim if is_in_fraction and may_be_part(char) { is_part(result, char) }
  claim if char is '\'' | '"' | '-' | '.' | '—' | '/' {
    result.print == char and not result.is_capital
  }

  (plain, level) = levels.take_apart(char, is_in_fraction)
  lower = unicode.lower_char(char)
  is_capital = level == :base
    and lower != char
    and unicode.upper_char(lower) == char
    and kind_of(lower) == :letter
  facing = facing_of(char)
  print = if is_capital { lower } else if facing is not none { '"' } else { plain }

  (is_at_opening, is_after_number) = match previous {
    some(last) if not signs.is_dash(last.print) => (
      last.is_at_opening and signs.is_opening(last.print),
      last.is_after_number or last.kind == :digit,
    )
    else => (true, false)
  }

  Symbol {
    print,
    kind: kind_of(print),
    level,
    is_capital,
    facing,
    source,
    is_at_opening,
    is_after_number,
    continues_number: previous is some(last) and goes_on(last, print, level),
  }
}

// A number keeps to one level, unless it's a fraction. On the line, it has commas and periods too.
fn goes_on(last: Symbol, print: Char, level: Level) -> Bool {
  if last.kind != :digit and not last.continues_number { return false }
  if level == :fraction_line { return last.level == :numerator }
  print is '0'..='9' | ',' | '.'
    and (level == last.level or (last.level, level) is (:fraction_line, :denominator))
}

fn kind_of(print: Char) -> Kind { signs.of_print(print)?.kind else :unknown }

// Returns the print that a reader gets from these symbols.
pub fn plain_print(symbols: [Symbol]) -> Text {
  var print = "", fraction = ""
  for at, symbol in symbols {
    char = if symbol.is_capital {
      unicode.upper_char(symbol.print)
    } else {
      levels.put_at(symbol.level, symbol.print)
    }

    if symbol.level.is_in_fraction() { fraction.push_char(char) } else { print.push_char(char) }
    if symbol.level == :denominator and symbols.get(at + 1)?.level != :denominator {
      print.add(levels.read_back(fraction))
      fraction.clear()
    }
  }

  print
}

pub fn is_letter(symbols: [Symbol], at: Int) -> Bool { symbols.get(at)?.kind == :letter }

// Returns where the run of letters that begins at `start` ends.
pub fn end_of_letters(symbols: [Symbol], start: Size) -> Size {
  require start <= symbols.size
  claim start <= result <= symbols.size

  count = symbols[start..].find_where(symbol => symbol.kind != :letter) else return symbols.size
  start + count
}
