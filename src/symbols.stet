// Takes a word apart into symbols, each of which has one sign in uncontracted braille. An invisible
// character gets none.

import unicode
import ./levels { Level }
import ./signs { Kind }
import ./worksheet { Source, Word }

pub data Symbol {
  // A letter is in lower case, a lookalike has been replaced, and a digit is the plain one.
  print: Char,
  kind: Kind,
  level: Level,
  is_capital: Bool,
  // A curly double quote's print is the straight one, and this says which way it faced.
  facing: Facing?,
  source: Source,
  // Only opening punctuation is between this and the last space, hyphen or dash.
  is_at_opening: Bool,
  // A digit is between this and the last space, hyphen or dash.
  is_after_number: Bool,
  // This is part of the same number as the symbol before it.
  continues_number: Bool,
}

pub type Facing = opening | closing

table facing_of(char: Char) -> Facing? {
  '“'  => :opening
  '”'  => :closing
  else => none
}

// Word processors put in these characters, which braille writes as plainer ones.
table lookalike(char: Char) -> Str? {
  '‘' or '’'               => "'"
  '\u{2010}' or '\u{2011}' => "-"
  '–'                      => "—"
  '…'                      => "..."
  '\u{2044}'               => "/"
  else                     => none
}

// Whether there's only opening punctuation between `at` and the last hyphen or dash, or the start
// of the word. It lists the marks itself, so that a slip in the code's lists can't change it.
pub spec fn opens(word: [Symbol], at: Int) -> Bool {
  decreases at

  if not 0 < at <= word.size { return at == 0 }
  before = word[at - 1].print
  before is '-' | '—' or (before is '(' | '[' | '{' | '"' | '\'' and opens(word, at - 1))
}

// Whether two neighbors are in one number. It goes on through digits at one level, through commas
// and periods on the line, and from a fraction's numerator to its denominator.
spec fn are_one_number(first: Symbol, second: Symbol) -> Bool {
  (first.print is '0'..='9' or first.continues_number) and match (first.level, second.level) {
    (:base, :base) => second.print is '0'..='9' | ',' | '.'
    (:numerator, :fraction_line) => true
    (:fraction_line, :denominator) => second.print is '0'..='9'
    else => first.level == second.level and second.print is '0'..='9'
  }
}

spec fn suits_level(symbol: Symbol) -> Bool {
  match symbol.level {
    :base => not symbol.is_capital or signs.is_letter(symbol.print)
    :fraction_line => not symbol.is_capital and symbol.print == '/'
    else => not symbol.is_capital and symbol.print is '0'..='9' | '+' | '−'
  }
}

// Whether what each symbol says of its kind and its place is true of the print.
pub spec fn are_sound(word: [Symbol]) -> Bool {
  every at, symbol in word {
    (symbol.kind == :letter) == signs.is_letter(symbol.print)
      and (symbol.kind == :unknown) == (signs.of_print(symbol.print) is none)
      and (symbol.kind == :digit) == (symbol.print is '0'..='9')
      and suits_level(symbol)
      and symbol.continues_number == (at > 0 and are_one_number(word[at - 1], symbol))
      and symbol.is_at_opening == opens(word, at)
  }
}

// Whether these are a word's symbols, with nothing lost, repeated or moved.
pub spec fn are_symbols_of(symbols: [Symbol], word: Word) -> Bool {
  are_sound(symbols) and cover(symbols, word, word.print.size)
}

// Whether these stand for the first `size` bytes of a word, each once and in order, and each says
// where its own bytes are. None stands for an invisible character.
spec fn cover(symbols: [Symbol], word: Word, size: Int) -> Bool {
  decreases symbols.size

  if not 0 <= size <= word.print.size { return false }

  last = symbols.last() else return worksheet.is_unseen(word.print.bytes[..size])
  (start, end) = (last.source.start - word.source.start, last.source.end - word.source.start)
  if not 0 <= start < end <= size { return false }

  print = word.print.bytes[start..end]
  parts = if last.level == :denominator { parts_of_fraction(print) } else { none }
  count = if parts is some(chars) { chars.size } else if print == "…" { 3 } else { 1 }
  last.source.block == word.source.block
    and last.source.part == word.source.part
    and worksheet.is_unseen(word.print.bytes[end..size])
    and 0 < count <= symbols.size
    and (every at in symbols.size - count..symbols.size {
      symbols[at].source == last.source and match parts {
        some(chars) => is_part(symbols[at], chars[at - (symbols.size - count)])
        none => stands_for(symbols[at], print)
      }
    })
    and cover(symbols[..symbols.size - count], word, start)
}

// The raised digits, slash and lowered digits of a fraction that's a single character.
spec fn parts_of_fraction(print: [u8]) -> [Char]? {
  (char, size) = try print.decode_char(0)
  if size == print.size { (try levels.spelled_out(char)).char_list() } else { none }
}

spec fn may_be_part(char: Char) -> Bool {
  char is '⁰' | '¹' | '²' | '³' | '⁴'..='⁹' | '/' | '₀'..='₉'
}

spec fn is_part(symbol: Symbol, part: Char) -> Bool {
  level: Level = match part {
    '/' => :fraction_line
    '₀'..='₉' => :denominator
    else => :numerator
  }

  symbol.level == level and stands_for(symbol, "{part}")
}

spec fn stands_for(symbol: Symbol, print: [u8]) -> Bool {
  match symbol.level {
    :base => stands_on_line_for(symbol, print)
    :raised | :numerator =>
      not symbol.is_capital and raised(symbol.print) is some(char) and print == "{char}"
    :lowered | :denominator =>
      not symbol.is_capital and lowered(symbol.print) is some(char) and print == "{char}"
    :fraction_line => symbol.print == '/' and stands_on_line_for(symbol, print)
  }
}

// These two go by Unicode's numbers, and not by the code's lists.
spec fn raised(print: Char) -> Char? {
  match print {
    '1' => '¹'
    '2' => '²'
    '3' => '³'
    else => Char.of(0x2070 + try offset_of(print))
  }
}

spec fn lowered(print: Char) -> Char? { Char.of(0x2080 + try offset_of(print)) }

spec fn offset_of(print: Char) -> u32? {
  match print {
    '0'..='9' => u32(Int(print) - Int('0'))
    '+' => 10
    '−' => 11
    else => none
  }
}

spec fn stands_on_line_for(symbol: Symbol, print: [u8]) -> Bool {
  if symbol.is_capital {
    return signs.is_letter(symbol.print) and print == "{unicode.upper_char(symbol.print)}"
  }

  match symbol.print {
    '_' => is_blank(print)
    '\'' => print == "'" or print == "‘" or print == "’"
    '"' => match symbol.facing {
      some(:opening) => print == "“"
      some(:closing) => print == "”"
      none => print == "\""
    }
    '-' => print == "-" or print == "\u{2010}" or print == "\u{2011}"
    '—' => print == "—" or print == "–"
    '.' => print == "." or print == "…"
    '/' => print == "/" or print == "\u{2044}"
    '…' | '“' | '”' | '\u{2044}' | '¼'..='¾' | '⅐'..='⅞' => false
    '⁰' | '¹' | '²' | '³' | '⁴'..='⁻' | '₀'..='₋' => false
    _ if worksheet.is_unseen_code(Int(symbol.print)) => false
    else => print == "{symbol.print}" and not is_capital_letter(symbol.print)
  }
}

// Whether this is a run of underscores, which may have invisible characters among them.
spec fn is_blank(print: [u8]) -> Bool {
  is_utf8(print)
    and print.first() == '_'
    and print.last() == '_'
    and utf8_chars(print).all(code => code == Int('_') or worksheet.is_unseen_code(code))
}

spec fn is_capital_letter(char: Char) -> Bool {
  lower = unicode.lower_char(char)
  lower != char and signs.is_letter(lower) and unicode.upper_char(lower) == char
}

pub fn of(word: Word) -> List<Symbol> {
  claim are_symbols_of(result, word)

  var symbols = List<Symbol>(), end = word.source.start, fraction_end = 0
  var is_after_raised = false
  for char in word.print.chars {
    invariant 0 <= end - word.source.start <= word.print.size
    invariant _rest == word.print.bytes[end - word.source.start..]
    invariant are_sound(symbols)
    invariant cover(symbols, word, end - word.source.start)

    source = Source { ..word.source, start: end, end: end + char.utf8_size() }
    end = source.end
    spec before = symbols
    from = source.start - word.source.start
    spec to = end - word.source.start
    prove word.print.bytes[from..to] == "{char}"

    prove utf8_chars("{char}") == [Int(char)]
    if worksheet.is_invisible(char) {
      proof invisible_is_covered(symbols, word, from, to)
      continue
    }

    // A fraction takes a whole run of raised digits, so it's only looked for where one begins.
    is_raised = levels.is_raised_digit(char)
    if is_raised
        and not is_after_raised
        and levels.size_of_fraction(word.print[from..]) is some(size) {
      fraction_end = from + size
    }

    is_after_raised = is_raised
    is_in_fraction = from < fraction_end
    if char == '_' and symbols.last()?.print == '_' {
      // A blank to fill in is one sign, however long it is in print.
      symbols[symbols.size - 1].source.end = source.end
      proof blank_grows(symbols, before, word, from)
      prove cover(symbols, word, to)
    } else if levels.spelled_out(char) is some(fraction) {
      parts = fraction.char_list()
      proof fraction_has_parts(char, parts)
      add_fraction(edit symbols, parts, source)
      prove parts_of_fraction("{char}") == parts
      proof fraction_is_covered(symbols, before, parts, word, source)
    } else if lookalike(char) is some(plain) {
      for count, each_char in plain.char_list() {
        invariant symbols.size == before.size + count and symbols[..before.size] == before
        invariant are_sound(symbols)
        invariant every at in before.size..symbols.size {
          symbols[at].source == source and stands_for(symbols[at], "{char}")
        }

        add(edit symbols, each_char, source, is_in_fraction)
      }

      prove symbols.size == before.size + if char == '…' { 3 } else { 1 }
      prove cover(symbols, word, to)
    } else {
      add(edit symbols, char, source, is_in_fraction)
      prove ("{char}" == "…") == (char == '…')
      prove parts_of_fraction("{char}") is none
      prove stands_for(symbols[before.size], "{char}") and symbols[..before.size] == before
      prove cover(symbols, word, to)
    }
  }

  symbols
}

// Every symbol of a fraction that's a single character has that character's source.
fn add_fraction(edit symbols: List<Symbol>, parts: [Char], source: Source) {
  proved require are_sound(symbols) and every part in parts { may_be_part(part) }
  spec before = old symbols
  claim are_sound(symbols) and adds_parts(symbols, before, parts, source)

  for part in parts { add(edit symbols, part, source, is_in_fraction: true) }
}

spec fn adds_parts(now: [Symbol], before: [Symbol], parts: [Char], source: Source) -> Bool {
  now.size == before.size + parts.size
    and now[..before.size] == before
    and every at in before.size..now.size {
      now[at].source == source and is_part(now[at], parts[at - before.size])
    }
}

proof fn invisible_is_covered(symbols: [Symbol], word: Word, from: Int, to: Int) {
  require 0 <= from <= to <= word.print.size
  require cover(symbols, word, from), worksheet.is_unseen(word.print.bytes[from..to])
  claim cover(symbols, word, to)

  print = word.print.bytes
  end = (symbols.last()?.source.end else word.source.start) - word.source.start
  utf8_join(print[end..from], print[from..to])
}

// A blank takes in the underscore at `from`, and any invisible characters before that.
proof fn blank_grows(now: [Symbol], before: [Symbol], word: Word, from: Int) {
  spec (print, count) = (word.print.bytes, before.size - 1)

  require 0 <= from < print.size and print[from..from + 1] == "_"
  require count >= 0 and before[count].print == '_' and suits_level(before[count])
  require cover(before, word, from), now.size == before.size, now[..count] == before[..count]
  require now[count] == Symbol { ..before[count], source: now[count].source }
  require now[count].source == Source { ..before[count].source, end: now[count].source.end }
  require now[count].source.end == word.source.start + from + 1

  claim cover(now, word, from + 1)

  start = before[count].source.start - word.source.start
  end = before[count].source.end - word.source.start
  prove print[start..from] == print[start..end] + print[end..from]
  prove print[start..from + 1] == print[start..from] + "_".bytes
  prove is_blank(print[start..from + 1])
}

proof fn fraction_has_parts(char: Char, parts: [Char]) {
  require levels.spelled_out(char) is some(fraction) and parts == fraction.char_list()
  claim parts.last() is some('₀'..='₉') and every part in parts { may_be_part(part) }
}

proof fn fraction_is_covered(
  now: [Symbol],
  before: [Symbol],
  parts: [Char],
  word: Word,
  source: Source,
) {
  spec (from, to) = (source.start - word.source.start, source.end - word.source.start)

  require source.block == word.source.block and source.part == word.source.part
  require 0 <= from < to <= word.print.size and cover(before, word, from)
  require parts_of_fraction(word.print.bytes[from..to]) == parts and parts.last() is some('₀'..='₉')
  require adds_parts(now, before, parts, source)

  claim cover(now, word, to)
}

fn add(edit symbols: List<Symbol>, char: Char, source: Source, is_in_fraction: Bool) {
  proved require are_sound(symbols) and not worksheet.is_invisible(char)
  claim are_sound(symbols)
  claim symbols == old symbols + [next((old symbols).last(), char, source, is_in_fraction)]

  symbols.push(next(symbols.last(), char, source, is_in_fraction))
}

fn next(previous: Symbol?, char: Char, source: Source, is_in_fraction: Bool) -> Symbol {
  proved require not worksheet.is_invisible(char)
  claim result.source == source
  claim if char is not '…' | '\u{2044}' | '¼'..='¾' | '⅐'..='⅞' { stands_for(result, "{char}") }
  claim if is_in_fraction and may_be_part(char) { is_part(result, char) }
  claim if char is '\'' | '"' | '-' | '.' | '—' | '/' {
    result.print == char and not result.is_capital
  }

  (plain, level) = levels.take_apart(char, is_in_fraction)
  lower = unicode.lower_char(char)
  is_capital = level == :base
    and lower != char
    and unicode.upper_char(lower) == char
    and kind_of(lower) == :letter
  facing = facing_of(char)
  print = if is_capital { lower } else if facing is not none { '"' } else { plain }

  (is_at_opening, is_after_number) = match previous {
    some(last) if not signs.is_dash(last.print) => (
      last.is_at_opening and signs.is_opening(last.print),
      last.is_after_number or last.kind == :digit,
    )
    else => (true, false)
  }

  Symbol {
    print,
    kind: kind_of(print),
    level,
    is_capital,
    facing,
    source,
    is_at_opening,
    is_after_number,
    continues_number: previous is some(last) and goes_on(last, print, level),
  }
}

// A number keeps to one level, unless it's a fraction. On the line, it has commas and periods too.
fn goes_on(last: Symbol, print: Char, level: Level) -> Bool {
  if last.kind != :digit and not last.continues_number { return false }
  if level == :fraction_line { return last.level == :numerator }
  print is '0'..='9' | ',' | '.'
    and (level == last.level or (last.level, level) is (:fraction_line, :denominator))
}

fn kind_of(print: Char) -> Kind { signs.of_print(print)?.kind else :unknown }

// Returns the print that a reader gets from these symbols.
pub fn plain_print(symbols: [Symbol]) -> Text {
  var print = "", fraction = ""
  for at, symbol in symbols {
    char = if symbol.is_capital {
      unicode.upper_char(symbol.print)
    } else {
      levels.put_at(symbol.level, symbol.print)
    }

    if symbol.level.is_in_fraction() { fraction.push_char(char) } else { print.push_char(char) }
    if symbol.level == :denominator and symbols.get(at + 1)?.level != :denominator {
      print.add(levels.read_back(fraction))
      fraction.clear()
    }
  }

  print
}

// The indicator that goes before a symbol to show its case.
pub type CaseMark = capital | capitals | capitals_end

pub fn case_mark(symbols: [Symbol], at: Size) -> CaseMark? {
  if is_capital(symbols, at) {
    if is_capital(symbols, at - 1) { return none }
    return if is_capital(symbols, at + 1) { :capitals } else { :capital }
  }

  // Anything but a letter ends a run of capitals by itself.
  is_after_run = is_capital(symbols, at - 1) and is_capital(symbols, at - 2)
  if is_after_run and symbols.get(at) is some(symbol) and signs.has_case(symbol.print) {
    :capitals_end
  } else {
    none
  }
}

fn is_capital(symbols: [Symbol], at: Int) -> Bool { symbols.get(at)?.is_capital == true }
pub fn is_letter(symbols: [Symbol], at: Int) -> Bool { symbols.get(at)?.kind == :letter }

// Returns where the run of letters that begins at `start` ends.
pub fn end_of_letters(symbols: [Symbol], start: Size) -> Size {
  require start <= symbols.size
  claim start <= result <= symbols.size

  count = symbols[start..].find_where(symbol => symbol.kind != :letter) else return symbols.size
  start + count
}

// Returns the run of raised or lowered print that begins here, if one does.
pub fn run_at(symbols: [Symbol], start: Size) -> [Symbol]? {
  level = symbols[start].level
  if not level.is_in_run() or symbols.get(start - 1)?.level == level { return none }

  rest = symbols[start..]
  rest[..(rest.find_where(symbol => symbol.level != level) else rest.size)]
}
