// What it means for symbols to stand for a word's print.

part of symbols

// Whether there's only opening punctuation between `at` and the last hyphen or dash, or the start
// of the word. It lists the marks itself, so that a slip in the code's lists can't change it.
pub spec fn opens(word: [Symbol], at: Int) -> Bool {
  decreases at

  if not 0 < at <= word.size { return at == 0 }
  before = word[at - 1].print
  before is '-' | '—' or (before is '(' | '[' | '{' | '"' | '\'' and opens(word, at - 1))
}

// Whether two neighbors are in one number. It goes on through digits at one level, through commas
// and periods on the line, and from a fraction's numerator to its denominator.
spec fn are_one_number(first: Symbol, second: Symbol) -> Bool {
  (first.print is '0'..='9' or first.continues_number) and match (first.level, second.level) {
    (:base, :base) => second.print is '0'..='9' | ',' | '.'
    (:numerator, :fraction_line) => true
    (:fraction_line, :denominator) => second.print is '0'..='9'
    else => first.level == second.level and second.print is '0'..='9'
  }
}

spec fn suits_level(symbol: Symbol) -> Bool {
  match symbol.level {
    :base => not symbol.is_capital or signs.is_letter(symbol.print)
    :fraction_line => not symbol.is_capital and symbol.print == '/'
    else => not symbol.is_capital and symbol.print is '0'..='9' | '+' | '−'
  }
}

// Whether what each symbol says of its kind and its place is true of the print.
pub spec fn are_sound(word: [Symbol]) -> Bool {
  every at, symbol in word {
    (symbol.kind == :letter) == signs.is_letter(symbol.print)
      and (symbol.kind == :unknown) == (signs.of_print(symbol.print) is none)
      and (symbol.kind == :digit) == (symbol.print is '0'..='9')
      and suits_level(symbol)
      and symbol.continues_number == (at > 0 and are_one_number(word[at - 1], symbol))
      and symbol.is_at_opening == opens(word, at)
  }
}

// Whether these are a word's symbols, with nothing lost, repeated or moved.
pub spec fn are_symbols_of(symbols: [Symbol], word: Word) -> Bool {
  are_sound(symbols) and cover(symbols, word, word.print.size)
}

// Whether these stand for the first `size` bytes of a word, each once and in order, and each says
// where its own bytes are. None stands for an invisible character.
spec fn cover(symbols: [Symbol], word: Word, size: Int) -> Bool {
  decreases symbols.size

  if not 0 <= size <= word.print.size { return false }

  last = symbols.last() else return worksheet.is_all_invisible_in_claims(word.print.bytes[..size])
  (start, end) = (last.source.start - word.source.start, last.source.end - word.source.start)
  if not 0 <= start < end <= size { return false }

  print = word.print.bytes[start..end]
  parts = if last.level == :denominator { parts_of_fraction(print) } else { none }
  count = if parts is some(chars) { chars.size } else if print == "…" { 3 } else { 1 }
  last.source.block == word.source.block
    and last.source.part == word.source.part
    and worksheet.is_all_invisible_in_claims(word.print.bytes[end..size])
    and 0 < count <= symbols.size
    and (every at in symbols.size - count..symbols.size {
      symbols[at].source == last.source and match parts {
        some(chars) => is_part(symbols[at], chars[at - (symbols.size - count)])
        none => stands_for(symbols[at], print)
      }
    })
    and cover(symbols[..symbols.size - count], word, start)
}

// The raised digits, slash and lowered digits of a fraction that's a single character.
spec fn parts_of_fraction(print: [u8]) -> [Char]? {
  (char, size) = try print.decode_char(0)
  if size == print.size { (try levels.spelled_out(char)).char_list() } else { none }
}

spec fn may_be_part(char: Char) -> Bool {
  char is '⁰' | '¹' | '²' | '³' | '⁴'..='⁹' | '/' | '₀'..='₉'
}

spec fn is_part(symbol: Symbol, part: Char) -> Bool {
  level: Level = match part {
    '/' => :fraction_line
    '₀'..='₉' => :denominator
    else => :numerator
  }

  symbol.level == level and stands_for(symbol, "{part}")
}

spec fn stands_for(symbol: Symbol, print: [u8]) -> Bool {
  match symbol.level {
    :base => stands_on_line_for(symbol, print)
    :raised | :numerator =>
      not symbol.is_capital and raised(symbol.print) is some(char) and print == "{char}"
    :lowered | :denominator =>
      not symbol.is_capital and lowered(symbol.print) is some(char) and print == "{char}"
    :fraction_line => symbol.print == '/' and stands_on_line_for(symbol, print)
  }
}

// These two go by Unicode's numbers, and not by the code's lists.
spec fn raised(print: Char) -> Char? {
  match print {
    '1' => '¹'
    '2' => '²'
    '3' => '³'
    else => Char.of(0x2070 + try offset_of(print))
  }
}

spec fn lowered(print: Char) -> Char? { Char.of(0x2080 + try offset_of(print)) }

spec fn offset_of(print: Char) -> u32? {
  match print {
    '0'..='9' => u32(Int(print) - Int('0'))
    '+' => 10
    '−' => 11
    else => none
  }
}

spec fn stands_on_line_for(symbol: Symbol, print: [u8]) -> Bool {
  if symbol.is_capital {
    return signs.is_letter(symbol.print) and print == "{unicode.upper_char(symbol.print)}"
  }

  match symbol.print {
    '_' => is_blank(print)
    '\'' => print == "'" or print == "‘" or print == "’"
    '"' => match symbol.facing {
      some(:opening) => print == "“"
      some(:closing) => print == "”"
      none => print == "\""
    }
    '-' => print == "-" or print == "\u{2010}" or print == "\u{2011}"
    '—' => print == "—" or print == "–"
    '.' => print == "." or print == "…"
    '/' => print == "/" or print == "\u{2044}"
    '…' | '“' | '”' | '\u{2044}' | '¼'..='¾' | '⅐'..='⅞' => false
    '⁰' | '¹' | '²' | '³' | '⁴'..='⁻' | '₀'..='₋' => false
    _ if worksheet.is_invisible_in_claims(Int(symbol.print)) => false
    else => print == "{symbol.print}" and not is_capital_letter(symbol.print)
  }
}

// Whether this is a run of underscores, which may have invisible characters among them.
spec fn is_blank(print: [u8]) -> Bool {
  is_utf8(print)
    and print.first() == '_'
    and print.last() == '_'
    and utf8_chars(print).all(code => code == Int('_') or worksheet.is_invisible_in_claims(code))
}

spec fn is_capital_letter(char: Char) -> Bool {
  lower = unicode.lower_char(char)
  lower != char and signs.is_letter(lower) and unicode.upper_char(lower) == char
}
