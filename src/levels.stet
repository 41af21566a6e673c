// The print that's above or below the line, and the characters that stand for it.

import unicode
import ./worksheet { is_invisible }

// A fraction's three parts count as levels of their own.
pub type Level = base | raised | lowered | numerator | fraction_line | denominator

// Whether this is the level of a superscript or a subscript.
pub fn Level.is_script(self) -> Bool { self is :raised | :lowered }
pub fn Level.is_in_fraction(self) -> Bool { self is :numerator | :fraction_line | :denominator }

// These three are in the same order.
const plain = ['0', '1', '2', '3', '4', '5', '6', '7', '8', '9', '+', '−']
const raised = ['⁰', '¹', '²', '³', '⁴', '⁵', '⁶', '⁷', '⁸', '⁹', '⁺', '⁻']
const lowered = ['₀', '₁', '₂', '₃', '₄', '₅', '₆', '₇', '₈', '₉', '₊', '₋']

const fraction_slash = "\u{2044}"

fn is_raised_digit(char: Char) -> Bool { char is '⁰' | '¹' | '²' | '³' | '⁴'..='⁹' }
fn is_lowered_digit(char: Char) -> Bool { char is '₀'..='₉' }

// Returns the character that this is on the line, and its level.
pub fn take_apart(char: Char, is_in_fraction: Bool) -> (Char, Level) {
  if raised.find(char) is some(at) {
    return (plain[at], if is_in_fraction { :numerator } else { :raised })
  }

  if lowered.find(char) is some(at) {
    return (plain[at], if is_in_fraction { :denominator } else { :lowered })
  }

  (char, if is_in_fraction and char == '/' { :fraction_line } else { :base })
}

// Does the opposite.
pub fn put_at(level: Level, char: Char) -> Char {
  match level {
    :base | :fraction_line => char
    :raised | :numerator => raised[position_of(char)]
    :lowered | :denominator => lowered[position_of(char)]
  }
}

fn position_of(char: Char) -> Size {
  plain.find(char) else panic("only digits, pluses and minuses are off the line")
}

// Goes through a word, and finds the fractions that are typed as several characters, such as ⁵/₁₆.
pub type FractionFinder { fraction_end: Int = 0, is_after_raised_digit: Bool = false }

pub fn FractionFinder.new() -> FractionFinder { FractionFinder {} }

// Takes the word's next visible character, which is at byte `at`, and returns whether it's in one.
pub fn FractionFinder.pass(edit self, char: Char, word: Str, at: Int) -> Bool {
  // A fraction takes all the raised digits in a row, so it's only looked for at the first.
  is_raised = is_raised_digit(char)
  if is_raised and not @is_after_raised_digit and size_of_fraction(word[at..]) is some(size) {
    @fraction_end = at + size
  }

  @is_after_raised_digit = is_raised
  at < @fraction_end
}

// Returns how many bytes there are in the fraction that this begins with, if it begins with raised
// digits, a slash and lowered digits. Invisible characters may be among them.
fn size_of_fraction(print: Str) -> Size? {
  (top, rest) =
    unicode.split_prefix_where(print, char => is_raised_digit(char) or is_invisible(char))
  after_slash = try (rest.strip_prefix("/") else rest.strip_prefix(fraction_slash))
  (bottom, after) =
    unicode.split_prefix_where(after_slash, char => is_lowered_digit(char) or is_invisible(char))
  if top.chars.all(is_invisible) or bottom.chars.all(is_invisible) {
    none
  } else {
    print.size - after.size
  }
}

// The fractions that are single characters.
pub table spelled_out(char: Char) -> Str? {
  '¼'  => "¹/₄"
  '½'  => "¹/₂"
  '¾'  => "³/₄"
  '⅐'  => "¹/₇"
  '⅑'  => "¹/₉"
  '⅒'  => "¹/₁₀"
  '⅓'  => "¹/₃"
  '⅔'  => "²/₃"
  '⅕'  => "¹/₅"
  '⅖'  => "²/₅"
  '⅗'  => "³/₅"
  '⅘'  => "⁴/₅"
  '⅙'  => "¹/₆"
  '⅚'  => "⁵/₆"
  '⅛'  => "¹/₈"
  '⅜'  => "³/₈"
  '⅝'  => "⁵/₈"
  '⅞'  => "⁷/₈"
  else => none
}

const single_fractions: List<Char> = "¼½¾⅐⅑⅒⅓⅔⅕⅖⅗⅘⅙⅚⅛⅜⅝⅞".char_list()

// Returns how a fraction that's spelled out reads back: as a single character if there is one.
pub fn read_back(fraction: Str) -> Text {
  single = single_fractions.first_where(char => spelled_out(char) == fraction)
    else return fraction.replace("/", fraction_slash)
  "{single}"
}
