// Reads braille back into print. It sees only the dots and the table, as a person would, and knows
// nothing of what the writer meant.

import unicode
import ./contractions { Position, Table }
import ./dots { Dots }
import ./levels { Level }
import ./signs

// Reads one word. A cell that means nothing where it is comes back as its Unicode braille pattern.
pub fn read_word(table: Table, cells: [Dots]) -> Text {
  word = Scan(table, cells)
  var reader = Reader {}
  if cells.starts_with([signs.grade_1_indicator, signs.grade_1_indicator]) and cells.size > 2 {
    reader = Reader { at: 2, is_grade_1_word: true }
  }

  while reader.at < cells.size { reader.step(word) }
  reader.print
}

// What a contraction means depends on what comes after it, so that's worked out first, from the end
// of the word. Both lists have an item for each cell, and one for the end.
type Scan {
  table: read Table,
  cells: [Dots],
  // After a letter, this would be read as more letters.
  continues_letters: List<Bool>,
  // There's only closing punctuation from here to the next hyphen or dash, or to the end.
  only_closes: List<Bool>,
}

fn Scan.new(table: Table, cells: [Dots]) -> Scan {
  nothing = List.filled(cells.size + 1, false)
  var scan = Scan { table, cells, continues_letters: nothing, only_closes: nothing }
  scan.only_closes[cells.size] = true
  for at in reverse 0..cells.size {
    if signs.at_start_of(cells[at..]) is some(mark) {
      scan.only_closes[at] = signs.is_dash(mark.print)
        or (signs.is_closing(mark.print) and scan.only_closes[at + mark.cells.size])
    }

    scan.continues_letters[at] = if scan.capital_indicator(at) is some((_, size)) {
      scan.continues_letters[at + size]
    } else {
      scan.has_letters(at, :letter)
    }
  }

  scan
}

type Case = lower | capital | capitals

// Returns the case that an indicator here sets, and its size.
fn Scan.capital_indicator(self, at: Size) -> (Case, Size)? {
  if @cells.get(at) != signs.capital_indicator { return none }

  next = try @cells.get(at + 1)
  if next == signs.hyphen { return none }  // The two are a dash.
  if next == signs.capitals_end { return (:lower, 2) }
  if next == signs.capital_indicator { (:capitals, 2) } else { (:capital, 1) }
}

// `opening` is the start of a word, or a hyphen or dash, and any opening punctuation after it.
type Before = opening | letter | other

fn Scan.has_letters(self, at: Size, before: Before) -> Bool {
  signs.at_start_of(@cells[at..])?.kind == :letter or @contraction(at, before) is not none
}

// Whether what's here can have this case. The chart has π, but not its capital.
fn Scan.takes_case(self, at: Size, case: Case, before: Before) -> Bool {
  @has_letters(at, before)
    or (case == :lower
      and signs.at_start_of(@cells[at..]) is some(sign)
      and signs.has_case(sign.print))
}

// Finds the longest contraction that's allowed here, unless another sign is longer.
fn Scan.contraction(self, at: Size, before: Before) -> Size? {
  shortest = signs.at_start_of(@cells[at..])?.cells.size else 1
  for count in reverse @table.cell_counts {
    if not shortest <= count <= @cells.size - at { continue }

    found = @table.find_by_cells(@cells[at..at + count], @position(before, at + count))
    if found is not none { return found }
  }

  none
}

fn Scan.position(self, before: Before, end: Size) -> Position {
  if before == :letter {
    return if @continues_letters[end] { :middle } else { :end }
  }

  if @continues_letters[end] { return :start }
  if before == :opening and @only_closes[@skip_ending(end)] { :alone } else { :attached }
}

// Passes over an ending such as 's, if there's one here.
fn Scan.skip_ending(self, at: Size) -> Size {
  if signs.at_start_of(@cells[at..])?.print != '\'' { return at }

  var end = at + 1, ending = List<Char>()
  if @capital_indicator(end) is some((_, size)) { end += size }
  while signs.at_start_of(@cells[end..]) is some(sign) and sign.kind == :letter {
    ending.push(sign.print)
    end += sign.cells.size
  }

  if signs.is_ending(ending) { end } else { at }
}

// Returns the digits that begin here, at this level, and where they end.
fn Scan.digits(self, start: Size, level: Level) -> (Text, Size) {
  var print = "", end = start
  while @cells.get(end) is some(cell) and signs.digit_of(cell) is some(digit) {
    print.push_char(levels.put_at(level, digit))
    end += 1
  }

  (print, end)
}

// Returns the fraction whose number indicator is here, and where it ends.
fn Scan.fraction(self, at: Size) -> (Text, Size)? {
  if @cells[at] != signs.number_indicator { return none }

  (top, line) = @digits(at + 1, :numerator)
  if top.is_empty() or @cells.get(line) != signs.fraction_line { return none }

  (bottom, end) = @digits(line + 1, :denominator)
  if bottom.is_empty() { none } else { (levels.read_back("{top}/{bottom}"), end) }
}

fn level_of(indicator: Dots) -> Level? {
  if indicator == signs.raised_indicator { return :raised }
  if indicator == signs.lowered_indicator { :lowered } else { none }
}

// Returns what a level indicator covers, if a number, a sign or a group begins here, and its end.
fn Scan.script(self, start: Size, level: Level) -> (Text, Size)? {
  var end = @skip_grouping(start, signs.group_start) else return @item(start, level)
  var print = ""
  while @item(end, level) is some((item, item_end)) {
    print.add(item)
    end = item_end
  }

  if print.is_empty() { none } else { (print, try @skip_grouping(end, signs.group_end)) }
}

// Passes over this grouping indicator, and any grade 1 indicator that it has.
fn Scan.skip_grouping(self, start: Size, indicator: Dots) -> Size? {
  at = start + Int(@cells.get(start) == signs.grade_1_indicator)
  if @cells.get(at) == indicator { at + 1 } else { none }
}

// Returns the number, plus or minus that's here, at this level, and where it ends.
fn Scan.item(self, at: Size, level: Level) -> (Text, Size)? {
  if @cells.get(at) == signs.number_indicator {
    (print, end) = @digits(at + 1, level)
    return if print.is_empty() { none } else { (print, end) }
  }

  sign = try signs.at_start_of(@cells[at..])
  if sign.print is not '+' | '−' { return none }
  ("{levels.put_at(level, sign.print)}", at + sign.cells.size)
}

type Reader {
  at: Size = 0,
  print: Text = "",
  before: Before = :opening,
  case: Case = :lower,
  is_in_number: Bool = false,
  level: Level = :base,  // This is the level of that number.
  // Each of these turns contractions off: for the word, until a hyphen, or for one sign.
  is_grade_1_word: Bool = false,
  is_after_number: Bool = false,
  is_grade_1_sign: Bool = false,
}

// Reads the next sign or indicator. The same cells can mean several things, and the first branch
// that fits wins, so each has to come before those that would also take its cells.
fn Reader.step(edit self, word: Scan) {
  rest = word.cells[@at..]
  cell = rest[0]
  @is_in_number = @is_in_number and signs.continues_number(cell)
  may_contract = not (@is_grade_1_word or @is_after_number or @is_grade_1_sign)

  if @is_in_number and signs.digit_of(cell) is some(digit) {
    // The chart would take a digit for one of the letters a to j.
    @add_other(levels.put_at(@level, digit), 1)
  } else if may_contract and word.contraction(@at, @before) is some(index) {
    // A contraction may have the cells of almost anything below: "but" has a letter's, "his" a
    // quote's, and "ence" begins with the grade 1 indicator's.
    entry = word.table.entries[index]
    @add_letters(entry.letters, entry.cells.size)
  } else if cell == signs.opening_quote and @before == :opening and may_contract {
    // The chart would take this for a question mark.
    @add_other('"', 1)
  } else if rest.starts_with(signs.long_opening_quote) {
    @add_other('"', signs.long_opening_quote.size)
  } else if signs.at_start_of(rest) is some(sign) {
    size = sign.cells.size
    if sign.kind == :letter {
      @add_letters([sign.print], size)
    } else {
      @add_other(sign.print, size)
    }
  } else if word.capital_indicator(@at) is some((case, size))
      and word.takes_case(@at + size, case, @before) {
    @case = case
    @at += size
  } else if @level_here(word) is some(level) and word.script(@at + 1, level) is some((print, end)) {
    @add_math(print, level, word.cells[@at..end])
  } else if word.fraction(@at) is some((print, end)) {
    // The next branch would take its numerator for a whole number.
    @add_math(print, :denominator, word.cells[@at..end])
  } else if cell == signs.number_indicator
      and rest.get(1) is some(next)
      and signs.continues_number(next)
      and next != signs.fraction_line {
    (@is_in_number, @is_after_number, @level) = (true, true, :base)
    @at += 1
  } else if cell == signs.grade_1_indicator and rest.size > 1 {
    @is_grade_1_sign = true
    @at += 1
  } else {
    // Nothing else fits, so this cell has no meaning here.
    @add_other(dots.to_unicode(cell), 1)
  }
}

// A level indicator is one only in grade 1. If that's for a single sign, what comes next may still
// be a contraction, which has no raised or lowered print.
fn Reader.level_here(self, word: Scan) -> Level? {
  level = try level_of(word.cells[@at])
  is_grade_1 = @is_grade_1_word
    or @is_after_number
    or (@is_grade_1_sign and word.contraction(@at + 1, :other) is none)
  if is_grade_1 { level } else { none }
}

fn Reader.add_letters(edit self, letters: [Char], cell_count: Size) {
  for letter in letters {
    @print.push_char(if @case == :lower { letter } else { unicode.upper_char(letter) })
    if @case == :capital { @case = :lower }
  }

  (@before, @is_grade_1_sign) = (:letter, false)
  @at += cell_count
}

// If these cells end in a number, it goes on at this level.
fn Reader.add_math(edit self, print: Str, level: Level, cells: [Dots]) {
  for char in print.chars { @add_other(char, 0) }
  @is_in_number = signs.digit_of(cells[cells.size - 1]) is not none
  @is_after_number = @is_after_number or cells.has(signs.number_indicator)
  @level = level
  @at += cells.size
}

fn Reader.add_other(edit self, print: Char, cell_count: Size) {
  @print.push_char(print)
  if signs.is_dash(print) {
    (@before, @is_after_number) = (:opening, false)
  } else if @before != :opening or not signs.is_opening(print) {
    @before = :other
  }

  (@case, @is_grade_1_sign) = (:lower, false)
  @at += cell_count
}
