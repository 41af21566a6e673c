// Writes one word in braille.

import ./capitals
import ./cells { Cell, Role, Writer }
import ./choosing
import ./contractions { Table }
import ./dots { Dots }
import ./numbers { student_after }
import ./quotes { Quotations }
import ./reading
import ./scripts
import ./signs { Kind }
import ./spelling
import ./symbols { Facing, Symbol }
import ./worksheet { Source }

// `grade_1` is spelled out too, after an indicator which says that nothing in it is a contraction.
type Style = contracted | spelled | grade_1

// Uses the shortest style that reads back correctly. The placeholder for a character that has no
// sign can only be told from a contraction in grade 1. The word indicator also takes the place of
// several that levels and groups would need.
pub fn write(table: Table, word: [Symbol]) -> List<Cell> {
  proved require symbols.are_sound(word)
  claim cells.has_clear_numbers(result)
  claim cells.has_clear_contractions(result)
  claim spelling.spell(result, table, word, word.size)
  claim numbers.agree(result, word)
  claim word.is_empty() or cells.are_one_word(result)

  if word.all(symbol => symbol.kind != :unknown) and grade_1_indicators_for_scripts(word) <= 1 {
    print = symbols.plain_print(word)
    for style in [Style.contracted, :spelled] {
      written = write_in(style, table, word)
      if reading.read_word(table, written.map(cell => cell.dots)) == print { return written }
    }
  }

  write_in(:grade_1, table, word)
}

// Counts the indicators that begin a script or a group, and that no number has put in grade 1. The
// end of a group needs one only if both of those did.
fn grade_1_indicators_for_scripts(word: [Symbol]) -> Int {
  var count = 0
  for at, symbol in word {
    if not symbol.is_after_number and scripts.beginning_at(word, at) is some(script) {
      count += if scripts.needs_group(script) { 2 } else { 1 }
    }
  }

  count
}

fn write_in(style: Style, table: Table, word: [Symbol]) -> List<Cell> {
  proved require symbols.are_sound(word)
  claim cells.has_clear_numbers(result)
  claim cells.has_clear_contractions(result)
  claim spelling.spell(result, table, word, word.size)
  claim numbers.agree(result, word)
  claim word.is_empty() or cells.are_one_word(result)

  choices = if style == :contracted {
    choosing.choose(table, word)
  } else {
    List<Size?>.filled(word.size, none)
  }

  var writer = Writer.new(), quotations = Quotations.new(), at = 0
  while at < word.size {
    // The cells so far spell the symbols so far. This loop's steps save a long search.
    invariant 0 <= at <= word.size and spelling.spell(writer.cells, table, word, at)
    invariant (at == 0 and writer.cells.is_empty()) or cells.are_one_word(writer.cells)
    invariant spelling.will_keep_lower_sign_rule(writer.cells, choices, table, word, at)
    invariant numbers.keeps_up(writer.cells, word, at)

    spec (before, start) = (writer.cells, at)
    source = word[at].source
    put_marks(edit writer, style, table, word, choices, at)
    if scripts.beginning_at(word, at) is some(script) {
      put_level(edit writer, style, script)
      proof numbers.script_is_grouped(word, at, at + script.size)
    }

    spec marked = writer.cells
    prove spelling.adds_marks(marked, before, source)
    prove numbers.is_ready(marked, word, at)
    if choices[at] is some(index) {
      put_contraction(edit writer, table, index, word, at)
      at += table.entries[index].letters.size
    } else if word[at].print == '"' {
      put_quote(edit writer, style, word, at, quotations.pass(word, at))
      at += 1
    } else {
      put_symbol(edit writer, style, word, at)
      at += 1
    }

    proof spelling.marks_may_come_first(writer.cells, marked, before, table, word, start, at)
    proof spelling.sign_keeps_lower_sign_rule(writer.cells, before, choices, table, word, start, at)
    prove writer.cells[..before.size] == before
    prove spelling.spell(writer.cells, table, word, at) and cells.are_one_word(writer.cells)
    prove numbers.has_found(writer.cells, word, at) and numbers.moves_on(writer.cells, marked)
    if scripts.ends_group(word, at) {
      spec open = writer.cells
      put_group_end(edit writer, word[at - 1].source)
      proof spelling.group_may_end(writer.cells, open, choices, table, word, at)
    }
  }

  writer.cells
}

// Puts the grade 1 and capital indicators that go before this symbol.
fn put_marks(
  edit writer: Writer,
  style: Style,
  table: Table,
  word: [Symbol],
  choices: [Size?],
  at: Size,
) {
  proved require symbols.are_sound(word)
  claim spelling.adds_marks(writer.cells, old writer.cells, word[at].source)
  claim student_after(writer.cells) == student_after(old writer.cells)
  claim if at > 0 and word[at].print is '0'..='9' | ',' | '.' | '/' {
    writer.cells == old writer.cells
  }

  source = word[at].source
  if style == :grade_1 and at == 0 {
    for _ in 0..2 {
      invariant spelling.adds_marks(writer.cells, old writer.cells, source)
      invariant student_after(writer.cells) == student_after(old writer.cells)

      writer.put(signs.grade_1_indicator, :grade_1_indicator, source)
    }
  } else if style != :grade_1 and looks_contracted(table, word, choices, at) {
    writer.put(signs.grade_1_indicator, :grade_1_indicator, source)
  }

  if capitals.mark_at(word, at) is some(mark) { put_case_mark(edit writer, mark, source) }
}

// Whether letters that stand alone begin here, and have the cells of another word, as b has those
// of "but".
fn looks_contracted(table: Table, word: [Symbol], choices: [Size?], start: Size) -> Bool {
  if word[start].kind != :letter or not word[start].is_at_opening { return false }

  end = symbols.end_of_letters(word, start)
  is_spelled = choices[start..end].all(choice => choice is none)
  if not (is_spelled and choosing.stands_alone(word, start, end)) { return false }

  letters = word[start..end].map(symbol => symbol.print)
  index = table.find_by_cells(letters.flat_map(letter => signs.cells_of(letter)), :alone)
    else return false
  table.entries[index].letters != letters
}

// Every contraction in a worksheet is written here.
fn put_contraction(edit writer: Writer, table: Table, index: Size, word: [Symbol], at: Size) {
  proved require index < table.entries.size and choosing.is_allowed(table.entries[index], word, at)
  proved require symbols.are_sound(word) and numbers.is_ready(writer.cells, word, at)
  spec end = at + table.entries[index].letters.size
  claim spelling.adds_symbols(writer.cells, old writer.cells, table, word, at, end)
  claim writer.cells.last()?.role == :contraction(index)
  claim numbers.has_found(writer.cells, word, end)
    and numbers.moves_on(writer.cells, old writer.cells)

  entry = table.entries[index]
  source = Source { ..word[at].source, end: word[at + entry.letters.size - 1].source.end }
  proof numbers.letters_have_no_numbers(word, at, end)
  put_sign(edit writer, entry.cells, :contraction(index), source)
}

fn put_sign(edit writer: Writer, sign: [Dots], role: Role, source: Source) {
  proved require role is not :capital_indicator | :number_indicator | :grade_1_indicator
    | :level_indicator | :grouping_indicator
  proved require role != :digit or (sign.size == 1 and cells.ends_in_number(writer.cells))
  claim spelling.adds_sign(writer.cells, old writer.cells, sign, role, source)
  claim numbers.takes_sign(writer.cells, old writer.cells, sign, role)

  for at, cell in sign {
    invariant spelling.adds_sign(writer.cells, old writer.cells, sign[..at], role, source)
    invariant numbers.takes_sign(writer.cells, old writer.cells, sign[..at], role)

    writer.put(cell, role, source)
  }
}

fn put_case_mark(edit writer: Writer, mark: capitals.Mark, source: Source) {
  claim spelling.adds_marks(writer.cells, old writer.cells, source)
  claim student_after(writer.cells) == student_after(old writer.cells)

  writer.put(signs.capital_indicator, :capital_indicator, source)
  match mark {
    :capital => {}
    :capitals => writer.put(signs.capital_indicator, :capital_indicator, source)
    :capitals_end => writer.put(signs.capitals_end, :capital_indicator, source)
  }
}

// A word that isn't in grade 1 has a group only after a digit.
fn put_level(edit writer: Writer, style: Style, script: [Symbol]) {
  proved require script.size > 0
    and script[0].level.is_script()
    and not student_after(writer.cells).is_in_group
  claim spelling.adds_marks(writer.cells, old writer.cells, script[0].source)
  claim student_after(writer.cells) == numbers.Student {
    ..student_after(old writer.cells),
    level: script[0].level,
    is_in_group: scripts.needs_group(script),
  }

  source = script[0].source
  if style != :grade_1 and not script[0].is_after_number {
    writer.put(signs.grade_1_indicator, :grade_1_indicator, source)
  }

  indicator = if script[0].level == :raised {
    signs.raised_indicator
  } else {
    signs.lowered_indicator
  }

  writer.put(indicator, :level_indicator, source)
  if scripts.needs_group(script) { writer.put(signs.group_start, :grouping_indicator, source) }
}

fn put_group_end(edit writer: Writer, source: Source) {
  claim writer.cells
    == old writer.cells + [Cell { dots: signs.group_end, role: :grouping_indicator, source }]

  writer.put(signs.group_end, :grouping_indicator, source)
}

fn put_quote(edit writer: Writer, style: Style, word: [Symbol], at: Size, facing: Facing) {
  proved require symbols.are_sound(word) and numbers.is_ready(writer.cells, word, at)
  proved require word[at].print == '"' and (word[at].facing else facing) == facing
  claim numbers.has_found(writer.cells, word, at + 1)
    and numbers.moves_on(writer.cells, old writer.cells)
  claim writer.cells.last() is some(last) and last.role is not :contraction(_)
  claim every table: Table {
    spelling.adds_symbols(writer.cells, old writer.cells, table, word, at, at + 1)
  }

  source = word[at].source
  if facing == :closing {
    put_sign(edit writer, signs.cells_of('"'), :punctuation, source)
  } else if is_place_for_quote(style, word[at]) {
    put_sign(edit writer, [signs.opening_quote], :punctuation, source)
  } else {
    put_sign(edit writer, signs.long_opening_quote, :punctuation, source)
  }
}

// Whether dots 236 would be read as an opening quote here. Anywhere else they're a question mark.
fn is_place_for_quote(style: Style, symbol: Symbol) -> Bool {
  symbol.is_at_opening and style != :grade_1
}

// Puts the sign of any symbol but a double quote.
fn put_symbol(edit writer: Writer, style: Style, word: [Symbol], at: Size) {
  proved require word.get(at)?.print != '"'
  proved require symbols.are_sound(word) and numbers.is_ready(writer.cells, word, at)
  claim numbers.has_found(writer.cells, word, at + 1)
    and numbers.moves_on(writer.cells, old writer.cells)
  claim writer.cells.last() is some(last) and last.role is not :contraction(_)
  claim every table: Table {
    spelling.adds_symbols(writer.cells, old writer.cells, table, word, at, at + 1)
  }

  symbol = word[at]
  source = symbol.source
  if symbol.print == '?' and is_place_for_quote(style, symbol) {
    writer.put(signs.grade_1_indicator, :grade_1_indicator, source)
  }

  if begins_number(word, at) {
    writer.put(signs.number_indicator, :number_indicator, source)
  }

  spec marked = writer.cells
  prove spelling.adds_marks(marked, old writer.cells, source)
  if symbol.level == :fraction_line {
    // Its print is a slash, but it doesn't have the slash's sign.
    put_sign(edit writer, [signs.fraction_line], :fraction_line, source)
  } else if signs.of_print(symbol.print) is some(sign) {
    put_sign(edit writer, sign.cells, role_of(sign.kind), source)
  } else {
    put_sign(edit writer, [signs.placeholder], :placeholder, source)
  }
}

// Whether a number indicator goes here. A number has its own even straight after another, as in
// "2½".
fn begins_number(word: [Symbol], at: Size) -> Bool {
  if word[at].kind != :digit { return is_leading_point(word, at) }
  not (word[at].continues_number or (at > 0 and is_leading_point(word, at - 1)))
}

// The point in ".5" or "$.50" belongs to the number, unlike those in "p.5", "...5", ".½" and
// "x⁺.5".
fn is_leading_point(word: [Symbol], at: Size) -> Bool {
  word[at].print == '.'
    and word.get(at + 1)?.kind == :digit
    and word[at + 1].level == :base
    and (at == 0
      or (word[at - 1].kind == :punctuation
        and word[at - 1].level == :base
        and word[at - 1].print is not '.' | ','))
}

table role_of(kind: Kind) -> Role {
  :letter      => :letter
  :digit       => :digit
  :punctuation => :punctuation
  :unknown     => :placeholder
}
