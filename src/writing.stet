// Writes one word in braille.

import ./cells { Cell, Role, Writer }
import ./choosing
import ./contractions { Table }
import ./reading
import ./signs { Kind }
import ./symbols { CaseMark, Symbol }
import ./worksheet { Source }

// `grade_1` is spelled out too, after an indicator which says that nothing in it is a contraction.
type Style = contracted | spelled | grade_1

// Uses the shortest style that reads back correctly. The placeholder for a character that has no
// sign can only be told from a contraction in grade 1.
pub fn write(table: Table, word: [Symbol]) -> List<Cell> {
  proved require symbols.are_sound(word)
  claim cells.has_clear_numbers(result)

  if word.all(symbol => symbol.kind != :unknown) {
    print = symbols.plain_print(word)
    for style in [Style.contracted, :spelled] {
      written = write_in(style, table, word)
      if reading.read_word(table, written.map(cell => cell.dots)) == print { return written }
    }
  }

  write_in(:grade_1, table, word)
}

fn write_in(style: Style, table: Table, word: [Symbol]) -> List<Cell> {
  proved require symbols.are_sound(word)

  choices = if style == :contracted {
    choosing.choose(table, word)
  } else {
    List<Size?>.filled(word.size, none)
  }

  var writer = Writer.new(), at = 0
  while at < word.size {
    source = word[at].source
    if style == :grade_1 and at == 0 {
      for _ in 0..2 {
        writer.put(signs.grade_1_indicator, :grade_1_indicator, source)
      }
    } else if style != :grade_1 and looks_contracted(table, word, choices, at) {
      writer.put(signs.grade_1_indicator, :grade_1_indicator, source)
    }

    if symbols.case_mark(word, at) is some(mark) { put_case_mark(edit writer, mark, source) }

    if choices[at] is some(index) {
      put_contraction(edit writer, table, index, word, at)
      at += table.entries[index].letters.size
    } else {
      put_symbol(edit writer, word, at)
      at += 1
    }
  }

  writer.cells
}

// Whether letters that stand alone begin here, and have the cells of another word, as b has those
// of "but".
fn looks_contracted(table: Table, word: [Symbol], choices: [Size?], start: Size) -> Bool {
  if word[start].kind != :letter or not word[start].is_at_opening { return false }

  end = symbols.end_of_letters(word, start)
  is_spelled = choices[start..end].all(choice => choice is none)
  if not (is_spelled and choosing.stands_alone(word, start, end)) { return false }

  letters = word[start..end].map(symbol => symbol.print)
  index = table.find_by_cells(letters.flat_map(letter => signs.cells_of(letter)), :alone)
    else return false
  table.entries[index].letters != letters
}

// Every contraction in a worksheet is written here.
fn put_contraction(edit writer: Writer, table: Table, index: Size, word: [Symbol], at: Size) {
  proved require index < table.entries.size and choosing.is_allowed(table.entries[index], word, at)

  entry = table.entries[index]
  source = Source { ..word[at].source, end: word[at + entry.letters.size - 1].source.end }
  for cell in entry.cells { writer.put(cell, :contraction(index), source) }
}

fn put_case_mark(edit writer: Writer, mark: CaseMark, source: Source) {
  writer.put(signs.capital_indicator, :capital_indicator, source)
  match mark {
    :capital => {}
    :capitals => writer.put(signs.capital_indicator, :capital_indicator, source)
    :capitals_end => writer.put(signs.capitals_end, :capital_indicator, source)
  }
}

fn put_symbol(edit writer: Writer, word: [Symbol], at: Size) {
  symbol = word[at]
  source = symbol.source
  if symbol.print == '"' and symbol.is_at_opening and at + 1 < word.size {
    writer.put(signs.opening_quote, :punctuation, source)
    return
  }

  // Here a question mark would be read as an opening quote.
  if symbol.print == '?' and symbol.is_at_opening {
    writer.put(signs.grade_1_indicator, :grade_1_indicator, source)
  }

  if is_leading_point(word, at) {
    writer.put(signs.number_indicator, :number_indicator, source)
  }

  match signs.of_print(symbol.print) {
    some(sign) => for cell in sign.cells { writer.put(cell, role_of(sign.kind), source) }
    none => writer.put(signs.placeholder, :placeholder, source)
  }
}

// The point in ".5" or "$.50" belongs to the number, unlike those in "p.5" and "...5".
fn is_leading_point(word: [Symbol], at: Size) -> Bool {
  word[at].print == '.'
    and word.get(at + 1)?.kind == :digit
    and (at == 0 or (word[at - 1].kind == :punctuation and word[at - 1].print is not '.' | ','))
}

table role_of(kind: Kind) -> Role {
  :letter      => :letter
  :digit       => :digit
  :punctuation => :punctuation
  :unknown     => :placeholder
}
