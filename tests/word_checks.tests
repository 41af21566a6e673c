// Checks a word's indicators and signs against its print.

import unicode
import ../src/cells { Cell }
import ../src/contractions { Places, Table }
import ../src/dots { Dots }
import ../src/helpers { dots_of, shown }
import ../src/worksheet { Block }
import ./generated { print_of }

pub fn check_word(table: Table, blocks: [Block], word: [Cell]) {
  check_indicators(word)
  check_dots_236(blocks, word)
  check_curly_quotes(blocks, word)
  check_capitals(blocks, word)
  check_beside_capitals(table, word)
}

// Indicators mean something else in other combinations. Three of a kind begin a passage, which goes
// on past the word.
fn check_indicators(word: [Cell]) {
  runs = word.split_where(cell => {
    cell.role is not :capital_indicator | :number_indicator | :grade_1_indicator | :level_indicator
  })

  for at, run in runs {
    marks = shown(run).replace("5", "9")  // The two level indicators go in the same places.
    expect ["", "#", ",", ",,", ",'", ";", ";,", ";,,", "9", "9#", ";9", ";9#"].has(marks)
      or (at == 0 and [";;", ";;#", ";;,", ";;,,", ";;9", ";;9#"].has(marks))
  }
}

// By themselves, dots 236 open a quotation where they begin a word, and not in grade 1. Anywhere
// else they're a question mark.
fn check_dots_236(blocks: [Block], word: [Cell]) {
  is_grade_1_word = shown(word.first_items(2)) == ";;" and word[1].role == :grade_1_indicator
  for sign in word.chunks_by(cell => cell.source) {
    if sign.last()?.role != :punctuation or shown(sign).trim_chars(";") != "8" { continue }

    source = sign[0].source else panic("a sign has no source")
    text = print_of(blocks[source.block], source.part)
    is_quote = begins_word(text[..source.start]) and sign.size == 1 and not is_grade_1_word
    expect text[source.start..source.end].replace("“", "\"") == if is_quote { "\"" } else { "?" }
  }
}

fn check_curly_quotes(blocks: [Block], word: [Cell]) {
  for sign in word.chunks_by(cell => cell.source) {
    source = sign[0].source else panic("a sign has no source")
    print = print_of(blocks[source.block], source.part)[source.start..source.end]
    if print == "“" { expect shown(sign) is "8" | "^8" | ";;^8" }
    if print == "”" { expect shown(sign) is "0" | ";;0" }
  }
}

// A student gives each letter, of any alphabet, the case that it has in print. Dot 6 covers one
// letter. Two of them cover every letter up to dots 6-3, or up to something that isn't a letter.
fn check_capitals(blocks: [Block], word: [Cell]) {
  var in_force = ""
  for sign in word.chunks_by(cell => (cell.source, cell.role)) {
    if sign[0].role is :number_indicator | :grade_1_indicator { continue }
    if sign[0].role == :capital_indicator {
      in_force = shown(sign)
      continue
    }

    source = sign[0].source else panic("a sign has no source")
    for char in print_of(blocks[source.block], source.part)[source.start..source.end].chars {
      expect unicode.is_upper(char) == (unicode.is_letter(char) and in_force is "," | ",,")
      if in_force != ",," or not unicode.is_letter(char) { in_force = "" }
    }
  }
}

// A student takes a capital indicator between two letters for the end of one word and the start of
// another.
fn check_beside_capitals(table: Table, word: [Cell]) {
  runs = word.chunks_by(cell => cell.role)
  for at in 1..runs.size - 1 {
    if runs[at][0].role != :capital_indicator { continue }

    (before, after) = (runs[at - 1][0].role, runs[at + 1][0].role)
    if [before, after].any(role => role is not :letter | :contraction(_)) { continue }
    if before is :contraction(index) { expect table.entries[index].places.end }
    if after is :contraction(index) { expect table.entries[index].places.start }
  }
}

// A cell's role suits its print, and a contraction is in a place that its entry allows.
pub fn check_cell(table: Table, blocks: [Block], cell: Cell) {
  source = cell.source else panic("a cell of text has no source")
  text = print_of(blocks[source.block], source.part)
  print = text[source.start..source.end]
  match cell.role {
    :letter => expect print.char_count() == 1 and print.char_list().all(unicode.is_letter)
    :digit => expect digit_cells(print).has(cell.dots)
    :fraction_line => expect print is "½" | "/" | "\u{2044}"
    :level_indicator | :grouping_indicator => expect print is "²" | "⁻" | "₃"
    :placeholder => expect print == "☃"
    :space => expect print != "" and unicode.trim(print) == ""
    :contraction(index) => {
      entry = table.entries[index]
      expect unicode.lower(print).char_list() == entry.letters and entry.cells.has(cell.dots)
      expect is_allowed(entry.places, text[..source.start], text[source.end..])
    }
    else => expect print != "" and unicode.trim(print) == print
  }
}

fn digit_cells(print: Str) -> List<Dots> {
  match print {
    "½" => dots_of("ab")
    "²" => dots_of("b")
    "₃" => dots_of("c")
    else => [dots_of("jabcdefghi")[print.to_int() else panic("not a digit")]]
  }
}

fn is_allowed(places: Places, before: Str, after: Str) -> Bool {
  has_letter_before = before.char_list().last_items(1).any(is_latin)
  has_letter_after = after.char_list().first_items(1).any(is_latin)
  if has_letter_before {
    return if has_letter_after { places.middle } else { places.end }
  }

  if has_letter_after {
    return places.start and (places.middle or begins_word(before))
  }

  places.alone and (is_alone(before, after) or (places.start and places.middle and places.end))
}

// To a table, π isn't part of the word beside it.
fn is_latin(char: Char) -> Bool { unicode.is_letter(char) and char != 'π' }

fn is_alone(before: Str, after: Str) -> Bool {
  right =
    unicode.split_prefix_where(after, char => not is_gap(char)).0.lower_ascii().replace("’", "'")
  begins_word(before) and ["", "'s", "'t", "'d", "'ll", "'re", "'ve"].any(ending => {
    right.strip_prefix(ending) is some(rest)
      and rest.char_list().all(char => ".,:?!'\"“”)…".contains("{char}"))
  })
}

fn begins_word(before: Str) -> Bool {
  left = unicode.split_suffix_where(before, char => not is_gap(char)).1
  left.char_list().all(char => "(\"“”'’".contains("{char}"))
}

fn is_gap(char: Char) -> Bool { char.is_space() or char is '-' | '—' }
