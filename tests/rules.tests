// Checks the rules in NOTES.md on generated worksheets and tables. These checks work from the print
// and the finished pages, and use none of the library's own helpers for the rule that they check.

import unicode
import ../braille { Document, read_brf, translate }
import ../src/cells { Cell }
import ../src/contractions { Contraction, Places, Table }
import ../src/dots { Dots }
import ../src/helpers { dots_of, sample_table, shown, table_of_accepted }
import ../src/pages { Layout }
import ../src/proofreading { Flag }
import ../src/worksheet { Block, Part, Question, Source }

// Worksheets are made of a few pieces that are likely to clash.
const spaces: List<Text> = [" ", " ", " ", "\u{a0}\n", "\u{a0}", "\u{2007}", "\u{202f}"]

const visible =
  `a b e s t k A B T É π ea the ing st his con ence 1 20 . , : ? ! ' " - — ( ) / _ ’ “ ” … ☃`

const math = "½ ² ⁻ ₃ \u{2044} ≈"

const pieces: List<Text> = spaces + "{visible} {math}".words().map(piece => "{piece}")

type Piece = Int where 0 <= it < 51
type Kind = heading | paragraph | question
data Draft { kind: Kind, pieces: List<Piece> }

type Width = Int where 8 <= it <= 24
type Height = Int where 2 <= it <= 8
data Shape { width: Width, height: Height, has_page_numbers: Bool }

// Tables give a few prints the cells of letters, of punctuation and of indicators.
const prints: List<Text> = ["a", "ab", "ea", "st", "the", "th", "be", "ing"]

const signs: List<Text> = [
  "a", "b", "1", "4", "8", "'", ";", ";a", ";;", "\"a", "!", "a1", "9", "5", "/", "<", ";9", "\"-",
  "^",
]

type PrintIndex = Int where 0 <= it < 8
type SignIndex = Int where 0 <= it < 19
data Row { print: PrintIndex, sign: SignIndex, places: Places }

fn block_of(draft: Draft) -> Block {
  text = draft.pieces.map(piece => pieces[piece]).join("")
  match draft.kind {
    :heading => :heading(text)
    :paragraph => :paragraph(text)
    :question => :question(Question { number: draft.pieces.size, text })
  }
}

fn contraction_of(row: Row) -> Contraction {
  Contraction { print: prints[row.print], cells: dots_of(signs[row.sign]), places: row.places }
}

fn print_of(block: Block, part: Part) -> Text {
  match block {
    :question(question) => if part == :label { "{question.number}." } else { question.text }
    :heading(text) | :paragraph(text) => if part == :label { "" } else { text }
  }
}

fn layout_of(shape: Shape) -> Layout {
  has_page_numbers = shape.has_page_numbers
  Layout { cells_per_line: shape.width, lines_per_page: shape.height, has_page_numbers }
}

fn check_rules(table: Table, blocks: [Block], shape: Shape) {
  document = translate(table, blocks, layout_of(shape))
  cells = document.pages
    .flat_map(page => page.lines.flat_map(line => line.cells))
    .filter(cell => cell.role is not :margin | :continuation | :page_number)

  check_sizes(document.brf(), shape)
  check_flags(table, blocks, document, shape.has_page_numbers)
  check_sources(blocks, cells)
  check_lines(blocks, document, shape.width)
  for cell in cells { check_cell(table, blocks, cell) }
  for word in words_of(document) {
    check_indicators(word)
    check_dots_236(blocks, word)
    check_curly_quotes(blocks, word)
    check_capitals(blocks, word)
    check_beside_capitals(table, word)
  }
}

fn check_sizes(file: Str, shape: Shape) {
  for page in file.split_inclusive('\u{c}') {
    lines = page.trim_suffix("\u{c}").lines()
    expect lines.size == shape.height and lines.all(line => line.size <= shape.width)
  }
}

// The embosser's file has the worksheet's words in order, and those that differ or have a
// placeholder are the flags.
fn check_flags(table: Table, blocks: [Block], document: Document, has_page_numbers: Bool) {
  print = blocks.map(block => "{print_of(block, :label)} {print_of(block, :text)}").join(" ")
  words = unicode.words(print).filter(word => without_invisibles(word) != "")
  var count = 0, differences = List<Text>()
  for page, text in read_brf(table, document.brf(), has_page_numbers).split_inclusive('\u{c}') {
    var lines = text.trim_suffix("\u{c}").lines()
    if has_page_numbers { expect lines.pop() == "{page + 1}" }
    for line, found in lines {
      for word in found.words() {
        if word != words[count] or word.contains("⠹") {
          differences.push("{page + 1}:{line + 1} {words[count]} {word}")
        }

        count += 1
      }
    }
  }

  expect count == words.size
  expect document.flags.map(flag => "{flag.page}:{flag.line} {flag.print} {flag.read_back}")
    == differences

  expect document.flags.all(flag => flag.reason != :misread)
}

// Apart from white space, the signs' sources cover all the print, once and in order.
fn check_sources(blocks: [Block], cells: [Cell]) {
  var sources = cells
    .filter(
      cell => cell.role is :letter
        | :digit
        | :punctuation
        | :contraction(_)
        | :placeholder
        | :fraction_line
    )
    .map(cell => cell.source else panic("a sign has no source"))

  sources.dedup()
  expect sources.is_sorted_by(source => (source.block, source.part == :text, source.start))
  for index, block in blocks {
    for part in Part.all {
      print = print_of(block, part)
      covered = sources.filter(source => source.block == index and source.part == part)
      expect covered.map(source => print[source.start..source.end]).join("")
        == unicode.words(print).join("")
    }
  }
}

// Each block has its own lines, which are indented as its kind asks.
fn check_lines(blocks: [Block], document: Document, width: Int) {
  lines = document.pages
    .flat_map(page => page.lines.map(line => line.cells))
    .filter(line => line.any(cell => cell.source is not none))

  for own in lines.chunks_by(line => blocks_in(line)) {
    [index] = blocks_in(own[0]) else panic("a line has two blocks")
    for at, line in own {
      text = without_margin(line)
      (indent, room) = match blocks[index] {
        :heading(_) => ((width - text.size) / 2, width - 6)
        :paragraph(_) => if at == 0 { (2, width - 2) } else { (0, width) }
        :question(_) => if at == 0 { (0, width) } else { (4, width - 4) }
      }

      expect line.size == indent + text.size and text.size <= room and text.last()?.dots != 0
      check_break(print_of(blocks[index], :text), text, own[at + 1..], room)
    }
  }
}

// A line ends only when the next word won't fit, along with any that are joined to it. A word is
// divided only if the line has no other, and joined words are parted only if it has none but them.
fn check_break(print: Str, text: [Cell], later: [List<Cell>], room: Int) {
  next = without_margin(later.first() else return)
  next_word = next.split_where(cell => cell.dots == 0)[0]
  if text.last()?.role == :continuation {
    expect text.all(cell => cell.dots != 0)
    expect next.last()?.role == :continuation or text.size - 1 + next_word.size > room
  } else if are_joined(print, text[text.size - 1], next[0]) {
    expect first_joined(print, text) == text
    expect next.last()?.role == :continuation or text.size + 1 + next_word.size > room
  } else {
    moved = first_joined(print, next)
    is_parted = moved == next
      and later.get(1) is some(third)
      and are_joined(print, next[next.size - 1], without_margin(third)[0])

    expect next.last()?.role == :continuation or is_parted or text.size + 1 + moved.size > room
  }
}

// The cells of a line's first word, and of those on the line that are joined to it.
fn first_joined(print: Str, line: [Cell]) -> [Cell] {
  for at, cell in line {
    if cell.dots == 0 and not are_joined(print, line[at - 1], line[at + 1]) { return line[..at] }
  }

  line
}

// Takes the last cell of one word and the first cell of the next.
fn are_joined(print: Str, last: Cell, first: Cell) -> Bool {
  left = last.source else return false
  right = first.source else panic("a word begins in print")
  left.part == :text
    and print[left.end..right.start].char_list()
      .all(char => char is '\u{a0}' | '\u{2007}' | '\u{202f}')
}

fn blocks_in(line: [Cell]) -> List<Size> {
  Set.of(line.filter_map(cell => cell.source?.block)).keys()
}

fn without_margin(line: [Cell]) -> [Cell] {
  line[(line.find_where(cell => cell.dots != 0) else 0)..]
}

// The cells of each word, with a divided one joined.
fn words_of(document: Document) -> List<List<Cell>> {
  var words: List<List<Cell>> = [[]]
  for line in document.pages.flat_map(page => page.lines.map(line => line.cells)) {
    if line.all(cell => cell.source is none) { continue }

    for cell in without_margin(line) {
      if cell.dots == 0 {
        words.push([])
      } else if cell.role != :continuation {
        words[words.size - 1].push(cell)
      }
    }

    if line.last()?.role != :continuation { words.push([]) }
  }

  words.filter(word => not word.is_empty())
}

// Indicators mean something else in other combinations. Three of a kind begin a passage, which goes
// on past the word.
fn check_indicators(word: [Cell]) {
  runs = word.split_where(cell => {
    cell.role is not :capital_indicator | :number_indicator | :grade_1_indicator | :level_indicator
  })

  for at, run in runs {
    marks = shown(run).replace("5", "9")  // The two level indicators go in the same places.
    expect ["", "#", ",", ",,", ",'", ";", ";,", ";,,", "9", "9#", ";9", ";9#"].has(marks)
      or (at == 0 and [";;", ";;#", ";;,", ";;,,", ";;9", ";;9#"].has(marks))
  }
}

// By themselves, dots 236 open a quotation where they begin a word, and not in grade 1. Anywhere
// else they're a question mark.
fn check_dots_236(blocks: [Block], word: [Cell]) {
  is_grade_1_word = shown(word.first_items(2)) == ";;" and word[1].role == :grade_1_indicator
  for sign in word.chunks_by(cell => cell.source) {
    if sign.last()?.role != :punctuation or shown(sign).trim_chars(";") != "8" { continue }

    source = sign[0].source else panic("a sign has no source")
    text = print_of(blocks[source.block], source.part)
    is_quote = begins_word(text[..source.start]) and sign.size == 1 and not is_grade_1_word
    expect text[source.start..source.end].replace("“", "\"") == if is_quote { "\"" } else { "?" }
  }
}

fn check_curly_quotes(blocks: [Block], word: [Cell]) {
  for sign in word.chunks_by(cell => cell.source) {
    source = sign[0].source else panic("a sign has no source")
    print = print_of(blocks[source.block], source.part)[source.start..source.end]
    if print == "“" { expect shown(sign) is "8" | "^8" | ";;^8" }
    if print == "”" { expect shown(sign) is "0" | ";;0" }
  }
}

// A student gives each letter, of any alphabet, the case that it has in print. Dot 6 covers one
// letter. Two of them cover every letter up to dots 6-3, or up to something that isn't a letter.
fn check_capitals(blocks: [Block], word: [Cell]) {
  var in_force = ""
  for sign in word.chunks_by(cell => (cell.source, cell.role)) {
    if sign[0].role is :number_indicator | :grade_1_indicator { continue }
    if sign[0].role == :capital_indicator {
      in_force = shown(sign)
      continue
    }

    source = sign[0].source else panic("a sign has no source")
    for char in print_of(blocks[source.block], source.part)[source.start..source.end].chars {
      expect unicode.is_upper(char) == (unicode.is_letter(char) and in_force is "," | ",,")
      if in_force != ",," or not unicode.is_letter(char) { in_force = "" }
    }
  }
}

// A student takes a capital indicator between two letters for the end of one word and the start of
// another.
fn check_beside_capitals(table: Table, word: [Cell]) {
  runs = word.chunks_by(cell => cell.role)
  for at in 1..runs.size - 1 {
    if runs[at][0].role != :capital_indicator { continue }

    (before, after) = (runs[at - 1][0].role, runs[at + 1][0].role)
    if [before, after].any(role => role is not :letter | :contraction(_)) { continue }
    if before is :contraction(index) { expect table.entries[index].places.end }
    if after is :contraction(index) { expect table.entries[index].places.start }
  }
}

// A cell's role suits its print, and a contraction is in a place that its entry allows.
fn check_cell(table: Table, blocks: [Block], cell: Cell) {
  source = cell.source else panic("a cell of text has no source")
  text = print_of(blocks[source.block], source.part)
  print = text[source.start..source.end]
  match cell.role {
    :letter => expect print.char_count() == 1 and print.char_list().all(unicode.is_letter)
    :digit => expect digit_cells(print).has(cell.dots)
    :fraction_line => expect print is "½" | "/" | "\u{2044}"
    :level_indicator | :grouping_indicator => expect print is "²" | "⁻" | "₃"
    :placeholder => expect print == "☃"
    :space => expect print != "" and unicode.trim(print) == ""
    :contraction(index) => {
      entry = table.entries[index]
      expect unicode.lower(print).char_list() == entry.letters and entry.cells.has(cell.dots)
      expect is_allowed(entry.places, text[..source.start], text[source.end..])
    }
    else => expect print != "" and unicode.trim(print) == print
  }
}

fn digit_cells(print: Str) -> List<Dots> {
  match print {
    "½" => dots_of("ab")
    "²" => dots_of("b")
    "₃" => dots_of("c")
    else => [dots_of("jabcdefghi")[print.to_int() else panic("not a digit")]]
  }
}

fn is_allowed(places: Places, before: Str, after: Str) -> Bool {
  has_letter_before = before.char_list().last_items(1).any(is_latin)
  has_letter_after = after.char_list().first_items(1).any(is_latin)
  if has_letter_before {
    return if has_letter_after { places.middle } else { places.end }
  }

  if has_letter_after {
    return places.start and (places.middle or begins_word(before))
  }

  places.alone and (is_alone(before, after) or (places.start and places.middle and places.end))
}

// To a table, π isn't part of the word beside it.
fn is_latin(char: Char) -> Bool { unicode.is_letter(char) and char != 'π' }

fn is_alone(before: Str, after: Str) -> Bool {
  right =
    unicode.split_prefix_where(after, char => not is_gap(char)).0.lower_ascii().replace("’", "'")
  begins_word(before) and ["", "'s", "'t", "'d", "'ll", "'re", "'ve"].any(ending => {
    right.strip_prefix(ending) is some(rest)
      and rest.char_list().all(char => ".,:?!'\"“”)…".contains("{char}"))
  })
}

fn begins_word(before: Str) -> Bool {
  left = unicode.split_suffix_where(before, char => not is_gap(char)).1
  left.char_list().all(char => "(\"“”'’".contains("{char}"))
}

fn is_gap(char: Char) -> Bool { char.is_space() or char is '-' | '—' }

test "every piece, print and sign can be drawn" {
  expect (pieces.size, prints.size, signs.size) == (51, 8, 19)
}

test "the rules hold with the sample table" (drafts: List<Draft>, shape: Shape) {
  check_rules(sample_table(), drafts.map(block_of), shape)
}

test "the rules hold with any table" (rows: List<Row>, drafts: List<Draft>, shape: Shape) {
  check_rules(table_of_accepted(rows.map(contraction_of)), drafts.map(block_of), shape)
}

// Each no-break space becomes another space of as many bytes, so that no source moves.
fn unjoined(block: Block) -> Block {
  text = print_of(block, :text)
    .replace("\u{a0}", "\u{85}")
    .replace("\u{2007}", "\u{2003}")
    .replace("\u{202f}", "\u{2003}")

  with_text(block, text)
}

fn with_text(block: Block, text: Str) -> Block {
  match block {
    :heading(_) => :heading(text)
    :paragraph(_) => :paragraph(text)
    :question(question) => :question(Question { ..question, text })
  }
}

fn check_joins_change_no_word(table: Table, blocks: [Block], shape: Shape) {
  layout = layout_of(shape)
  joined = translate(table, blocks, layout)
  apart = translate(table, blocks.map(unjoined), layout)
  expect words_of(joined) == words_of(apart)
  expect joined.flags.map(flag => Flag { ..flag, page: 0, line: 0 })
    == apart.flags.map(flag => Flag { ..flag, page: 0, line: 0 })
}

test "joining words changes neither their cells nor their flags" (
  drafts: List<Draft>,
  shape: Shape,
) {
  check_joins_change_no_word(sample_table(), drafts.map(block_of), shape)
}

// Generated worksheets seldom have many joins in a row, or ones that just fill a line.
test "the rules hold for every way of joining four words that are short, long or too long" {
  set_time_limit(120s)
  table = sample_table()
  words = ["a", "in’", "12345", "mmmmmmmmmmm"]
  gaps = [" ", "\u{a0}"]
  texts = List.filled_by(8.pow(4), code => {
    List
      .filled_by(4, at => code / 8.pow(at) % 8)
      .map(part => gaps[part % 2] + words[part / 2])
      .join("")
  })

  blocks = texts.flat_map(text => {
    [Block.heading(text), :paragraph(text), :question(Question { number: 1, text })]
  })

  shape = Shape { width: each(8, 10, 13, 16), height: 3, has_page_numbers: true }
  for some_blocks in blocks.chunks(24) {
    check_rules(table, some_blocks, shape)
    check_joins_change_no_word(table, some_blocks, shape)
  }
}

test "the rules hold for every word of three pieces" {
  set_time_limit(120s)
  table = sample_table()
  for first in pieces {
    blocks =
      pieces.map(second => Block.paragraph(pieces.map(third => first + second + third).join(" ")))
    check_rules(table, blocks, Shape { width: 9, height: 8, has_page_numbers: true })
  }
}

test "any text is translated, and only its unknown characters and typography are flagged" (
  text: Text,
) {
  layout = Layout { cells_per_line: 12, lines_per_page: 4, has_page_numbers: true }
  table = sample_table()
  blocks: List<Block> = [:paragraph(text)]
  check_flags(table, blocks, translate(table, blocks, layout), true)
}

const invisibles = ['\u{ad}', '\u{200b}', '\u{2060}', '\u{feff}']

fn without_invisibles(print: Str) -> Text {
  Text.from_chars(print.char_list().filter(char => not invisibles.has(char)))
}

// Where this print is once the invisible characters are gone.
fn visible_source(blocks: [Block], source: Source) -> Source {
  text = print_of(blocks[source.block], source.part)
  Source {
    ..source,
    start: without_invisibles(text[..source.start]).size,
    end: without_invisibles(text[..source.end]).size,
  }
}

// The pages have the cells that they would without the invisible characters, for the same print.
// So are the flags the same, but that any other word which has such a character is `typography`.
fn check_invisibles(table: Table, blocks: [Block], shape: Shape) {
  visible_blocks = blocks.map(block => with_text(block, without_invisibles(print_of(block, :text))))
  plain = translate(table, visible_blocks, layout_of(shape))
  var document = translate(table, blocks, layout_of(shape))
  check_flags(table, blocks, document, shape.has_page_numbers)
  for flag in document.flags {
    source = visible_source(blocks, flag.source)
    expect flag.reason
      == (plain.flags.first_where(old_flag => old_flag.source == source)?.reason else :typography)
    expect flag.print
      == print_of(blocks[source.block], source.part)[flag.source.start..flag.source.end]
  }

  for edit page in document.pages {
    for edit line in page.lines {
      for edit cell in line.cells {
        cell.source = cell.source.map(source => visible_source(blocks, source))
      }
    }
  }

  expect document.pages == plain.pages
}

type InvisibleIndex = Int where 0 <= it < 4
data Insertion { at: u8, invisible: InvisibleIndex }

fn with_insertions(block: Block, insertions: [Insertion]) -> Block {
  var chars = print_of(block, :text).char_list()
  for insertion in insertions {
    chars.insert(Int(insertion.at) % (chars.size + 1), invisibles[insertion.invisible])
  }

  with_text(block, Text.from_chars(chars))
}

test "invisible characters change no cell, wherever they are" (
  rows: List<Row>,
  drafts: List<Draft>,
  insertions: List<Insertion>,
  shape: Shape,
) {
  blocks = drafts.map(draft => with_insertions(block_of(draft), insertions))
  check_invisibles(sample_table(), blocks, shape)
  check_invisibles(table_of_accepted(rows.map(contraction_of)), blocks, shape)
}

test "nor do they on every side of any three pieces" {
  set_time_limit(120s)
  table = sample_table()
  for at, first in pieces {
    mark = invisibles[at % 4]
    blocks = pieces.flat_map(second => {
      pieces.map(third => Block.paragraph("{mark}{first}{mark}{second}{mark}{third}{mark}"))
    })

    for some_blocks in blocks.chunks(24) {
      check_invisibles(table, some_blocks, Shape { width: 9, height: 8, has_page_numbers: true })
    }
  }
}
