// Checks a whole document's sizes, flags, sources and lines against the print.

import unicode
import ../braille { Document, read_brf }
import ../src/cells { Cell }
import ../src/contractions { Table }
import ../src/worksheet { Block, Part }
import ./generated { Shape, print_of, without_invisibles }

pub fn check_sizes(file: Str, shape: Shape) {
  for page in file.split_inclusive('\u{c}') {
    lines = page.trim_suffix("\u{c}").lines()
    expect lines.size == shape.height and lines.all(line => line.size <= shape.width)
  }
}

// The embosser's file has the worksheet's words in order, and those that differ or have a
// placeholder are the flags.
pub fn check_flags(table: Table, blocks: [Block], document: Document, has_page_numbers: Bool) {
  print = blocks.map(block => "{print_of(block, :label)} {print_of(block, :text)}").join(" ")
  words = unicode.words(print).filter(word => without_invisibles(word) != "")
  var count = 0, differences = List<Text>()
  for page, text in read_brf(table, document.brf(), has_page_numbers).split_inclusive('\u{c}') {
    var lines = text.trim_suffix("\u{c}").lines()
    if has_page_numbers { expect lines.pop() == "{page + 1}" }
    for line, found in lines {
      for word in found.words() {
        if word != words[count] or word.contains("⠹") {
          differences.push("{page + 1}:{line + 1} {words[count]} {word}")
        }

        count += 1
      }
    }
  }

  expect count == words.size
  expect document.flags.map(flag => "{flag.page}:{flag.line} {flag.print} {flag.read_back}")
    == differences

  expect document.flags.all(flag => flag.reason != :misread)
}

// Apart from white space, the signs' sources cover all the print, once and in order.
pub fn check_sources(blocks: [Block], cells: [Cell]) {
  var sources = cells
    .filter(
      cell => cell.role is :letter
        | :digit
        | :punctuation
        | :contraction(_)
        | :placeholder
        | :fraction_line
    )
    .map(cell => cell.source else panic("a sign has no source"))

  sources.dedup()
  expect sources.is_sorted_by(source => (source.block, source.part == :text, source.start))
  for index, block in blocks {
    for part in Part.all {
      print = print_of(block, part)
      covered = sources.filter(source => source.block == index and source.part == part)
      expect covered.map(source => print[source.start..source.end]).join("")
        == unicode.words(print).join("")
    }
  }
}

// Each block has its own lines, which are indented as its kind asks.
pub fn check_lines(blocks: [Block], document: Document, width: Int) {
  lines = document.pages
    .flat_map(page => page.lines.map(line => line.cells))
    .filter(line => line.any(cell => cell.source is not none))

  for own in lines.chunks_by(line => blocks_in(line)) {
    [index] = blocks_in(own[0]) else panic("a line has two blocks")
    for at, line in own {
      text = without_margin(line)
      (indent, room) = match blocks[index] {
        :heading(_) => ((width - text.size) / 2, width - 6)
        :paragraph(_) => if at == 0 { (2, width - 2) } else { (0, width) }
        :question(_) => if at == 0 { (0, width) } else { (4, width - 4) }
      }

      expect line.size == indent + text.size and text.size <= room and text.last()?.dots != 0
      check_break(print_of(blocks[index], :text), text, own[at + 1..], room)
    }
  }
}

// A line ends only when the next word won't fit, along with any that are joined to it. A word is
// divided only if the line has no other, and joined words are parted only if it has none but them.
fn check_break(print: Str, text: [Cell], later: [List<Cell>], room: Int) {
  next = without_margin(later.first() else return)
  next_word = next.split_where(cell => cell.dots == 0)[0]
  if text.last()?.role == :continuation {
    expect text.all(cell => cell.dots != 0)
    expect next.last()?.role == :continuation or text.size - 1 + next_word.size > room
  } else if are_joined(print, text[text.size - 1], next[0]) {
    expect first_joined(print, text) == text
    expect next.last()?.role == :continuation or text.size + 1 + next_word.size > room
  } else {
    moved = first_joined(print, next)
    is_parted = moved == next
      and later.get(1) is some(third)
      and are_joined(print, next[next.size - 1], without_margin(third)[0])

    expect next.last()?.role == :continuation or is_parted or text.size + 1 + moved.size > room
  }
}

// The cells of a line's first word, and of those on the line that are joined to it.
fn first_joined(print: Str, line: [Cell]) -> [Cell] {
  for at, cell in line {
    if cell.dots == 0 and not are_joined(print, line[at - 1], line[at + 1]) { return line[..at] }
  }

  line
}

// Takes the last cell of one word and the first cell of the next.
fn are_joined(print: Str, last: Cell, first: Cell) -> Bool {
  left = last.source else return false
  right = first.source else panic("a word begins in print")
  left.part == :text
    and print[left.end..right.start].char_list()
      .all(char => char is '\u{a0}' | '\u{2007}' | '\u{202f}')
}

fn blocks_in(line: [Cell]) -> List<Size> {
  Set.of(line.filter_map(cell => cell.source?.block)).keys()
}

fn without_margin(line: [Cell]) -> [Cell] {
  line[(line.find_where(cell => cell.dots != 0) else 0)..]
}

// The cells of each word, with a divided one joined.
pub fn words_of(document: Document) -> List<List<Cell>> {
  var words: List<List<Cell>> = [[]]
  for line in document.pages.flat_map(page => page.lines.map(line => line.cells)) {
    if line.all(cell => cell.source is none) { continue }

    for cell in without_margin(line) {
      if cell.dots == 0 {
        words.push([])
      } else if cell.role != :continuation {
        words[words.size - 1].push(cell)
      }
    }

    if line.last()?.role != :continuation { words.push([]) }
  }

  words.filter(word => not word.is_empty())
}
