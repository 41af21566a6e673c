// Text that has invisible characters: first examples in Braille ASCII, whose print has a | for one
// of them and a ~ for U+00A0, and then generated worksheets.

import ../braille { Document, translate }
import ../src/contractions { Table }
import ../src/helpers { sample_table, table_of_accepted }
import ../src/proofreading { Flag }
import ../src/worksheet { Block, Source }
import ./embossing { lines_of, on_pages, paragraph }
import ./generated {
  Draft, Row, Shape, block_of, contraction_of, invisibles, layout_of, pieces, print_of, with_text,
  without_invisibles,
}
import ./page_checks { check_flags }

fn pasted(print: Str, invisible: Str = "\u{ad}", cells_per_line: Int = 40) -> Document {
  on_pages([paragraph(print.replace("|", invisible))], cells_per_line)
}

test "soft hyphens don't spoil a word, and a zero-width space by itself isn't one" {
  document = pasted("The un|der|stand|ing is \u{200b} here.")
  expect lines_of(document) == [`  ,! "U/&+ IS "H4`]
  expect document.flags == [
    Flag {
      print: "un\u{ad}der\u{ad}stand\u{ad}ing",
      read_back: "understanding",
      reason: :typography,
      source: Source { block: 0, part: :text, start: 4, end: 23 },
      page: 1,
      line: 1,
    },
  ]
}

test "a number goes on through an invisible character" {
  document = pasted("3\u{2060}b 1\u{feff}2")
  expect lines_of(document) == ["  #C;B #AB"]
  expect document.flags.map(flag => flag.reason) == [:typography, :typography]
}

test "a fraction, a power and a blank go on through invisible characters" {
  document = pasted("¹|²|/|₃|₄ x⁻|³ _|_", each("\u{ad}", "\u{200b}", "\u{2060}", "\u{feff}"))
  expect lines_of(document) == [`  #AB/CD ;;X9<"-#C> .-`]
}

test "an invisible character at a word's end or start is flagged, unless there's a worse flag" {
  expect pasted("|a b| | ☃|").flags.map(flag => (flag.print, flag.reason))
    == [("\u{ad}a", :typography), ("b\u{ad}", :typography), ("☃\u{ad}", :no_sign)]
}

test "a text of only invisible characters and spaces takes no room" {
  expect pasted("|| |~|") == Document { pages: [], flags: [] }
}

test "invisible characters neither join words nor undo a join" {
  expect lines_of(pasted("The rope is 12{each("~|~", "|~|")}m long.", cells_per_line: 18))
    == ["  ,! ROPE IS", "#AB ;M L;G4"]

  expect lines_of(pasted("The rope is 12{each("| |", " |~", "~| ")}m long.", "\u{2060}", 18))
    == ["  ,! ROPE IS #AB", ";M L;G4"]
}

test "a space's source takes in the invisible characters beside it, and so do the words' flags" {
  document = pasted("a| \u{200b}b")
  expect lines_of(document) == ["  A ;B"]
  expect document.pages[0].lines[0].cells[2..].map(cell => cell.source)
    == [bytes(0, 1), bytes(1, 7), bytes(7, 8), bytes(7, 8)]

  expect document.flags.map(flag => (flag.reason, flag.source))
    == [(:typography, bytes(0, 3)), (:typography, bytes(4, 8))]
}

fn bytes(start: Size, end: Size) -> Source { Source { block: 0, part: :text, start, end } }

// Where this print is once the invisible characters are gone.
fn visible_source(blocks: [Block], source: Source) -> Source {
  text = print_of(blocks[source.block], source.part)
  Source {
    ..source,
    start: without_invisibles(text[..source.start]).size,
    end: without_invisibles(text[..source.end]).size,
  }
}

// The pages have the cells that they would without the invisible characters, for the same print.
// So are the flags the same, but that any other word which has such a character is `typography`.
fn check_invisibles(table: Table, blocks: [Block], shape: Shape) {
  visible_blocks = blocks.map(block => with_text(block, without_invisibles(print_of(block, :text))))
  plain = translate(table, visible_blocks, layout_of(shape))
  var document = translate(table, blocks, layout_of(shape))
  check_flags(table, blocks, document, shape.has_page_numbers)
  for flag in document.flags {
    source = visible_source(blocks, flag.source)
    expect flag.reason
      == (plain.flags.first_where(old_flag => old_flag.source == source)?.reason else :typography)
    expect flag.print
      == print_of(blocks[source.block], source.part)[flag.source.start..flag.source.end]
  }

  for edit page in document.pages {
    for edit line in page.lines {
      for edit cell in line.cells {
        cell.source = cell.source.map(source => visible_source(blocks, source))
      }
    }
  }

  expect document.pages == plain.pages
}

type InvisibleIndex = Int where 0 <= it < 4
data Insertion { at: u8, invisible: InvisibleIndex }

fn with_insertions(block: Block, insertions: [Insertion]) -> Block {
  var chars = print_of(block, :text).char_list()
  for insertion in insertions {
    chars.insert(Int(insertion.at) % (chars.size + 1), invisibles[insertion.invisible])
  }

  with_text(block, Text.from_chars(chars))
}

test "invisible characters change no cell, wherever they are" (
  rows: List<Row>,
  drafts: List<Draft>,
  insertions: List<Insertion>,
  shape: Shape,
) {
  blocks = drafts.map(draft => with_insertions(block_of(draft), insertions))
  check_invisibles(sample_table(), blocks, shape)
  check_invisibles(table_of_accepted(rows.map(contraction_of)), blocks, shape)
}

test "invisible characters change no cell on every side of any three pieces" {
  set_time_limit(120s)
  table = sample_table()
  for at, first in pieces {
    mark = invisibles[at % 4]
    blocks = pieces.flat_map(second => {
      pieces.map(third => Block.paragraph("{mark}{first}{mark}{second}{mark}{third}{mark}"))
    })

    for some_blocks in blocks.chunks(24) {
      check_invisibles(table, some_blocks, Shape { width: 9, height: 8, has_page_numbers: true })
    }
  }
}
