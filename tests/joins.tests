// Words that no-break spaces join: first examples in Braille ASCII, whose print has a ~ for U+00A0,
// and then generated worksheets.

import ../braille { read_brf, translate }
import ../src/cells { Cell }
import ../src/contractions { Table }
import ../src/helpers { sample_table }
import ../src/pages { Layout }
import ../src/proofreading { Flag }
import ../src/worksheet { Block, Question, Source }
import ./embossing { heading, lines_of, on_pages, paragraph, question }
import ./generated { Draft, Shape, block_of, layout_of, print_of, with_text }
import ./page_checks { words_of }
import ./rules { check_rules }

test "a number moves to the next line with its unit" {
  expect lines_of(on_pages([paragraph("The rope is 12~m long.")], 18))
    == ["  ,! ROPE IS", "#AB ;M L;G4"]
}

test "the blank between joined words is a space like any other" {
  document = on_pages([paragraph("The rope is 12~m long.")], 18)
  expect document.pages[0].lines[1].cells[3]
    == Cell { dots: 0, role: :space, source: Source { block: 0, part: :text, start: 14, end: 16 } }

  expect document.flags.is_empty()
  expect read_brf(sample_table(), document.brf(), false).trim_end() == "The rope is\n12 m long."
}

test "joined words that just fit stay where they are" {
  expect lines_of(on_pages([paragraph("The rope is 12~m long.")], 19))
    == ["  ,! ROPE IS #AB ;M", "L;G4"]
}

test "any no-break spaces join words, but not with a plain space among them" {
  gap = each("\u{202f}", "\u{2007}~")
  expect lines_of(on_pages([paragraph("The rope is 12{gap}m long.")], 18))
    == ["  ,! ROPE IS", "#AB ;M L;G4"]
  expect lines_of(on_pages([paragraph("The rope is 12~ m long.")], 18))
    == ["  ,! ROPE IS #AB", ";M L;G4"]
}

test "each answer stays with its letter" {
  expect lines_of(on_pages([question(1, "Pick one. A.~3¼~cups B.~3½~cups")], 24))
    == [`#A4 ,PICK "O4`, "    ,A4 #C#A/D CUPS", "    ;,B4 #C#A/B CUPS"]
}

test "a heading keeps joined words together" {
  expect lines_of(on_pages([heading("Maps in Unit~12")], 20)) == ["      ,MAPS 9", "     ,UNIT #AB"]
}

test "a no-break space at either end of a text joins nothing" {
  expect lines_of(on_pages([paragraph("~Go to Room~4B~")], 14)) == ["  ,G TO", ",ROOM #D,B"]
}

test "a question's label isn't joined to its text" {
  expect lines_of(on_pages([question(1, "~Room~4B")], 12)) == ["#A4", "    ,ROOM", "    #D,B"]
  expect lines_of(on_pages([question(12, "~Room~4B")], 14)) == ["#AB4", "    ,ROOM #D,B"]
}

test "a flag follows joined words to the next page" {
  layout = Layout { cells_per_line: 18, lines_per_page: 2, has_page_numbers: true }
  document = translate(sample_table(), [paragraph("Ask for Ann’s~map.")], layout)
  expect document.brf().split_inclusive('\u{c}').map(page => page.lines()[0])
    == ["  ,ASK =", ",ANN'S MAP4"]

  expect document.flags.map(flag => (flag.print, flag.reason, flag.page, flag.line))
    == [("Ann’s", :typography, 2, 1)]
}

test "joined words that no line can hold begin a line, and break between words" {
  expect lines_of(on_pages([question(1, "B.~no C.~six~big~red~maps or")], 20))
    == ["#A4 ;,B4 NO", "    ;,C4 SIX BIG R$", "    MAPS OR"]

  expect lines_of(on_pages([heading("A big~red~map")], 12)) == ["     ,A", "   BIG R$", "    MAP"]
}

test "a paragraph keeps its indent, even if that parts the joined words that begin it" {
  expect lines_of(on_pages([paragraph("Room~4B Room~4B")], 10)) == ["  ,ROOM", "#D,B", ",ROOM #D,B"]
}

test "a joined word is divided only if no line can hold it" {
  expect lines_of(on_pages([paragraph("a 1~mmmmmmmm")], 8)) == ["  A", "#A", "MMMMMMMM"]
  expect lines_of(on_pages([paragraph("a 1~mmmmmmmmm~a")], 8)) == ["  A", "#A", `MMMMMMM"`, "MM A"]
}

// Each no-break space becomes another space of as many bytes, so that no source moves.
fn unjoined(block: Block) -> Block {
  text = print_of(block, :text)
    .replace("\u{a0}", "\u{85}")
    .replace("\u{2007}", "\u{2003}")
    .replace("\u{202f}", "\u{2003}")

  with_text(block, text)
}

fn check_joins_change_no_word(table: Table, blocks: [Block], shape: Shape) {
  layout = layout_of(shape)
  joined = translate(table, blocks, layout)
  apart = translate(table, blocks.map(unjoined), layout)
  expect words_of(joined) == words_of(apart)
  expect joined.flags.map(flag => Flag { ..flag, page: 0, line: 0 })
    == apart.flags.map(flag => Flag { ..flag, page: 0, line: 0 })
}

test "joining words changes neither their cells nor their flags" (
  drafts: List<Draft>,
  shape: Shape,
) {
  check_joins_change_no_word(sample_table(), drafts.map(block_of), shape)
}

// Generated worksheets seldom have many joins in a row, or ones that just fill a line.
test "every way of joining four short, long or too long words keeps the rules in NOTES.md" {
  set_time_limit(120s)
  table = sample_table()
  words = ["a", "in’", "12345", "mmmmmmmmmmm"]
  gaps = [" ", "\u{a0}"]
  texts = List.filled_by(8.pow(4), code => {
    List
      .filled_by(4, at => code / 8.pow(at) % 8)
      .map(part => gaps[part % 2] + words[part / 2])
      .join("")
  })

  blocks = texts.flat_map(text => {
    [Block.heading(text), :paragraph(text), :question(Question { number: 1, text })]
  })

  shape = Shape { width: each(8, 10, 13, 16), height: 3, has_page_numbers: true }
  for some_blocks in blocks.chunks(24) {
    check_rules(table, some_blocks, shape)
    check_joins_change_no_word(table, some_blocks, shape)
  }
}
