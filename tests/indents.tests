// Questions and paragraphs as they're embossed with the sample table, in Braille ASCII.

import ../braille { translate }
import ../src/helpers { sample_table }
import ../src/pages { Layout }
import ../src/worksheet { Block, Question }

fn question(number: Size, text: Str) -> Block { :question(Question { number, text }) }

// Leaves out the empty lines at the end of the page.
fn lines_of(blocks: [Block], cells_per_line: Int) -> List<Text> {
  layout = Layout { cells_per_line, lines_per_page: 25, has_page_numbers: false }
  translate(sample_table(), blocks, layout).brf().trim_end().lines().map(line => "{line}")
}

test "directions after a question don't look like more of it" {
  asked = "Which of the animals in the picture can fly?"
  directions = "Skip this page if you were away."
  first = "#A4 ,: ( ! ANIMALS 9 ! PICTURE C FLY8"
  expect lines_of([question(1, "{asked} {directions}")], 40)
    == [first, "    ,SKIP ? PAGE IF Y 7 AWAY4"]

  expect lines_of([question(1, asked), :paragraph(directions)], 40)
    == [first, "  ,SKIP ? PAGE IF Y 7 AWAY4"]
}

test "a paragraph keeps its indent, even if that divides its first word" {
  expect lines_of([:paragraph("mmmmmmmm mmmmmmmm")], 8) == [`  MMMMM"`, "MMM", "MMMMMMMM"]
}

test "a question's divided word goes on after four blanks" {
  expect lines_of([question(2, "Spell xylophones.")], 12)
    == ["#B4 ,SPELL", `    XYLOPH"`, `    "OS4`]
}
