import ./composing { write_block }
import ./helpers { shown, small_table }
import ./worksheet { Question }

fn wrapped(block: Block, width: Size) -> List<Line> {
  of_block(block, write_block(small_table(), block, 0), width)
}

fn laid_out(block: Block, width: Size) -> List<Text> {
  wrapped(block, width).map(line => shown(line.cells))
}

test "a paragraph indents its first line, and fills each to the last cell" {
  expect laid_out(:paragraph("one two a four five six"), 9) == ["  one two", "a four", "five six"]
  expect laid_out(:paragraph(" \n"), 9).is_empty()
}

test "a question's lines hang from its label" {
  question = Question { number: 12, text: "one two four" }
  expect laid_out(:question(question), 10) == ["#ab4 one", "    two", "    four"]
  expect laid_out(:question(Question { number: 0, text: "" }), 10) == ["#j4"]
}

test "a heading is centered, with three blank cells or more on each side" {
  expect laid_out(:heading("one two a"), 12) == ["    one", "   two a"]
}

test "a word is divided only if no line can hold it" {
  expect laid_out(:paragraph("a mmmmmmmm"), 8) == ["  a", "mmmmmmmm"]
  expect laid_out(:paragraph("a mmmmmmmmm a"), 8) == ["  a", `mmmmmmm"`, "mm a"]
}

test "a division keeps a sign with its indicator where there's room" {
  expect laid_out(:paragraph("123abc"), 8) == [`  #abc"`, ";abc"]
  expect laid_out(:heading("É"), 8) == [`   ,"`, `   ^"`, "   /e"]
}

test "a space leads back to the white space that it stands for" {
  [line] = wrapped(:question(Question { number: 1, text: "a \t a" }), 40) else panic("one line")
  expect line.cells.filter(cell => cell.dots == 0).map(cell => (cell.role, cell.source))
    == [(:margin, none), (:space, Source { block: 0, part: :text, start: 1, end: 4 })]
}
