// Questions and paragraphs as they're embossed with the sample table, in Braille ASCII.

import ./embossing { lines_of, on_pages, paragraph, question }

test "directions after a question don't look like more of it" {
  asked = "Which of the animals in the picture can fly?"
  directions = "Skip this page if you were away."
  first = "#A4 ,: ( ! ANIMALS 9 ! PICTURE C FLY8"
  expect lines_of(on_pages([question(1, "{asked} {directions}")], 40))
    == [first, "    ,SKIP ? PAGE IF Y 7 AWAY4"]

  expect lines_of(on_pages([question(1, asked), paragraph(directions)], 40))
    == [first, "  ,SKIP ? PAGE IF Y 7 AWAY4"]
}

test "a paragraph keeps its indent, even if that divides its first word" {
  expect lines_of(on_pages([paragraph("mmmmmmmm mmmmmmmm")], 8)) == [`  MMMMM"`, "MMM", "MMMMMMMM"]
}

test "a question's divided word goes on after four blanks" {
  expect lines_of(on_pages([question(2, "Spell xylophones.")], 12))
    == ["#B4 ,SPELL", `    XYLOPH"`, `    "OS4`]
}
