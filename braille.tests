import ./src/helpers { dots_of, small_table }
import ./src/worksheet { Question, Source }

const small_page = Layout { cells_per_line: 16, lines_per_page: 5, has_page_numbers: true }

test "a worksheet becomes an embosser's file" {
  blocks: List<Block> = [
    :heading("The Sea"),
    :paragraph("Read about it and then start."),
    :question(Question { number: 1, text: "Is 3a near 4B?" }),
  ]

  pages = [
    ["    ,! ,SEA", "", "  ,R1D AB X & !N", "/>T4", "              #A"],
    ["#A4 ,IS #C;A NE>", "    #D,B8", "", "", "              #B"],
  ]

  expected = pages.map(page => page.join("\r\n") + "\r\n\u{c}").join("")
  expect translate(small_table(), blocks, small_page).brf() == expected
}

test "a number goes on across lines and pages, and a letter after it is still marked" {
  layout = Layout { cells_per_line: 8, lines_per_page: 2, has_page_numbers: true }
  document = translate(small_table(), [:paragraph("1234,567,890.12ab")], layout)
  expect document.brf().words().list() == [`#ABCD"`, "#A", `1EFG1HI"`, "#B", "J4AB;AB", "#C"]
  expect document.flags.is_empty()
}

test "a worksheet with no words has no pages" {
  expect translate(small_table(), [], small_page).pages.is_empty()
  expect translate(small_table(), [:heading(""), :paragraph(" ")], small_page).brf() == ""
}

test "a bad layout is refused" {
  expect translate(small_table(), [], Layout {
    ..small_page,
    cells_per_line: 7,
  }) fails :cells_per_line
}

test "a flag says what the word became, why, and where it is in print and in braille" {
  blocks: List<Block> = [
    :paragraph("It’s a long way to the last line of page one, so"),
    :question(Question { number: 2, text: "add ☃" }),
  ]

  expect translate(small_table(), blocks, small_page).flags == [
    Flag {
      print: "It’s",
      read_back: "It's",
      reason: :typography,
      source: Source { block: 0, part: :text, start: 0, end: 6 },
      page: 1,
      line: 1,
    },
    Flag {
      print: "☃",
      read_back: "⠹",
      reason: :no_sign,
      source: Source { block: 1, part: :text, start: 4, end: 7 },
      page: 2,
      line: 1,
    },
  ]
}

test "a word with no sign is flagged, even if its placeholder reads back as its print" {
  flags = translate(small_table(), [:paragraph("Is ⠹ a sign? (⠹)")], small_page).flags
  expect flags.map(flag => (flag.print, flag.reason)) == [("⠹", :no_sign), ("(⠹)", :no_sign)]
}

test "an embosser's file reads back line for line" {
  file = "  ,! ,SEA\r\n\r\n#A4 #ABC\"\r\n     #A\r\n\u{c}  DE;A x\n     #B\n"
  expect read_brf(small_table(), file, true) == "The Sea\n\n1. 12345a\n1\n\u{c}it\n2\n\u{c}"
  expect read_brf(small_table(), "", true) == ""
}

test "a continuation indicator with nothing after it is shown" {
  expect read_brf(small_table(), "CAT\"\r\n\u{c}", false) == "cat⠐\n\u{c}"
}

test "a file that isn't braille is refused" {
  expect read_brf(small_table(), "A\u{c}B\nC\tD", false) fails NotBraille { page: 2, line: 2 }
}

test "a line of cells reads back" {
  expect read_cells(small_table(), dots_of("  ,x's  #c;a4 ")) == "It's 3a."
}
