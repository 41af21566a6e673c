import ./src/helpers { small_table }
import ./src/worksheet { Question }

const small_page = Layout { cells_per_line: 16, lines_per_page: 5, has_page_numbers: true }

test "a worksheet becomes an embosser's file" {
  blocks: List<Block> = [
    :heading("The Sea"),
    :paragraph("Read about it and then start."),
    :question(Question { number: 1, text: "Is 3a near 4B?" }),
  ]

  pages = [
    ["    ,! ,SEA", "", "  ,R1D AB X & !N", "/>T4", "              #A"],
    ["#A4 ,IS #C;A NE>", "  #D,B8", "", "", "              #B"],
  ]

  expected = pages.map(page => page.join("\r\n") + "\r\n\u{c}").join("")
  expect translate(small_table(), blocks, small_page).brf() == expected
}

test "a worksheet with no words has no pages" {
  expect translate(small_table(), [], small_page).pages.is_empty()
  expect translate(small_table(), [:heading(""), :paragraph(" ")], small_page).brf() == ""
}

test "a bad layout is refused" {
  expect translate(small_table(), [], Layout {
    ..small_page,
    cells_per_line: 7,
  }) fails :cells_per_line
}
