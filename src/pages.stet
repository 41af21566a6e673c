// Puts lines on pages of a fixed size.

import ./cells { Cell }
import ./lines { Line }
import ./signs

// If pages are numbered, the number has the last line of each to itself.
pub data Layout { cells_per_line: Int, lines_per_page: Int, has_page_numbers: Bool }

// No paper comes near this. It stops a wrong size from filling the memory with blanks.
const max_size = 1000

pub type BadLayout =
  | cells_per_line
  | lines_per_page
  | too_many_pages  // A page's number is longer than a line.

pub fn Layout.check(self) fails BadLayout {
  if not lines.min_width <= @cells_per_line <= max_size { fail :cells_per_line }
  if not 1 + Int(@has_page_numbers) <= @lines_per_page <= max_size { fail :lines_per_page }
}

// Every page has all of its lines, though some may be empty.
pub data Page { lines: List<Line> }

pub spec fn fits(page: Page, layout: Layout) -> Bool {
  page.lines.size == layout.lines_per_page and are_narrow(page.lines, layout)
}

spec fn are_narrow(some_lines: [Line], layout: Layout) -> Bool {
  every line in some_lines { line.cells.size <= layout.cells_per_line }
}

// The lines of one block.
pub data Passage { lines: List<Line>, is_heading: Bool }

type Row { line: Line, stays_with_next: Bool }

pub fn paginate(take passages: List<Passage>, layout: Layout) -> List<Page> fails BadLayout {
  require layout.cells_per_line >= 0, layout.lines_per_page > Int(layout.has_page_numbers)
  proved require every passage in passages { are_narrow(passage.lines, layout) }

  claim succeeds or (layout.has_page_numbers and fails :too_many_pages)
  claim if succeeds {
    every page in result { fits(page, layout) }
  }

  room = layout.lines_per_page - Int(layout.has_page_numbers)
  rows = rows_of(passages)
  groups = group_sizes(rows)
  var pages = List<Page>(), body = List<Line>()
  for at, row in take rows {
    needed = if groups[at] <= room { groups[at] } else { 1 }
    if body.size + needed > room { pages.push(finish(body.take(), pages.size + 1, layout)) }

    // The top of a page sets a heading apart as well as a blank line does.
    if not (body.is_empty() and row.line.cells.is_empty()) { body.push(row.line) }
  }

  if not body.is_empty() { pages.push(finish(body, pages.size + 1, layout)) }
  pages
}

// A heading has a blank line on each side, and stays with the first line after it.
fn rows_of(take passages: List<Passage>) -> List<Row> {
  var rows = List<Row>(), is_after_heading = false
  for passage in take passages {
    if passage.lines.is_empty() { continue }

    if passage.is_heading or is_after_heading {
      rows.push(Row { line: Line { cells: [] }, stays_with_next: is_after_heading })
    }

    Passage { lines: own_lines, is_heading } = take passage
    for line in take own_lines { rows.push(Row { line, stays_with_next: is_heading }) }
    is_after_heading = is_heading
  }

  rows
}

// For each row, returns how many should share a page with it, from itself on.
fn group_sizes(rows: [Row]) -> List<Int> {
  claim result.size == rows.size and every size in result { size >= 1 }

  var sizes = List.filled(rows.size, 1)
  for at in reverse 1..rows.size {
    if rows[at - 1].stays_with_next { sizes[at - 1] += sizes[at] }
  }

  sizes
}

fn finish(take body: List<Line>, number: Int, layout: Layout) -> Page fails BadLayout {
  proved require body.size <= layout.lines_per_page - Int(layout.has_page_numbers)
  proved require layout.cells_per_line >= 0 and are_narrow(body, layout)
  claim if succeeds { fits(result, layout) }

  var page = Page { lines: body }
  page.lines.grow_to(layout.lines_per_page - Int(layout.has_page_numbers), Line { cells: [] })
  if layout.has_page_numbers { page.lines.push(number_line(number, layout.cells_per_line)) }
  page
}

fn number_line(number: Int, width: Int) -> Line fails BadLayout {
  claim if succeeds { result.cells.size == width }

  digits = "{number}".char_list().flat_map(digit => signs.cells_of(digit))
  if 1 + digits.size > width { fail :too_many_pages }

  var line = Line { cells: lines.margin(width - 1 - digits.size) }
  line.cells.push(Cell { dots: signs.number_indicator, role: :page_number, source: none })
  for dots in digits {
    line.cells.push(Cell { dots, role: :page_number, source: none })
  }

  line
}
