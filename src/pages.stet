// Puts lines on pages of a fixed size.

import ./cells { Cell }
import ./flow
import ./lines { Line }
import ./signs

// If pages are numbered, the number has the last line of each to itself.
pub data Layout { cells_per_line: Int, lines_per_page: Int, has_page_numbers: Bool }

// No paper comes near this. It stops a wrong size from filling the memory with blanks.
const max_size = 1000

pub type BadLayout =
  | cells_per_line
  | lines_per_page
  | too_many_pages  // A page's number is longer than a line.

pub fn Layout.check(self) fails BadLayout {
  if not lines.min_width <= @cells_per_line <= max_size { fail :cells_per_line }
  if not 1 + Int(@has_page_numbers) <= @lines_per_page <= max_size { fail :lines_per_page }
}

// Every page has all of its lines, though some may be empty.
pub data Page { lines: List<Line> }

pub spec fn fits(page: Page, layout: Layout) -> Bool {
  page.lines.size == layout.lines_per_page and are_narrow(page.lines, layout)
}

spec fn are_narrow(some_lines: [Line], layout: Layout) -> Bool {
  every line in some_lines { line.cells.size <= layout.cells_per_line }
}

// What a reader meets in going through some pages, and passing over their numbers.
pub spec fn flow_of(pages: [Page], layout: Layout) -> [Cell] {
  pages.flat_map(page => flow.of(text_lines(page, layout)))
}

spec fn text_lines(page: Page, layout: Layout) -> [Line] {
  page.lines[..max(page.lines.size - Int(layout.has_page_numbers), 0)]
}

pub spec fn lines_of(pages: [Page]) -> [Line] { pages.flat_map(page => page.lines) }

// Whether the cells that `flow_of` passes over or replaces have the right roles and sources.
pub spec fn has_true_gaps(page: Page, layout: Layout) -> Bool {
  flow.have_true_gaps(text_lines(page, layout))
    and if layout.has_page_numbers and page.lines.last() is some(line) { has_no_print(line) }
}

spec fn has_no_print(line: Line) -> Bool {
  every cell in line.cells { cell.role is :margin | :page_number and cell.source is none }
}

// The lines of one block.
pub data Passage { lines: List<Line>, is_heading: Bool }

pub spec fn flow_of_passages(passages: [Passage]) -> [Cell] {
  passages.flat_map(passage => flow.of(passage.lines))
}

type Row { line: Line, stays_with_next: Bool }

spec fn flow_of_rows(rows: [Row]) -> [Cell] { rows.flat_map(row => flow.along(row.line.cells)) }

pub fn paginate(take passages: List<Passage>, layout: Layout) -> List<Page> fails BadLayout {
  require layout.cells_per_line >= 0, layout.lines_per_page > Int(layout.has_page_numbers)
  proved require every passage in passages { are_narrow(passage.lines, layout) }
  proved require every passage in passages { flow.have_true_gaps(passage.lines) }

  claim succeeds
    or (layout.has_page_numbers and layout.cells_per_line < 20 and fails :too_many_pages)
  claim if succeeds {
    every page in result { fits(page, layout) }
  }

  claim if succeeds { flow_of(result, layout) == flow_of_passages(old passages) }
  claim if succeeds {
    every page in result { has_true_gaps(page, layout) }
  }

  claim if succeeds {
    every passage in old passages { lines.are_among(passage.lines, lines_of(result)) }
  }

  room = layout.lines_per_page - Int(layout.has_page_numbers)
  rows = rows_of(passages)
  groups = group_sizes(rows)
  var pages = List<Page>(), body = List<Line>()
  spec all_rows = rows
  for at, row in take rows {
    invariant flow_of(pages, layout) + flow.of(body) == flow_of_rows(all_rows[..at])
    invariant body.size <= room and are_narrow(body, layout) and flow.have_true_gaps(body)
    invariant every page in pages { fits(page, layout) and has_true_gaps(page, layout) }
    invariant every done in all_rows[..at] {
      done.line.cells.is_empty() or body.has(done.line) or lines_of(pages).has(done.line)
    }

    needed = if groups[at] <= room { groups[at] } else { 1 }
    if body.size + needed > room { pages.push(finish(body.take(), pages.size + 1, layout)) }

    // The top of a page sets a heading apart as well as a blank line does.
    if not (body.is_empty() and row.line.cells.is_empty()) { body.push(row.line) }
  }

  if not body.is_empty() { pages.push(finish(body, pages.size + 1, layout)) }
  pages
}

// A heading has a blank line on each side, and stays with the first line after it.
fn rows_of(take passages: List<Passage>) -> List<Row> {
  claim flow_of_rows(result) == flow_of_passages(old passages)
  claim every row in result {
    row.line.cells.is_empty() or any passage in old passages { passage.lines.has(row.line) }
  }

  claim every passage in old passages {
    every line in passage.lines {
      any row in result { row.line == line }
    }
  }

  var rows = List<Row>(), is_after_heading = false
  for at, passage in take passages {
    // The blank lines add nothing that a reader meets.
    invariant flow_of_rows(rows) == flow_of_passages((old passages)[..at])

    if passage.lines.is_empty() { continue }

    if passage.is_heading or is_after_heading {
      rows.push(Row { line: Line { cells: [] }, stays_with_next: is_after_heading })
    }

    Passage { lines: own_lines, is_heading } = take passage
    spec (before, all_lines) = (flow_of_rows(rows), own_lines)
    for count, line in take own_lines {
      invariant flow_of_rows(rows) == before + flow.of(all_lines[..count])

      rows.push(Row { line, stays_with_next: is_heading })
    }

    is_after_heading = is_heading
  }

  rows
}

// For each row, returns how many should share a page with it, from itself on.
fn group_sizes(rows: [Row]) -> List<Int> {
  claim result.size == rows.size and every size in result { size >= 1 }

  var sizes = List.filled(rows.size, 1)
  for at in reverse 1..rows.size {
    if rows[at - 1].stays_with_next { sizes[at - 1] += sizes[at] }
  }

  sizes
}

fn finish(take body: List<Line>, number: Int, layout: Layout) -> Page fails BadLayout {
  proved require number > 0
  proved require body.size <= layout.lines_per_page - Int(layout.has_page_numbers)
  proved require layout.cells_per_line >= 0 and are_narrow(body, layout)
  proved require flow.have_true_gaps(body)
  claim succeeds
    or (layout.has_page_numbers and layout.cells_per_line < 20 and fails :too_many_pages)
  claim if succeeds { fits(result, layout) and has_true_gaps(result, layout) }
  claim if succeeds { flow.of(text_lines(result, layout)) == flow.of(old body) }
  claim if succeeds { (old body).is_prefix_of(result.lines) }

  var page = Page { lines: body }
  page.lines.grow_to(layout.lines_per_page - Int(layout.has_page_numbers), Line { cells: [] })
  spec filled = page.lines
  prove flow.of(filled) == flow.of(old body)
  if layout.has_page_numbers { page.lines.push(number_line(number, layout.cells_per_line)) }
  page
}

fn number_line(number: Int, width: Int) -> Line fails BadLayout {
  claim fails == ("{number}".size >= width)
  claim if number > 0 and width >= 20 { succeeds }
  claim if succeeds { result.cells.size == width and has_no_print(result) }

  proof if number > 0 { number_reads_back(number, 0) }
  digits = "{number}"
  if 1 + digits.size > width { fail :too_many_pages }

  var line = Line { cells: lines.margin(width - 1 - digits.size) }
  line.cells.push(Cell { dots: signs.number_indicator, role: :page_number, source: none })
  for digit in digits.bytes {
    line.cells.push(Cell { dots: signs.cells_of(Char(digit))[0], role: :page_number, source: none })
  }

  line
}
