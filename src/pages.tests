import ./helpers { dots_of, shown }

fn passage(texts: [Str], is_heading: Bool = false) -> Passage {
  found = texts.map(text => {
    Line { cells: dots_of(text).map(dots => Cell { dots, role: :letter, source: none }) }
  })

  Passage { lines: found, is_heading }
}

fn heading(texts: [Str]) -> Passage { passage(texts, true) }

// Shows each page as its lines, with a bar between them.
fn paged(passages: [Passage], lines_per_page: Int, has_page_numbers: Bool = false) -> List<Text> {
  paginate(passages, Layout { cells_per_line: 8, lines_per_page, has_page_numbers })
    .map(page => page.lines.map(line => shown(line.cells)).join("|"))
}

test "every page has all its lines, and there's no empty page" {
  expect paged([passage(["a", "b"]), passage(["c"])], 2) == ["a|b", "c|"]
  expect paged([passage(["a", "b"])], 2) == ["a|b"]
  expect paged([passage([]), heading([])], 2).is_empty()
}

test "a page's number ends its last line" {
  expect paged([passage(["a", "b", "c"])], 3, true) == ["a|b|      #a", "c||      #b"]
  expect shown(number_line(9_999_990, 8).cells) == "#iiiiiij"
  expect number_line(10_000_000, 8) fails :too_many_pages
}

test "a heading has a blank line on each side, except at the top of a page" {
  passages = [heading(["h"]), heading(["i"]), passage(["a"]), heading([]), heading(["j"])]
  expect paged(passages, 7) == ["h||i||a||j"]
}

test "a heading isn't left at the foot of a page" {
  passages = [passage(["a"]), heading(["h"]), passage(["b", "c"])]
  expect paged(passages, 5) == ["a||h||b", "c||||"]
  expect paged(passages, 4) == ["a|||", "h||b|c"]
}

test "a heading that no page can hold with its text is still written" {
  expect paged([heading(["h", "i"]), passage(["a"])], 1) == ["h", "i", "a"]
}

fn check(cells_per_line: Int, lines_per_page: Int, has_page_numbers: Bool) {
  Layout { cells_per_line, lines_per_page, has_page_numbers }.check()
}

test "a layout needs room for some text" {
  expect check(each(8, 1000), each(2, 1000), true) succeeds
  expect check(8, 1, false) succeeds
  expect check(8, 1, true) fails :lines_per_page
  expect check(8, each(-1, 0, 1001), false) fails :lines_per_page
  expect check(each(-1, 7, 1001), 25, false) fails :cells_per_line
}
