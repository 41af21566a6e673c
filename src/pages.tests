import ./helpers { dots_of, shown }

fn passage(texts: [Str], is_heading: Bool = false) -> Passage {
  found = texts.map(text => {
    Line { cells: dots_of(text).map(dots => Cell { dots, role: :letter, source: none }) }
  })

  Passage { lines: found, is_heading }
}

fn heading(texts: [Str]) -> Passage { passage(texts, true) }

// Shows each page as its lines, with a bar between them.
fn paged(passages: [Passage], lines_per_page: Int, has_page_numbers: Bool = false) -> List<Text> {
  paginate(passages, Layout { cells_per_line: 8, lines_per_page, has_page_numbers })
    .map(page => page.lines.map(line => shown(line.cells)).join("|"))
}

test "every page has all its lines, and there's no empty page" {
  expect paged([passage(["a", "b"]), passage(["c"])], 2) == ["a|b", "c|"]
  expect paged([passage(["a", "b"])], 2) == ["a|b"]
  expect paged([passage([]), heading([])], 2).is_empty()
}

test "a page's number ends its last line" {
  expect paged([passage(["a", "b", "c"])], 3, true) == ["a|b|      #a", "c||      #b"]
  expect shown(number_line(9_999_990, 8).cells) == "#iiiiiij"
  expect number_line(10_000_000, 8) fails :too_many_pages
}

test "a heading has a blank line on each side, except at the top of a page" {
  passages = [heading(["h"]), heading(["i"]), passage(["a"]), heading([]), heading(["j"])]
  expect paged(passages, 7) == ["h||i||a||j"]
}

test "a heading isn't left at the foot of a page" {
  passages = [passage(["a"]), heading(["h"]), passage(["b", "c"])]
  expect paged(passages, 5) == ["a||h||b", "c||||"]
  expect paged(passages, 4) == ["a|||", "h||b|c"]
}

test "a heading that no page can hold with its text is still written" {
  expect paged([heading(["h", "i"]), passage(["a"])], 1) == ["h", "i", "a"]
}

test "headings in a row stay together, or as many of the last ones as a page can hold" {
  passages = [passage(["a"]), heading(["h"]), heading(["i"]), passage(["b"])]
  expect paged(passages, 5) == ["a||||", "h||i||b"]
  expect paged(passages, 4) == ["a||h|", "i||b|"]
}

// A line of text, and where it was put.
type Placed { passage: Int, is_heading: Bool, page: Int, line: Int }

fn placed(passages: [Passage], room: Int) -> List<Placed> {
  owners = List.filled_by(passages.size, at => List.filled(passages[at].lines.size, at)).flatten()
  layout = Layout { cells_per_line: 8, lines_per_page: room + 1, has_page_numbers: true }
  var found = List<Placed>()
  for page_index, page in paginate(passages, layout) {
    expect not page.lines[0].cells.is_empty()
    for at, line in page.lines[..room] {
      if line.cells.is_empty() { continue }

      owner = owners[found.size]
      found.push(Placed {
        passage: owner,
        is_heading: passages[owner].is_heading,
        page: page_index,
        line: at,
      })
    }
  }

  expect found.size == owners.size
  found
}

// How far below one line the next one is, if they share a page.
fn distance(above: Placed, below: Placed) -> Int {
  if above.passage != below.passage and (above.is_heading or below.is_heading) { 2 } else { 1 }
}

// The lines that it takes to hold this line and, if it's a heading's, all up to the next text.
fn height_with_text(lines: [Placed]) -> Int {
  if lines.size == 1 or not lines[0].is_heading { return 1 }
  distance(lines[0], lines[1]) + height_with_text(lines[1..])
}

test "in every small worksheet, a page ends only when it's full or would part a heading from its text" {
  choices = [
    passage([]),
    passage(["a"]),
    passage(["a", "a", "a"]),
    heading(["h"]),
    heading(["h", "h"]),
  ]
  for code in 0..625 {
    passages = List.filled_by(4, at => choices[code / 5.pow(at) % 5])
    for room in 1..=8 {
      lines = placed(passages, room)
      for at in 1..lines.size {
        (above, below) = (lines[at - 1], lines[at])
        line = above.line + distance(above, below)
        height = height_with_text(lines[at..])
        if line + (if height <= room { height } else { 1 }) <= room {
          expect (below.page, below.line) == (above.page, line)
        } else {
          expect (below.page, below.line) == (above.page + 1, 0)
          expect not above.is_heading or height_with_text(lines[at - 1..]) > room
        }
      }
    }
  }
}

fn check(cells_per_line: Int, lines_per_page: Int, has_page_numbers: Bool) {
  Layout { cells_per_line, lines_per_page, has_page_numbers }.check()
}

test "a layout needs room for some text" {
  expect check(each(8, 1000), each(2, 1000), true) succeeds
  expect check(8, 1, false) succeeds
  expect check(8, 1, true) fails :lines_per_page
  expect check(8, each(-1, 0, 1001), false) fails :lines_per_page
  expect check(each(-1, 7, 1001), 25, false) fails :cells_per_line
}
