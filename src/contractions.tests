import ./helpers { anywhere, contraction }

test "the same cells can mean different things in different positions" {
  table = Table([
    contraction("con", "25", Places { start: true }),
    contraction("cc", "25", Places { middle: true }),
  ])

  cells = table.entries[0].cells
  expect Position.all.map(at => table.find_by_cells(cells, at)) == [none, 0, 1, none, none]
  expect table.find_by_letters(['c', 'c'], :middle, _ => true) == 1
  expect table.find_by_letters(['c', 'c'], :start, _ => true) is none
  expect table.find_by_letters(['c', 'c'], :middle, _ => false) is none
  expect table.letter_counts == [2, 3] and table.cell_counts == [1]
}

test "the same cells can't mean two things in one position" {
  but = contraction("but", "12", Places { alone: true })
  expect Table([but, but]) succeeds
  expect Table([but, contraction("by", "12", anywhere)]) fails BadTable {
    entry: 2,
    problem: :same_cells_as(1),
  }
}

// Each of the four bits stands for a place.
fn places_of(bits: Int) -> Places {
  Places {
    alone: (bits & 1) != 0,
    start: (bits & 2) != 0,
    middle: (bits & 4) != 0,
    end: (bits & 8) != 0,
  }
}

test "two meanings for the same cells are refused just when they have a place in common" {
  (first, second) = (each(1..16), each(1..16))
  given = [
    contraction("ing", "346", places_of(first)),
    contraction("ble", "346", places_of(second)),
  ]
  if (first & second) == 0 {
    expect Table(given) succeeds
  } else {
    expect Table(given) fails BadTable { entry: 2, problem: :same_cells_as(1) }
  }
}

test "only a contraction that's allowed anywhere is allowed in an attached word" (places: Places) {
  expect places.allow(:attached) == (places == anywhere)
}

fn problem(given: Contraction) -> Problem? {
  _ = Table([given]) catch e { return e.problem }
  none
}

test "an entry needs letters, cells and a place" {
  expect problem(contraction(each("", "The", "a b", "4th", "it's"), "1", anywhere)) == :not_letters
  expect problem(Contraction { print: "the", cells: [], places: anywhere }) == :no_cells
  expect problem(contraction("the", "2346", Places {})) == :no_places
  expect problem(contraction("été", "5-15", anywhere)) is none
}

test "an entry can't use a cell that always means something else" {
  expect problem(contraction("ble", each("3456", "6-1", "1-36", "1-5"), anywhere)) == :reserved_cell
  expect problem(Contraction { print: "of", cells: [1, 0, 1], places: anywhere }) == :reserved_cell
}
