import ./helpers { symbols_of }

test "capitals are marked where they begin, and where lower case follows a run of them" {
  found = symbols_of("AbCDs-EF.")
  marks = List.filled_by(found.size, at => mark_at(found, at))
  expect marks == [:capital, none, :capitals, none, :capitals_end, none, :capitals, none, none]
}
