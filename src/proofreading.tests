import ./helpers { dots_of, small_table, word_of }

test "a divided word is joined across lines and pages, and a page's number isn't a word" {
  sheets = [[`  a  bc"`, `de"`, "", "  #a"], ["  f g", "  #b"]].map(lines => Sheet {
    lines: lines.map(dots_of),
  })

  expect words_on(sheets, true) == [
    Embossed { cells: dots_of("a"), page: 1, line: 1 },
    Embossed { cells: dots_of("bcdef"), page: 1, line: 1 },
    Embossed { cells: dots_of("g"), page: 2, line: 1 },
  ]
}

test "cells that say something else are flagged as misread" {
  found =
    ["#ca", "#c;a", "b", "cat"].map(ascii => Embossed { cells: dots_of(ascii), page: 1, line: 1 })
  flags = find_flags(small_table(), ["3a", "3a", "b", "Cat"].map(word_of), found)
  expect flags.map(flag => "{flag.print} {flag.read_back}") == ["3a 31", "b but", "Cat cat"]
  expect flags.all(flag => flag.reason == :misread)
}
