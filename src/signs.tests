test "every printable ASCII character has a sign" {
  for code in 33..127 { expect of_print(Char(u8(code)).lower_ascii()) is not none }
}

test "no character is listed twice" { expect chart.by_print.size == all.size }

test "only a digit shares its cells with another sign" {
  others = all.filter(sign => sign.kind != :digit)
  expect Set.of(others.map(sign => sign.cells)).size == others.size
}

test "a digit's cell reads as that digit, and no other cell does" {
  for sign in all.filter(sign => sign.kind == :digit) {
    expect digit_of(sign.cells[0]) == sign.print
  }

  expect List.filled_by(64, n => Dots(n)).count(cell => digit_of(cell) is not none) == 10
}

test "the alphabet is Braille's" {
  cells = "abcdefghijklmnopqrstuvwxyz".char_list().flat_map(letter => chart.by_print[letter].cells)
  expect Text.from_chars(cells.map(dots.to_unicode)) == "⠁⠃⠉⠙⠑⠋⠛⠓⠊⠚⠅⠇⠍⠝⠕⠏⠟⠗⠎⠞⠥⠧⠺⠭⠽⠵"
}
