test "dot numbers are read in any order" {
  expect parse("1") == [1]
  expect parse("5-145") == [0b010000, 0b011001]
  expect parse("654321") == [63]
}

test "anything but dot numbers is refused" {
  expect parse(each("", "0", "7", "11", "1-", "-1", "1--2", "1 2", "a")) is none
}

test "a cell has only six dots" { expect Dots.of(63) == 63 and Dots.of(64) is none }

test to_unicode {
  0        => '\u{2800}'
  0b011001 => '⠙'
  63       => '⠿'
}

test to_ascii {
  0        => ' '
  0b011001 => 'D'
  0b111100 => '#'
  0b110011 => '\\'
  63       => '='
}

// The file is written and read by one chart, so reading it back can't show a slip in that chart.
// These are the cells that glibc's `iconv -f BRF` gives for the characters from the space to _.
test "each character of Braille ASCII is the cell that an embosser makes of it" {
  embossed = "\u{2800}⠮⠐⠼⠫⠩⠯⠄⠷⠾⠡⠬⠠⠤⠨⠌⠴⠂⠆⠒⠲⠢⠖⠶⠦⠔⠱⠰⠣⠿⠜⠹⠈⠁⠃⠉⠙⠑⠋⠛⠓⠊⠚⠅⠇⠍⠝⠕⠏⠟⠗⠎⠞⠥⠧⠺⠭⠽⠵⠪⠳⠻⠘⠸".char_list()
  at = each(0..64)
  (ascii, dots) = (Char(u8(32 + at)), Dots(Int(embossed[at]) - 0x2800))
  expect to_ascii(dots) == ascii and from_ascii(ascii) == dots
}

test "the characters from ` to ~ are read as those from @ to ^" {
  code = each(96..127)
  expect from_ascii(Char(u8(code))) == from_ascii(Char(u8(code - 32)))
}

test "Braille ASCII reads back in either case" {
  dots = Dots(each(0..64))
  expect from_ascii(to_ascii(dots)) == dots
  expect from_ascii(to_ascii(dots).lower_ascii()) == dots
}

test "a control character or an accented letter isn't Braille ASCII" {
  expect from_ascii(each('\t', '\u{7f}', 'é')) is none
}
