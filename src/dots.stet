// The dots of one braille cell, and the ways to write them down.

// Dot n is bit n - 1, as in Unicode's braille patterns. A blank cell is 0.
pub type Dots = u8 where it < 64

// Reads cells written as dot numbers, such as "5-145".
pub fn parse(numbers: Str) -> List<Dots>? {
  var cells = List<Dots>()
  for cell in numbers.split('-') { cells.push(try parse_cell(cell)) }
  cells
}

fn parse_cell(numbers: Str) -> Dots? {
  if numbers.is_empty() { return none }

  var dots: u8 = 0
  for number in numbers.bytes {
    if number is not '1'..='6' { return none }
    dot = u8(1) << (number - '1')
    if (dots & dot) != 0 { return none }  // "11" is a slip, perhaps for "1-1".
    dots |= dot
  }

  Dots.of(dots)
}

pub fn to_unicode(dots: Dots) -> Char {
  Char.of(0x2800 + u32(dots)) else panic("every pattern of dots is a character")
}

// Braille ASCII, which embossers take, has one character for each cell.
const ascii_chart = ` A1B'K2L@CIF/MSP"E3H9O6R^DJG>NTQ,*5<-U8V.%[$+X!&;:4\0Z7(_?W]#Y)=`

pub fn to_ascii(dots: Dots) -> Char { Char(ascii_chart[dots]) }

// Some programs write ` and a to ~ in place of @ and A to ^.
pub fn from_ascii(char: Char) -> Dots? {
  code = try u8.of(Int(char))
  Dots.of(try ascii_chart.bytes.find(if code is '`'..='~' { code - 32 } else { code }))
}
