// School math as it's embossed with the sample table, in Braille ASCII.

import ../braille { Document, read_brf, read_cells, translate }
import ../src/cells { Cell, Role }
import ../src/helpers { dots_of, sample_table, shown }
import ../src/pages { Layout }

const one_line = Layout { cells_per_line: 1000, lines_per_page: 1, has_page_numbers: false }

fn paragraph(print: Str) -> Document { translate(sample_table(), [:paragraph(print)], one_line) }
fn read_back(file: Str) -> Text { read_brf(sample_table(), file, false).trim() }

// Leaves out the indent. The paragraph has to read back as its print, with no flags.
fn embossed(print: Str) -> Text {
  document = paragraph(print)
  expect read_back(document.brf()) == print and document.flags.is_empty()
  document.brf().trim()
}

fn flags_of(print: Str) -> List<Text> {
  paragraph(print).flags.map(flag => "{flag.print} {flag.read_back} {flag.reason}")
}

fn cells_of(print: Str) -> List<Cell> { copy paragraph(print).pages[0].lines[0].cells[2..] }
fn roles_of(print: Str) -> List<Role> { cells_of(print).map(cell => cell.role) }

// Shows the cells that lead to each range of bytes.
fn sources_of(print: Str) -> Text {
  cells_of(print)
    .chunks_by(cell => cell.source)
    .map(cells => {
      source = cells[0].source else panic("a cell of text has no source")
      "{shown(cells)} {source.start}-{source.end}"
    })
    .join(", ")
}

test "a root, an angle, an approximation and a dot are just marks" {
  expect embossed("√16 ∠ABC π≈3.14 3·4") == `"%#AF _[,,ABC .P^9#C4AD #C"4#D`
  expect embossed("√.5 √x it≈ 3·a") == `"%#4E "%X IT^9 #C"4A`
}

test "of those, only the dot is a lower sign" {
  expect embossed("in√ in∠ in≈ in·") == `9"% 9_[ 9^9 IN"4`
}

test "a fraction is one number, with dots 34 for its line" {
  expect embossed("½ 2½ ⅒ 3⁵\u{2044}₁₆ ½-inch ¾c 3/4")
    == "#A/B #B#A/B #A/AJ #C#E/AF #A/B-9* #C/D;C #C_/#D"
}

test "each of the eighteen single fractions has its digits" {
  expect embossed("¼ ½ ¾ ⅐ ⅑ ⅒ ⅓ ⅔ ⅕") == "#A/D #A/B #C/D #A/G #A/I #A/AJ #A/C #B/C #A/E"
  expect embossed("⅖ ⅗ ⅘ ⅙ ⅚ ⅛ ⅜ ⅝ ⅞") == "#B/E #C/E #D/E #A/F #E/F #A/H #C/H #E/H #G/H"
  expect flags_of("⅟ ↉") == ["⅟ ⠹ no_sign", "↉ ⠹ no_sign"]
}

test "a fraction is a single character only if one has exactly its digits" {
  expect embossed("⁰¹\u{2044}₂ ¹\u{2044}₂₀ ²\u{2044}₄ ⁰\u{2044}₃") == "#JA/B #A/BJ #B/D #J/C"
  expect embossed("⁰¹²³⁴⁵⁶⁷⁸⁹\u{2044}₀₁₂₃₄₅₆₇₈₉") == "#JABCDEFGHI/JABCDEFGHI"
}

test "a fraction or a slash that reads back in another form is flagged as typography" {
  file = paragraph("¹/₂ ⁵/₁₆ 5\u{2044}8").brf()
  expect file.trim() == "#A/B #E/AF #E_/#H" and read_back(file) == "½ ⁵\u{2044}₁₆ 5/8"
  expect flags_of("¹/₂ ⁵/₁₆ 5\u{2044}8")
    == ["¹/₂ ½ typography", "⁵/₁₆ ⁵\u{2044}₁₆ typography", "5\u{2044}8 5/8 typography"]
  expect flags_of("¹\u{2044}₁₀ ¹/₂³/₄") == ["¹\u{2044}₁₀ ⅒ typography", "¹/₂³/₄ ½¾ typography"]
}

test "a fraction is a number of its own, even past commas and periods" {
  expect embossed("½5 ½.5 ½,.5 ½½ 2,½") == "#A/B#E #A/B4#E #A/B14#E #A/B#A/B #B1#A/B"
  expect embossed(".½ 3.½ $.½ ½5.5") == "4#A/B #C4#A/B @S4#A/B #A/B#E4E"
}

test "its digits mark a letter and stop contractions" {
  expect embossed("½.b ½k ⅕th ½-the the½ it½") == "#A/B4;B #A/BK #A/ETH #A/B-! !#A/B IT#A/B"
}

test "a fraction's cells lead to its characters" {
  expect sources_of("2½") == "#b 0-1, #a/b 1-3"
  expect roles_of("2½")
    == [:number_indicator, :digit, :number_indicator, :digit, :fraction_line, :digit]
  expect sources_of("⁵\u{2044}₁₆") == "#e 0-3, / 3-6, a 6-9, f 9-12"
}

test "a word is divided before a fraction and not inside it" {
  file = translate(sample_table(), [:paragraph("12345½")], Layout {
    ..one_line,
    cells_per_line: 10,
  }).brf()

  expect file.words().list() == [`#ABCDE"`, "#A/B"] and read_back(file) == "12345½"
}

test "dots 34 mean nothing in a number that isn't a fraction" {
  expect read_cells(sample_table(), dots_of("#a/ #a/k #a4b/c #a/b/c")) == "1⠌ 1⠌k 1.2⠌3 ½⠌₃"
}
