// School math as it's embossed with the sample table, in Braille ASCII.

import ../braille { read_cells, translate }
import ../src/cells { Cell, Role }
import ../src/contractions { Table }
import ../src/helpers { anywhere, contraction, dots_of, sample_table, shown }
import ../src/pages { Layout }
import ./embossing { embossed, on_one_line, one_line, read_back }

fn flags_of(print: Str) -> List<Text> {
  on_one_line(print).flags.map(flag => "{flag.print} {flag.read_back} {flag.reason}")
}

fn cells_of(print: Str) -> List<Cell> { copy on_one_line(print).pages[0].lines[0].cells[2..] }
fn roles_of(print: Str) -> List<Role> { cells_of(print).map(cell => cell.role) }

// Shows the cells that lead to each range of bytes.
fn sources_of(print: Str) -> Text {
  cells_of(print)
    .chunks_by(cell => cell.source)
    .map(cells => {
      source = cells[0].source else panic("a cell of text has no source")
      "{shown(cells)} {source.start}-{source.end}"
    })
    .join(", ")
}

test "a root, an angle, an approximation and a dot are just marks" {
  expect embossed("√16 ∠ABC π≈3.14 3·4") == `"%#AF _[,,ABC .P^9#C4AD #C"4#D`
  expect embossed("√.5 √x it≈ 3·a") == `"%#4E "%X IT^9 #C"4A`
}

test "of √, ∠, ≈ and ·, only the dot is a lower sign" {
  expect embossed("in√ in∠ in≈ in·") == `9"% 9_[ 9^9 IN"4`
}

test "an en dash is a dash, even where it's meant as a minus" {
  expect on_one_line("–5 −5").brf().trim() == `,-#E "-#E`
  expect flags_of("–5 −5") == ["–5 —5 typography"]
}

test "a number that's grouped by no-break spaces is several, but one with commas isn't" {
  document = on_one_line("1\u{202f}000\u{a0}000 1,000,000")
  expect document.brf().trim() == "#A #JJJ #JJJ #A1JJJ1JJJ" and document.flags.is_empty()
}

test "a fraction is one number, with dots 34 for its line" {
  expect embossed("½ 2½ ⅒ 3⁵\u{2044}₁₆ ½-inch ¾c 3/4")
    == "#A/B #B#A/B #A/AJ #C#E/AF #A/B-9* #C/D;C #C_/#D"
}

test "each of the eighteen single fractions has its digits" {
  expect embossed("¼ ½ ¾ ⅐ ⅑ ⅒ ⅓ ⅔ ⅕") == "#A/D #A/B #C/D #A/G #A/I #A/AJ #A/C #B/C #A/E"
  expect embossed("⅖ ⅗ ⅘ ⅙ ⅚ ⅛ ⅜ ⅝ ⅞") == "#B/E #C/E #D/E #A/F #E/F #A/H #C/H #E/H #G/H"
  expect flags_of("⅟ ↉") == ["⅟ ⠹ no_sign", "↉ ⠹ no_sign"]
}

test "a fraction is a single character only if one has exactly its digits" {
  expect embossed("⁰¹\u{2044}₂ ¹\u{2044}₂₀ ²\u{2044}₄ ⁰\u{2044}₃") == "#JA/B #A/BJ #B/D #J/C"
  expect embossed("⁰¹²³⁴⁵⁶⁷⁸⁹\u{2044}₀₁₂₃₄₅₆₇₈₉") == "#JABCDEFGHI/JABCDEFGHI"
}

test "a fraction or a slash that reads back in another form is flagged as typography" {
  file = on_one_line("¹/₂ ⁵/₁₆ 5\u{2044}8").brf()
  expect file.trim() == "#A/B #E/AF #E_/#H" and read_back(file) == "½ ⁵\u{2044}₁₆ 5/8"
  expect flags_of("¹/₂ ⁵/₁₆ 5\u{2044}8")
    == ["¹/₂ ½ typography", "⁵/₁₆ ⁵\u{2044}₁₆ typography", "5\u{2044}8 5/8 typography"]
  expect flags_of("¹\u{2044}₁₀ ¹/₂³/₄") == ["¹\u{2044}₁₀ ⅒ typography", "¹/₂³/₄ ½¾ typography"]
}

test "a fraction is a number of its own, even past commas and periods" {
  expect embossed("½5 ½.5 ½,.5 ½½ 2,½") == "#A/B#E #A/B4#E #A/B14#E #A/B#A/B #B1#A/B"
  expect embossed(".½ 3.½ $.½ ½5.5") == "4#A/B #C4#A/B @S4#A/B #A/B#E4E"
}

test "a fraction's digits mark a letter and stop contractions" {
  expect embossed("½.b ½k ⅕th ½-the the½ it½") == "#A/B4;B #A/BK #A/ETH #A/B-! !#A/B IT#A/B"
}

test "a fraction's cells lead to its characters" {
  expect sources_of("2½") == "#b 0-1, #a/b 1-3"
  expect roles_of("2½")
    == [:number_indicator, :digit, :number_indicator, :digit, :fraction_line, :digit]
  expect sources_of("⁵\u{2044}₁₆") == "#e 0-3, / 3-6, a 6-9, f 9-12"
}

test "a word is divided before a fraction and not inside it" {
  file = translate(sample_table(), [:paragraph("12345½")], Layout {
    ..one_line,
    cells_per_line: 10,
  }).brf()

  expect file.words().list() == [`#ABCDE"`, "#A/B"] and read_back(file) == "12345½"
}

test "dots 34 mean nothing in a number that isn't a fraction" {
  expect read_cells(sample_table(), dots_of("#a/ #a/k #a4b/c #a/b/c")) == "1⠌ 1⠌k 1.2⠌3 ½⠌₃"
}

test "raised or lowered print has a level indicator" {
  expect embossed("x² 2³ 10¹² cm² in² H₂O C₆H₁₂O₆ ¹⁴C Na⁺")
    == `X;9#B #B9#C #AJ9#AB CM;9#B 9;9#B ,H;5#B,O ,C;5#F,H5#AB,O5#F ;9#AD,C ,NA;9"6`
}

test "each raised or lowered character has its usual sign" {
  expect embossed("1⁰¹²³⁴⁵⁶⁷⁸⁹⁺⁻") == `#A9<#JABCDEFGHI"6"->`
  expect embossed("1₀₁₂₃₄₅₆₇₈₉₊₋") == `#A5<#JABCDEFGHI"6"->`
}

test "raised or lowered print has no sign unless it's a digit, a plus or a minus" {
  file = on_one_line("√16 ∠ABC π≈3.14 3·4 x²ⁿ").brf()
  expect file.trim() == `"%#AF _[,,ABC .P^9#C4AD #C"4#D ;;X9#B?`
  expect read_back(file) == "√16 ∠ABC π≈3.14 3·4 x²⠹"
  expect flags_of("√16 ∠ABC π≈3.14 3·4 x²ⁿ") == ["x²ⁿ x²⠹ no_sign"]
  expect on_one_line(each("ⁱ", "⁼", "⁽", "₌", "₍", "ₐ", "ª")).flags[0].reason == :no_sign
}

test "a superscript or subscript is grouped unless it's all digits or a single sign" {
  expect embossed("10⁻³ x⁻³ Ca²⁺ SO₄²⁻ x²+y² x²-y²")
    == `#AJ9<"-#C> ;;X9<"-#C> ;;,CA9<#B"6> ,,SO;5#D9<#B"-> X;9#B"6Y9#B ;;X9#B-Y9#B`

  expect embossed("2⁺⁺ 2³⁻¹ 2⁻³₋₃") == `#B9<"6"6> #B9<#C"-#A> #B9<"-#C>5<"-#C>`
}

test "a word is in grade 1 if its scripts would need more than one grade 1 indicator" {
  expect embossed("Na⁺Cl⁻ x⁺₂ 2—x⁻³") == `;;,NA9"6,CL9"- ;;X9"65#B ;;#B,-X9<"-#C>`
  expect embossed("b-x² ?² ½x⁻³ x²-2⁻³") == `;B-X;9#B ;8;9#B #A/BX9<"-#C> X;9#B-#B9<"-#C>`
}

test "a superscript or subscript is a number of its own, and isn't a letter or closing punctuation" {
  expect embossed("x²5 2²,3 ½.5 x²b (1999).² it² in⁺")
    == `X;9#B#E #B9#B1#C #A/B4#E X;9#B;B "<#AIII">49#B IT;9#B IN;9"6`

  expect embossed(".² x².5 x⁺.5 2⁻³.5 2⁻³5") == `4;9#B X;9#B4#E X;9"64#E #B9<"-#C>4#E #B9<"-#C>#E`
}

test "only a script's digits mark a letter and stop contractions" {
  expect embossed("x².b 2⁻³b x²the x⁺the x²-the") == `X;9#B4;B #B9<"-#C>B X;9#BTHE X;9"6! X;9#B-!`
}

test "a fraction takes just the digits on each side of its slash" {
  expect embossed("x²½ ½₃ m²/s 3/₄") == "X;9#B#A/B #A/B5#C M;9#B_/S #C_/5#D"
  expect flags_of("x⁻¹/₂₊ ¹/₂/₃ ²\u{2044}₊₃")
    == ["x⁻¹/₂₊ x⁻½₊ typography", "¹/₂/₃ ½/₃ typography", "²\u{2044}₊₃ ²/₊₃ typography"]
}

test "a fraction is on the line, and never part of a power" {
  expect embossed("x⁻½") == `X;9"-#A/B`
  expect on_one_line("x⁻¹\u{2044}₂").brf().trim() == `X;9"-#A/B`
  expect on_one_line("x¹\u{2044}₂").brf().trim() == "X#A/B"
}

test "an indicator leads to the character after it, but one that closes a group to the last" {
  expect sources_of("10⁻³") == `#a 0-1, j 1-2, 9<"- 2-5, #c> 5-7`
  expect sources_of("x²") == "x 0-1, ;9#b 1-3"
  expect roles_of("10⁻³")[3..] == [
    :level_indicator,
    :grouping_indicator,
    :punctuation,
    :punctuation,
    :number_indicator,
    :digit,
    :grouping_indicator,
  ]
}

test "a file may give a group's indicators their own grade 1 indicators" {
  expect read_back(`X;9;<"-#C> X;9;<"6"6;>`) == "x⁻³ x⁺⁺"
}

test "a level indicator is one only in grade 1, and before what can be raised or lowered" {
  expect read_back("X9#B X5#B") == "xin2 xen2"
  expect read_back("#A9 #A9K #A9<> #A9<#B") == "1⠔ 1⠔k 1⠔⠣⠜ 1⠔⠣2"
}

test "a word is in grade 1 if a table has a contraction with the cells of its math" {
  for (numbers, print, ascii) in [
    ("56-35", "x²", ";;X9#B"),
    ("56", "x₂", ";;X5#B"),
    ("5-235", "x⁺", `;;X9"6`),
    ("5-146", "√x", `;;"%X`),
    ("35", "2²", "#B9#B"),
    ("34", "½", "#A/B"),
  ] {
    table = Table([contraction("zz", numbers, anywhere)])
    document = translate(table, [:paragraph(print)], one_line)
    expect document.brf().trim() == ascii and document.flags.is_empty()
  }
}
