// The writer and the reader share their charts, so a wrong sign would read back as right. These
// tests spell every sign out again, in another notation. Don't generate them from the charts.

import unicode
import ../braille { read_cells, translate }
import ../src/contractions { Table }
import ../src/dots { Dots }
import ../src/helpers { dots_of, sample_table, shown }
import ../src/signs { Kind, Sign }
import ./embossing { one_line }

// Each print is followed by its braille.
const letters = """
  a ⠁  b ⠃  c ⠉  d ⠙  e ⠑  f ⠋  g ⠛  h ⠓  i ⠊  j ⠚  k ⠅  l ⠇  m ⠍
  n ⠝  o ⠕  p ⠏  q ⠟  r ⠗  s ⠎  t ⠞  u ⠥  v ⠧  w ⠺  x ⠭  y ⠽  z ⠵
  á ⠘⠌⠁  à ⠘⠡⠁  â ⠘⠩⠁  ä ⠘⠒⠁  ã ⠘⠻⠁
  é ⠘⠌⠑  è ⠘⠡⠑  ê ⠘⠩⠑  ë ⠘⠒⠑
  í ⠘⠌⠊  ì ⠘⠡⠊  î ⠘⠩⠊  ï ⠘⠒⠊
  ó ⠘⠌⠕  ò ⠘⠡⠕  ô ⠘⠩⠕  ö ⠘⠒⠕  õ ⠘⠻⠕
  ú ⠘⠌⠥  ù ⠘⠡⠥  û ⠘⠩⠥  ü ⠘⠒⠥
  ç ⠘⠯⠉  ñ ⠘⠻⠝
  """

const digits = "0 ⠼⠚  1 ⠼⠁  2 ⠼⠃  3 ⠼⠉  4 ⠼⠙  5 ⠼⠑  6 ⠼⠋  7 ⠼⠛  8 ⠼⠓  9 ⠼⠊"

const marks = """
  ! ⠖   " ⠴   # ⠸⠹  $ ⠈⠎  % ⠨⠴  & ⠈⠯  ' ⠄   ( ⠐⠣  ) ⠐⠜  * ⠐⠔  + ⠐⠖
  , ⠂   - ⠤   . ⠲   / ⠸⠌  : ⠒   ; ⠆   < ⠈⠣  = ⠐⠶  > ⠈⠜  ? ⠦   @ ⠈⠁
  [ ⠨⠣  \\ ⠸⠡  ] ⠨⠜  ^ ⠈⠢  _ ⠨⠤  ` ⠨⠡  \{ ⠸⠣  | ⠸⠳  } ⠸⠜  ~ ⠈⠔
  ¢ ⠈⠉  £ ⠈⠇  € ⠈⠑  ° ⠘⠚  π ⠨⠏  — ⠠⠤  • ⠸⠲
  ± ⠸⠖  × ⠐⠦  ÷ ⠐⠌  − ⠐⠤  ≠ ⠐⠶⠈⠱  ≤ ⠸⠈⠣  ≥ ⠸⠈⠜
  √ ⠐⠩  ∠ ⠸⠪  ≈ ⠘⠔  · ⠐⠲
  """

// Each of these is followed by the print that it's written as.
const lookalikes = "‘ '  ’ '  “ \"  ” \"  \u{2010} -  \u{2011} -  – —  … ...  ___ _"

fn pairs(chart: Str) -> List<(Text, Text)> {
  chart.words().list().chunks(2).map(pair => ("{pair[0]}", "{pair[1]}"))
}

fn cells_of(braille: Str) -> List<Dots> {
  braille.char_list().map(cell => Dots(Int(cell) - 0x2800))
}

// Returns the cells of a paragraph, without its indent.
fn written(table: Table, print: Str) -> List<Dots> {
  translate(table, [:paragraph(print)], one_line).pages[0].lines[0].cells[2..]
    .map(cell => cell.dots)
}

fn check_both_ways(table: Table, print: Str, cells: [Dots]) {
  expect written(table, print) == cells
  expect read_cells(table, cells) == print
}

test "each letter has its sign, in either case" {
  for (print, braille) in pairs(letters) {
    check_both_ways(Table([]), print, cells_of(braille))
    check_both_ways(Table([]), unicode.upper(print), cells_of("⠠{braille}"))
  }
}

// The letter before it keeps a quote or a question mark from opening the word.
test "each digit and mark has its sign" {
  for (print, braille) in pairs(digits) + pairs(marks) {
    check_both_ways(Table([]), "z{print}", cells_of("⠵{braille}"))
  }
}

test "a run of capitals is ended before every small letter that has a sign, and nothing else" {
  for (print, braille) in pairs(letters) + pairs(digits) + pairs(marks) {
    terminator = if print.char_list().all(unicode.is_lower) { "⠠⠄" } else { "" }
    check_both_ways(Table([]), "YZ{print}", cells_of("⠠⠠⠽⠵{terminator}{braille}"))
  }
}

test "only the characters in these charts have signs, and each sign is of the right kind" {
  var found = List<Sign>()
  for code in 0..0x11_0000 {
    char = Char.of(u32(code)) else continue
    if signs.of_print(char) is some(sign) { found.push(sign) }
  }

  for kind in Kind.all {
    chart = match kind {
      :letter => letters
      :digit => digits
      :punctuation => marks
      :unknown => ""
    }

    expect found.filter(sign => sign.kind == kind).map(sign => "{sign.print}")
      == pairs(chart).map(pair => pair.0).sorted()
  }
}

test "a lookalike has the cells of its plain form, and is flagged as typography" {
  table = Table([])
  for (print, plain) in pairs(lookalikes) {
    // After a letter, a straight quote closes.
    cells = if print == "“" { cells_of("⠵⠘⠦") } else { written(table, "z{plain}") }
    expect written(table, "z{print}") == cells
    flags = translate(table, [:paragraph("z{print}")], one_line).flags
    expect flags.map(flag => (flag.read_back, flag.reason)) == [("z{plain}", :typography)]
  }
}

// A word for each entry of tables/sample.txt, followed by its Braille ASCII.
const sample_words = """
  but b  can c  do d  every e  from f  go g  have h  just j  knowledge k  like l  more m  not n
  people p  quite q  rather r  so s  that t  us u  very v  will w  it x  you y  as z
  child *  shall %  this ?  which :  out \\  still /  be 2  enough 5  were 7  his 8  was 0
  and &  for =  of (  the !  with )  high hi<  red r$  her h]  cow c[  car c>  in 9
  day "d  ever "e  father "f  here "h  know "k  lord "l  mother "m  name "n  one "o  part "p
  question "q  right "r  some "s  time "t  under "u  work "w  young "y  there "!  character "*
  through "?  where ":  ought "\\  upon ^u  word ^w  these ^!  those ^?  whose ^:
  cannot _c  had _h  many _m  spirit _s  world _w  their _!
  chip *ip  ship %ip  thud ?ud  whip :ip  loud l\\d  stop /op  pen p5  control 3trol  dismay 4may
  team t1m  rabbit ra2it  accept a3ept  muffle mu6le  foggy fo7y  sing s+
  sound s.d  dance d.e  vision vi.n  bless b.s  count c.t
  fence f;e  song s;g  useful use;l  nation na;n  sadness sad;s  moment mo;t  city c;y
  about ab  above abv  across acr  after af  again ag  against ag/  almost alm  already alr  also al
  always alw  because 2c  before 2f  behind 2h  below 2l  between 2t  braille brl  children *n
  could cd  first f/  friend fr  good gd  great grt  him hm  its xs  letter lr  little ll  much m*
  must m/  said sd  should %d  such s*  today td  together tgr  would wd  your yr
  begin 2g9  become 2come  belong 2l;g  cone c"o  cones c"os  dish di%  dishes di%es  disk disk
  """

test "each entry of the sample table has its sign" {
  table = sample_table()
  words = pairs(sample_words)
  for (print, ascii) in words { check_both_ways(table, print, dots_of(ascii)) }

  document = translate(table, [:paragraph(words.map(pair => pair.0).join(" "))], one_line)
  roles = document.pages[0].lines[0].cells.map(cell => cell.role)
  for index in 0..table.entries.size { expect roles.has(:contraction(index)) }
}
