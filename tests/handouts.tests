// Paragraphs as they're embossed with the sample table, in Braille ASCII.

import ./embossing { embossed, read_back }

test "a lower sign isn't used for a whole word that touches any punctuation but a bracket" {
  expect embossed(`It was. his? were, enough. would-be "Was"`)
    == `,X WAS4 HIS8 W]E1 5\<4 WD-BE 8,WAS0`

  expect embossed("was (his).") == `0 "<8">4`
}

test "the last contraction is written letter by letter if all of a word's signs would be lower" {
  expect embossed(`in. In, "in" disin`) == "IN4 ,IN1 8IN0 4IN"
  expect embossed(`in-in in—in in+`) == `9-IN 9,-IN IN"6`
  expect embossed("in (in) check-in.") == `9 "<9"> *ECK-94`
}

test "a file that has a lower sign beside punctuation still reads back" {
  expect read_back(",X 04") == "It was."
  expect read_back("88 WD-2 94 49") == "his? would-be in. disin"
}

test "a sign that's only for a start needs a space, a hyphen or a dash before it" {
  expect embossed("agree/disagree O'Connor") == "AGREE_/DISAGREE ,O',CONNOR"
  expect embossed("a.distance f(connect)") == `A4DI/.E F"<CONNECT">`
  expect embossed("re-connect (connect) and/church") == `RE-3NECT "<3NECT"> &_/*UR*`
  expect embossed(`so—["'connect`) == `S,-.<8'3NECT`
}

test "a closing quote may come before a word's start too" {
  expect embossed("wait—”connect") == "WAIT,-03NECT"
}

test "a file that has such a sign after other punctuation still reads back" {
  expect read_back("AGREE_/4AGREE ,O',3NOR") == "agree/disagree O'Connor"
}

test "a curly quote faces as it does in print" {
  expect embossed("said:“Stop” wait—”she") == "SAID3^8,/OP0 WAIT,-0%E"
  expect embossed("“ a ” ”a“") == ";;^8 A ;;0 0A^8"
}

test "a straight quote's direction is guessed, and a curly one counts as the way that it faces" {
  expect embossed(`said:"Hi"`) == "SAID30,HI0"
  expect embossed(`a:“un-"a ”a/"a`) == "A3^8UN-0A 0A_/^8A"
  expect embossed(`a/"...” "“a”"s ”".`) == "A_/^84440 88A00S ;;004"
}

test "a contraction beside a capital indicator in a word has to be allowed at an end or a start" {
  expect embossed("SeaWorld CliffSide ConEd AWful") == ",SEA,_W ,CLIFF,SIDE ,CON,$ ,,AW,'FUL"
}

test "other contractions in such words are still used" {
  expect embossed("SingAlong TenSpeed Seaworld SEAWORLD") == ",S+,AL;G ,T5,SPE$ ,S1_W ,,S1_W"
}

test "a file that has any contraction beside such an indicator still reads back" {
  expect read_back(",S1,_W ,CLI6,SIDE ,3,$ ,,AW,';L") == "SeaWorld CliffSide ConEd AWful"
}

test "a run of capitals is ended before π" {
  expect embossed("ABπ Aπ 2πr") == ",,AB,'.P ,A.P #B.PR"
  expect embossed("THEπCD 2ABπ a,BCπ") == ",,!,'.P,,CD #B,,AB,'.P ;;A1,,BC,'.P"
}

test "a file that doesn't end the run there still reads back" {
  expect read_back(",,AB.P") == "ABπ"
}
