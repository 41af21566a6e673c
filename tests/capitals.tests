// Capitals inside a word, with the sample table, in Braille ASCII.

import ./embossing { embossed, read_back }

test "a contraction beside a capital indicator in a word has to be allowed at an end or a start" {
  expect embossed("SeaWorld CliffSide ConEd AWful") == ",SEA,_W ,CLIFF,SIDE ,CON,$ ,,AW,'FUL"
}

test "a word with a capital inside it keeps the contractions that are allowed there" {
  expect embossed("SingAlong TenSpeed Seaworld SEAWORLD") == ",S+,AL;G ,T5,SPE$ ,S1_W ,,S1_W"
}

test "a file reads back whatever contraction it has beside a capital indicator" {
  expect read_back(",S1,_W ,CLI6,SIDE ,3,$ ,,AW,';L") == "SeaWorld CliffSide ConEd AWful"
}

test "a run of capitals is ended before π" {
  expect embossed("ABπ Aπ 2πr") == ",,AB,'.P ,A.P #B.PR"
  expect embossed("THEπCD 2ABπ a,BCπ") == ",,!,'.P,,CD #B,,AB,'.P ;;A1,,BC,'.P"
}

test "a file that doesn't end a run of capitals before π still reads back" {
  expect read_back(",,AB.P") == "ABπ"
}
