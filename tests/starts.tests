// Contractions that are only for a word's start, with the sample table, in Braille ASCII.

import ./embossing { embossed, read_back }

test "a sign that's only for a start needs a space, a hyphen or a dash before it" {
  expect embossed("agree/disagree O'Connor") == "AGREE_/DISAGREE ,O',CONNOR"
  expect embossed("a.distance f(connect)") == `A4DI/.E F"<CONNECT">`
  expect embossed("re-connect (connect) and/church") == `RE-3NECT "<3NECT"> &_/*UR*`
  expect embossed(`so—["'connect`) == `S,-.<8'3NECT`
}

test "a closing quote may come between a dash and a sign that's only for a start" {
  expect embossed("wait—”connect") == "WAIT,-03NECT"
}

test "a file reads back whatever punctuation is before a sign that's only for a start" {
  expect read_back("AGREE_/4AGREE ,O',3NOR") == "agree/disagree O'Connor"
}
