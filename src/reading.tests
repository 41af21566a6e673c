import ./helpers { dots_of, small_table }

fn read_ascii(ascii: Str) -> Text { read_word(small_table(), dots_of(ascii)) }

test "the cells of a to j are digits only in a number" {
  expect ["#a1bcd4ej", "#ca", "#c;a", "#c4;b"].map(read_ascii) == ["1,234.50", "31", "3a", "3.b"]
  expect ["#ck", "#c,b", "#c-a", "@s#4ej"].map(read_ascii) == ["3k", "3B", "3-a", "$.50"]
}

test "capital indicators cover a letter or a run of letters" {
  expect [",!", ",,!", ",,cd,'s", ",,ad-ad"].map(read_ascii) == ["The", "THE", "CDs", "AD-ad"]
  expect read_ascii(",,ad,-,^/e") == "AD—É"
}

test "a cell's meaning depends on its position" {
  expect ["3trol", "a3ord", "note3", "#a3#b"].map(read_ascii)
    == ["control", "accord", "note:", "1:2"]
  expect ["t1m", "tea1", "t1,m"].map(read_ascii) == ["team", "tea,", "teaM"]
  expect ["8", "8why80", ";8"].map(read_ascii) == ["his", `"why?"`, "?"]
  expect ["/", "/op", "f;e", ";e"].map(read_ascii) == ["still", "stop", "fence", "e"]
}

test "a letter is a word only where it stands alone" {
  expect ["x", `"<x">4`, ",,x',s", "x-b"].map(read_ascii) == ["it", "(it).", "IT'S", "it-but"]
  expect ["don't", "x_/b", "x#b", "x'm"].map(read_ascii) == ["don't", "x/b", "x2", "x'm"]
}

test "grade 1 indicators turn contractions off" {
  expect [";,b", ";ab", ";x-x", ";;x-a1b"].map(read_ascii) == ["B", "ab", "x-it", "x-a,b"]
}

test "dots 236 are a question mark in a grade 1 word, and a quote after dots 45" {
  expect [";;8a", ";;a-8", ";;^8a0", "^8a0"].map(read_ascii) == ["?a", "a-?", `"a"`, `"a"`]
}

test "a cell that means nothing is shown as it is" {
  expect ["+", "a#", "a,", ";", ";;a?"].map(read_ascii) == ["⠬", "a⠼", "a⠠", "⠰", "a⠹"]
  expect ["a,4", ",#a", ",,,cat"].map(read_ascii) == ["a⠠.", "⠠1", "⠠CAT"]
  expect [",.p", ",,ab,'4"].map(read_ascii) == ["⠠π", "AB⠠'."]
  expect ["#k", ";;"].map(read_ascii) == ["⠼k", "⠰"]
}

test "nothing is a contraction between a number and the next hyphen" {
  expect ["#d!", "#dk!-!"].map(read_ascii) == ["4⠮", "4k⠮-the"]
}

test "any cells can be read" (cells: List<Dots>) {
  expect read_word(small_table(), cells).is_empty() == cells.is_empty()
}
