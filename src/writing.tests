import ./helpers { anywhere, contraction, sample_table, shown, small_table, symbols_of }

fn uncontracted(print: Str) -> Text { shown(write(Table([]), symbols_of(print))) }

test "a number has one indicator" {
  expect uncontracted("1,234.50") == "#a1bcd4ej"
  expect uncontracted("10:30") == "#aj3#cj"
  expect uncontracted("3-4") == "#c-#d"
  expect uncontracted("$.50") == "@s#4ej"
  expect uncontracted("p.5") == "p4#e"
  expect [".5", ".a5", "...5"].map(uncontracted) == ["#4e", "4a#e", "444#e"]
}

test "a letter after a digit is marked just when it could be read as one" {
  expect uncontracted("3a") == "#c;a"
  expect uncontracted("3j") == "#c;j"
  expect uncontracted("3k") == "#ck"
  expect uncontracted("3ab") == "#c;ab"
  expect uncontracted("2nd") == "#bnd"
  expect uncontracted("3.b") == "#c4;b"
  expect uncontracted("3,…b") == "#c1444;b"
  expect uncontracted("3B") == "#c,b"
  expect uncontracted("3a4b") == "#c;a#d;b"
  expect uncontracted("3-a") == "#c-a"
}

test uncontracted {
  "Cat"    => ",cat"
  "USA"    => ",,usa"
  "CDs"    => ",,cd,'s"
  "McCoy"  => ",mc,coy"
  "É"      => ",^/e"
  `"Why?"` => "8,why80"
  `"a`     => "8a"
  `a-"`    => "a-0"
  "?"      => ";8"
  "a☃"     => ";;a?"
}

fn contracted(print: Str) -> Text { shown(write(small_table(), symbols_of(print))) }

test "a contraction keeps to its places" {
  expect ["eat", "tea", "team"].map(contracted) == ["eat", "tea", "t1m"]
  expect ["ingot", "sing", "singer"].map(contracted) == ["ingot", "s+", "s+er"]
  expect ["con", "control", "bacon"].map(contracted) == ["con", "3trol", "bacon"]
  expect ["but", "butter", "debut"].map(contracted) == ["b", "butter", "debut"]
  expect contracted("décon") == "d^/econ"
}

test "a word sign is used only where the word stands alone" {
  expect ["(it)", "it's", "it'll.", "it-it"].map(contracted) == [`"<x">`, "x's", "x'll4", "x-x"]
  expect ["it/it", "it'm", "it2", ".it"].map(contracted) == ["it_/it", "it'm", "it#b", "4it"]
  expect contracted("and/or") == "&_/or"
}

test "the shortest spelling wins, unless the table has the whole word" {
  expect ["thence", "then", "near", "cone"].map(contracted) == ["?;e", "!n", "ne>", "cone"]
}

test "between spellings that are as good, the one with the longer contraction first wins" {
  table = Table([contraction("ab", "16", anywhere), contraction("bc", "146", anywhere)])
  expect shown(write(table, symbols_of("abc"))) == "*c"
}

test "a contraction doesn't cover a capital indicator" {
  expect ["The", "THE", "tHe", "THe"].map(contracted) == [",!", ",,!", "t,he", ",,?,'e"]
}

test "there are no contractions between a number and the next hyphen" {
  expect ["1st", "4th-best", "3and"].map(contracted) == ["#ast", "#dth-be/", "#c;and"]
  expect ["4the-best", "4(thence)-the"].map(contracted) == ["#dthe-be/", `#d"<thence">-!`]
}

test "a cell leads back to the letters that it stands for" {
  spans = write(small_table(), symbols_of("Thence")).map(cell => {
    (cell.role, Int(cell.source?.start else -1), Int(cell.source?.end else -1))
  })

  expect spans == [
    (:capital_indicator, 0, 1),
    (:contraction(3), 0, 2),
    (:contraction(11), 2, 6),
    (:contraction(11), 2, 6),
  ]
}

test "letters that would be read as another word get a grade 1 indicator" {
  expect ["b", "B.", "(b)", "ab", "x's"].map(contracted) == [";b", ";,b4", `"<;b">`, ";ab", ";x's"]
  expect ["a", "don't", "x/b", "T-chart"].map(contracted) == ["a", "don't", "x_/b", ";,t-*>t"]
}

test "a word is spelled out if its contractions would be misread" {
  expect ["chn", `"his"`].map(contracted) == ["chn", "8his0"]
}

test "a word is in grade 1 if its punctuation would be misread, or it has a placeholder" {
  expect ["a,b", "the:end", ":and", "the☃"].map(contracted)
    == [";;a1b", ";;the3end", ";;3and", ";;the?"]
}

test "in a grade 1 word dots 236 are a question mark, so an opening quote takes two cells" {
  expect ["?☃", "?—a,b", "a,b-?"].map(contracted) == [";;8?", ";;8,-a1b", ";;a1b-8"]
  expect [`"a,b"`, `"☃`, `a,b—"c"`].map(contracted) == [";;^8a1b0", ";;^8?", ";;a1b,-^8c0"]
}

test "a quote faces what it quotes, even after a hyphen or a slash" {
  expect [`"un-",`, `(“re-”)`, `so—".`].map(uncontracted) == ["8un-01", `"<8re-0">`, "so,-04"]
  expect [`"yes"/"no"`, `f("a")`].map(uncontracted) == ["8yes0_/^8no0", `f"<^8a0">`]
  expect [`“"a"”`, `"",`].map(uncontracted) == ["88a00", "801"]
}

test "a table that takes over a letter's cell doesn't change any word" {
  table = Table([contraction("ch", "14", anywhere)])
  expect ["chat", "cat"].map(print => shown(write(table, symbols_of(print)))) == ["cat", ";;cat"]
}

fn in_ueb(print: Str) -> Text {
  table = sample_table()
  print.words().map(word => shown(write(table, symbols_of(word)))).join(" ")
}

test in_ueb {
  "You can't go with the children."  => ",y c't g ) ! *n4"
  "Which question was the hardest?"  => `,: "q 0 ! h>de/8`
  "Find the distance to the station" => ",f9d ! 4t.e to ! /a;n"
  "the office, the coffee, the best" => "! (fice1 ! c(fee1 ! be/"
  "St. Louis, U.S.A."                => ",st4 ,l\\is1 ,u4,s4,a4"
  "5 + x = ?"                        => `#e "6 ;x "7 ;8`
}
