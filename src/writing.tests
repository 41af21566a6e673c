import ./helpers { shown, symbols_of }

fn uncontracted(print: Str) -> Text { shown(write(symbols_of(print))) }

test "a number has one indicator" {
  expect uncontracted("1,234.50") == "#a1bcd4ej"
  expect uncontracted("10:30") == "#aj3#cj"
  expect uncontracted("3-4") == "#c-#d"
  expect uncontracted("$.50") == "@s#4ej"
  expect uncontracted("p.5") == "p4#e"
}

test "a letter after a digit is marked just when it could be read as one" {
  expect uncontracted("3a") == "#c;a"
  expect uncontracted("3j") == "#c;j"
  expect uncontracted("3k") == "#ck"
  expect uncontracted("3ab") == "#c;ab"
  expect uncontracted("2nd") == "#bnd"
  expect uncontracted("3.b") == "#c4;b"
  expect uncontracted("3,…b") == "#c1444;b"
  expect uncontracted("3B") == "#c,b"
  expect uncontracted("3a4b") == "#c;a#d;b"
  expect uncontracted("3-a") == "#c-a"
}

test uncontracted {
  "Cat"    => ",cat"
  "USA"    => ",,usa"
  "CDs"    => ",,cd,'s"
  "McCoy"  => ",mc,coy"
  "É"      => ",^/e"
  `"Why?"` => "8,why80"
  "?"      => ";8"
  "a☃"     => "a?"
}
