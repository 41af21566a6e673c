import ./helpers { symbols_of }

fn plain(print: Str) -> Text { plain_print(symbols_of(print)) }

test plain {
  "Élan,"      => "Élan,"
  "“It’s–so…”" => "\"It's—so...\""
  "a____b_"    => "a_b_"
}

test "a symbol knows the bytes that it came from" {
  spans = symbols_of("é___…").map(symbol => (Int(symbol.source.start), Int(symbol.source.end)))
  expect spans == [(0, 2), (2, 5), (5, 8), (5, 8), (5, 8)]
}

test "a character that only resembles a capital has no sign" {
  expect symbols_of(each("\u{212a}", "İ", "Π"))[0].kind == :unknown
}

test "a symbol is after a number until a hyphen, which also gives the word a new opening" {
  found = symbols_of("(3rd-a")
  expect found.map(symbol => symbol.is_at_opening) == [true, true, false, false, false, true]
  expect found.map(symbol => symbol.is_after_number) == [false, false, true, true, true, false]
}
