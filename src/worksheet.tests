import unicode

test "a question's words begin with its label" {
  expect Block.question(Question { number: 12, text: " Café\u{a0}au\n" }).words(3) == [
    Word { print: "12.", source: Source { block: 3, part: :label, start: 0, end: 3 } },
    Word { print: "Café", source: Source { block: 3, part: :text, start: 1, end: 6 } },
    Word {
      print: "au",
      source: Source { block: 3, part: :text, start: 8, end: 10 },
      is_joined: true,
    },
  ]
}

test "the words are all that's between spaces, and each knows where it is" (text: Text) {
  words = Block.paragraph(text).words(0)
  expect words.map(word => word.print[..]) == unicode.words(text).filter(word => {
    word.char_list().any(char => char is not '\u{ad}' | '\u{200b}' | '\u{2060}' | '\u{feff}')
  })

  for word in words {
    expect text[word.source.start..word.source.end] == word.print
  }
}

fn joins_in(block: Block) -> List<Bool> { block.words(0).map(word => word.is_joined) }

test "words are joined by one or more no-break spaces" {
  gap = each("\u{a0}", "\u{2007}", "\u{202f}", "\u{202f}\u{a0}\u{2007}")
  expect joins_in(:paragraph("a{gap}b{gap}c d")) == [false, true, true, false]
}

test "white space that isn't a no-break space undoes a join, wherever it is in the gap" {
  for code in 0..=0x3000 {
    char = Char.of(u32(code)) else panic("not a character")
    if not char.is_space() or code is 0xa0 | 0x2007 | 0x202f { continue }

    for gap in ["{char}", "{char}\u{a0}", "\u{a0}{char}", "\u{a0}{char}\u{a0}"] {
      expect joins_in(:paragraph("a{gap}b")) == [false, false]
    }
  }
}

test "a no-break space at either end of a text joins nothing, not even a question's label" {
  text = "\u{a0}a b\u{a0}"
  expect joins_in(:heading(text)) == [false, false]
  expect joins_in(:question(Question { number: 1, text })) == [false, false, false]
}
