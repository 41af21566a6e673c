import unicode

test "a question's words begin with its label" {
  expect Block.question(Question { number: 12, text: " Café\u{a0}au\n" }).words(3) == [
    Word { print: "12.", source: Source { block: 3, part: :label, start: 0, end: 3 } },
    Word { print: "Café", source: Source { block: 3, part: :text, start: 1, end: 6 } },
    Word { print: "au", source: Source { block: 3, part: :text, start: 8, end: 10 } },
  ]
}

test "the words are all that's between spaces, and each knows where it is" (text: Text) {
  words = Block.paragraph(text).words(0)
  expect words.map(word => word.print[..]) == unicode.words(text)
  for word in words {
    expect text[word.source.start..word.source.end] == word.print
  }
}
