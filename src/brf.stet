// Braille Ready Format, which is what embossers take.

import ./cells { Cell }
import ./dots
import ./pages { Page }
import ./proofreading { Sheet }

const form_feed: Ascii = '\u{c}'

// One character for each cell, with CR LF after each line and a form feed after each page.
pub spec fn file_for(pages: [Page]) -> [u8] {
  pages.flat_map(page => page.lines.flat_map(line => ascii_for(line.cells) + [13, 10]) + [12])
}

spec fn ascii_for(cells: [Cell]) -> [u8] {
  cells.flat_map(cell => "{dots.to_ascii(cell.dots)}".bytes)
}

pub fn write(pages: [Page]) -> Text {
  claim result == file_for(pages)

  var text = ""
  for page in pages {
    for line in page.lines {
      for cell in line.cells { text.push_char(dots.to_ascii(cell.dots)) }
      text.add("\r\n")
    }

    text.push(form_feed)
  }

  text
}

// Says where a file has a character that isn't Braille ASCII. Both are counted from 1.
pub data NotBraille { page: Size, line: Size }

// A line may end in LF or in CR LF, and the last page needs no form feed.
pub fn parse(text: Str) -> List<Sheet> fails NotBraille {
  var page_texts = text.split(form_feed).list()
  if page_texts.last() == "" { page_texts.pop() }

  var sheets = List<Sheet>()
  for page, page_text in page_texts {
    var sheet = Sheet { lines: [] }
    for line, ascii in page_text.lines() {
      sheet.lines.push(ascii.char_list().map(char => {
        dots.from_ascii(char) else fail NotBraille { page: page + 1, line: line + 1 }
      }))
    }

    sheets.push(sheet)
  }

  sheets
}
