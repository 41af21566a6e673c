// Braille Ready Format, which is what embossers take.

import ./dots
import ./pages { Page }

const form_feed = '\u{c}'

pub fn write(pages: [Page]) -> Text {
  var text = ""
  for page in pages {
    for line in page.lines {
      for cell in line.cells { text.push_char(dots.to_ascii(cell.dots)) }
      text.add("\r\n")
    }

    text.push_char(form_feed)
  }

  text
}
