// Reads finished pages back, and compares each word with the print that it should be.

import ./contractions { Table }
import ./dots { Dots }
import ./pages { Page }
import ./reading
import ./signs
import ./symbols
import ./worksheet { Source, Word }

// A page as it's embossed, with nothing but its dots.
pub data Sheet { lines: List<List<Dots>> }

pub fn sheets_of(pages: [Page]) -> List<Sheet> {
  pages.map(page => Sheet { lines: page.lines.map(line => line.cells.map(cell => cell.dots)) })
}

// A word of braille, and the page and line where it begins, which are counted from 1.
pub data Embossed { cells: List<Dots>, page: Size, line: Size }

// Finds the words on some pages. A divided word is joined, even across a page's number.
pub fn words_on(sheets: [Sheet], has_page_numbers: Bool) -> List<Embossed> {
  var words = List<Embossed>()
  for page, sheet in sheets {
    for line in 0..sheet.lines.size - Int(has_page_numbers) {
      for at, cells in words_in(sheet.lines[line]) {
        if at == 0 and edit words.last() is some(last) and last.cells.last() == signs.continuation {
          last.cells.pop()
          last.cells.extend(cells)
        } else {
          words.push(Embossed { cells, page: page + 1, line: line + 1 })
        }
      }
    }
  }

  words
}

fn words_in(line: [Dots]) -> List<[Dots]> {
  line.split_where(cell => cell == signs.blank).filter(cells => not cells.is_empty())
}

pub type Reason =
  | no_sign  // It has a character that has no sign, and a placeholder is there instead.
  // Only the shape of a quote, a dash, an ellipsis, a blank, a slash or a fraction is different, or
  // invisible characters are left out.
  | typography
  | misread  // It's different in some other way.

// A word to check, and the page and line where it begins, counted from 1.
pub data Flag {
  print: Text,
  read_back: Text,
  reason: Reason,
  source: Source,
  page: Size,
  line: Size,
}

// Whether there's a flag for each word that reads back differently or has a character with no sign,
// and for no other word. Just the words that have such a character are flagged as `no_sign`.
pub spec fn are_flags_for(flags: [Flag], table: Table, words: [Word], found: [Embossed]) -> Bool {
  words.size == found.size
    and (every at, word in words {
      if reading.read_word(table, found[at].cells) != word.print or lacks_sign(word) {
        any flag in flags { flag.source == word.source and flag.print == word.print }
      }
    })
    and every flag in flags {
      (flag.read_back != flag.print or flag.reason == :no_sign) and any at, word in words {
        word.source == flag.source
          and word.print == flag.print
          and (flag.reason == :no_sign) == lacks_sign(word)
          and flag.read_back == reading.read_word(table, found[at].cells)
      }
    }
}

// The claims on spelling give a placeholder to just the symbols that the chart doesn't have.
spec fn lacks_sign(word: Word) -> Bool {
  symbols.of(word).any(symbol => signs.of_print(symbol.print) is none)
}

pub fn find_flags(table: Table, words: [Word], found: [Embossed]) -> List<Flag> {
  require words.size == found.size, "the pages have a different number of words from the print"
  claim are_flags_for(result, table, words, found)

  var flags = List<Flag>()
  for at, word in words {
    read_back = reading.read_word(table, found[at].cells)
    reason = reason_for(word, read_back) else continue
    flags.push(Flag {
      print: word.print,
      read_back,
      reason,
      source: word.source,
      page: found[at].page,
      line: found[at].line,
    })
  }

  flags
}

// Returns none if the word needs no flag. A placeholder always does, though it reads back as "⠹".
fn reason_for(word: Word, read_back: Str) -> Reason? {
  claim (result == :no_sign) == lacks_sign(word)
  claim (result is none) == (read_back == word.print and not lacks_sign(word))

  meant = symbols.of(word)
  if meant.any(symbol => symbol.kind == :unknown) { return :no_sign }
  if read_back == word.print { return none }
  if read_back == symbols.plain_print(meant) { :typography } else { :misread }
}

// Returns a line of print for each line of braille, with a form feed after each page. A divided
// word is whole on the line where it begins.
pub fn read_sheets(table: Table, sheets: [Sheet], has_page_numbers: Bool) -> Text {
  var print = sheets.map(sheet => List.filled(sheet.lines.size, List<Text>()))
  for word in words_on(sheets, has_page_numbers) {
    print[word.page - 1][word.line - 1].push(reading.read_word(table, word.cells))
  }

  var text = ""
  for page, sheet in sheets {
    for line, cells in sheet.lines {
      is_number = has_page_numbers and line == sheet.lines.size - 1
      text.add(if is_number { read_line(table, cells) } else { print[page][line].join(" ") })
      text.add("\n")
    }

    text.add("\u{c}")
  }

  text
}

pub fn read_line(table: Table, line: [Dots]) -> Text {
  words_in(line).map(cells => reading.read_word(table, cells)).join(" ")
}
