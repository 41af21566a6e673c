import ./cells { Cell }
import ./contractions { Contraction, Places, Table }
import ./dots { Dots }
import ./symbols { Symbol }
import ./table_text
import ./worksheet { Source, Word }

pub fn word_of(print: Str) -> Word {
  Word { print, source: Source { block: 0, part: :text, start: 0, end: print.size } }
}

pub fn symbols_of(print: Str) -> List<Symbol> { symbols.of(word_of(print)) }

// Shows cells in Braille ASCII, in lower case as the UEB rules do.
pub fn shown(cells: [Cell]) -> Text {
  Text.from_chars(cells.map(cell => dots.to_ascii(cell.dots))).lower_ascii()
}

pub fn dots_of(ascii: Str) -> List<Dots> {
  ascii.char_list().map(char => dots.from_ascii(char) else panic("that isn't Braille ASCII"))
}

pub const anywhere = Places { alone: true, start: true, middle: true, end: true }

pub fn contraction(print: Str, numbers: Str, places: Places) -> Contraction {
  Contraction { print, cells: dots.parse(numbers) else panic("bad dot numbers"), places }
}

// Makes a table of generated entries, leaving out each one that it would refuse.
pub fn table_of_accepted(given: [Contraction]) -> Table {
  var accepted = List<Contraction>()
  for entry in given {
    accepted.push(entry)
    _ = Table(accepted) catch _ { _ = accepted.pop() }
  }

  Table(accepted)
}

// Some of UEB's contractions, with each kind of place.
pub fn small_table() -> Table {
  alone = Places { alone: true }
  in_word = Places { start: true, middle: true, end: true }
  Table([
    contraction("and", "12346", anywhere),
    contraction("the", "2346", anywhere),
    contraction("ar", "345", anywhere),
    contraction("th", "1456", in_word),
    contraction("en", "26", in_word),
    contraction("ch", "16", in_word),
    contraction("st", "34", in_word),
    contraction("con", "25", Places { start: true }),
    contraction("ea", "2", Places { middle: true }),
    contraction("cc", "25", Places { middle: true }),
    contraction("ing", "346", Places { middle: true, end: true }),
    contraction("ence", "56-15", Places { middle: true, end: true }),
    contraction("but", "12", alone),
    contraction("it", "1346", alone),
    contraction("that", "2345", alone),
    contraction("still", "34", alone),
    contraction("his", "236", alone),
    contraction("about", "1-12", alone),
    contraction("children", "16-1345", alone),
    contraction("cone", "14-135-1345-15", alone),
  ]) catch e {
    panic("entry {e.entry} is bad")
  }
}

const sample_text: [u8] = embed "../tables/sample.txt"

pub fn sample_table() -> Table {
  table_text.parse_table(sample_text.utf8_lossy()) catch e { panic("line {e.entry} is bad") }
}
