import ./cells { Cell }
import ./contractions { Contraction, Places }
import ./dots
import ./symbols { Symbol }
import ./worksheet { Source, Word }

pub fn word_of(print: Str) -> Word {
  Word { print, source: Source { block: 0, part: :text, start: 0, end: print.size } }
}

pub fn symbols_of(print: Str) -> List<Symbol> { symbols.of(word_of(print)) }

// Shows cells in Braille ASCII, in lower case as the UEB rules do.
pub fn shown(cells: [Cell]) -> Text {
  Text.from_chars(cells.map(cell => dots.to_ascii(cell.dots))).lower_ascii()
}

pub const anywhere = Places { alone: true, start: true, middle: true, end: true }

pub fn contraction(print: Str, numbers: Str, places: Places) -> Contraction {
  Contraction { print, cells: dots.parse(numbers) else panic("bad dot numbers"), places }
}
