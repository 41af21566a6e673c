import ./symbols { Symbol }
import ./worksheet { Source, Word }

pub fn word_of(print: Str) -> Word {
  Word { print, source: Source { block: 0, part: :text, start: 0, end: print.size } }
}

pub fn symbols_of(print: Str) -> List<Symbol> { symbols.of(word_of(print)) }
