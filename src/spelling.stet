// Says what it means for cells to spell a worksheet. Only claims use this, and it shares nothing
// with the writer but the chart of signs.

part proofs/spelling

import ./cells { Cell, Role }
import ./choosing
import ./contractions { Table }
import ./dots { Dots }
import ./flow
import ./lines { WrittenWord }
import ./numbers
import ./patterns
import ./signs
import ./symbols { Symbol }
import ./worksheet { Block, Source, Word }

// Whether a flow of cells has the words of these blocks, each once and in order, and nothing else.
pub spec fn spell_blocks(cell_flow: [Cell], table: Table, blocks: [Block]) -> Bool {
  decreases blocks.size

  block = blocks.last() else return cell_flow.is_empty()
  index = blocks.size - 1
  any cut in 0..=cell_flow.size {
    spell_blocks(cell_flow[..cut], table, blocks[..index])
      and spell_block(cell_flow[cut..], table, block, index)
  }
}

pub spec fn spell_block(cell_flow: [Cell], table: Table, block: Block, index: Int) -> Bool {
  any words: List<Word> {
    worksheet.are_block_words(words, block, index) and spell_words(cell_flow, table, words)
  }
}

pub spec fn spell_words(cell_flow: [Cell], table: Table, words: [Word]) -> Bool {
  decreases words.size

  word = words.last() else return cell_flow.is_empty()
  cell_flow.last() == flow.gap and any cut in 0..cell_flow.size {
    spell_words(cell_flow[..cut], table, words[..words.size - 1])
      and spell_word(cell_flow[cut..cell_flow.size - 1], table, word)
  }
}

pub spec fn spell_word(written: [Cell], table: Table, word: Word) -> Bool {
  cells.are_one_word(written)
    and cells.has_clear_numbers(written)
    and cells.has_clear_contractions(written)
    and any found: List<Symbol> {
      symbols.are_symbols_of(found, word)
        and spell(written, table, found, found.size)
        and numbers.agree(written, found)
    }
}

// Whether these cells are the signs for a word's first `count` symbols, each once and in order.
// The indicator that closes a group leads back to the symbol before it.
pub spec fn spell(written: [Cell], table: Table, word: [Symbol], count: Int) -> Bool {
  decreases written.size

  if not 0 < count <= word.size { return count == 0 and written.is_empty() }
  if written.last() == Cell {
    dots: patterns.dots_345,
    role: :grouping_indicator,
    source: word[count - 1].source,
  } {
    return spell(written[..written.size - 1], table, word, count)
  }

  any start in 0..count {
    any cut in 0..written.size {
      spell(written[..cut], table, word, start)
        and is_sign_for(written[cut..], table, word, start, count)
    }
  }
}

// Whether these cells are one sign for the symbols from `start` to `end`, with any indicators, and
// each leads back to that print. An indicator may lead to just its first character.
spec fn is_sign_for(written: [Cell], table: Table, word: [Symbol], start: Int, end: Int) -> Bool {
  if not 0 <= start < end <= word.size { return false }
  last = written.last() else return false

  first = word[start].source
  source = Source { ..first, end: word[end - 1].source.end }
  is_right_sign(sign_in(written), last.role, table, word, start, end) and every cell in written {
    if is_indicator(cell) {
      cell.source == first or cell.source == source
    } else {
      cell.role == last.role and cell.source == source
    }
  }
}

spec fn is_right_sign(
  sign: [Dots],
  role: Role,
  table: Table,
  word: [Symbol],
  start: Int,
  end: Int,
) -> Bool {
  if role is :contraction(index) {
    return index < table.entries.size
      and choosing.is_allowed(table.entries[index], word, start)
      and end == start + table.entries[index].letters.size
      and sign == table.entries[index].cells
  }

  0 <= start < word.size and end == start + 1 and is_plain_sign(sign, role, word[start])
}

spec fn is_plain_sign(sign: [Dots], role: Role, symbol: Symbol) -> Bool {
  if symbol.level == :fraction_line { return role == :fraction_line and sign == [patterns.dots_34] }

  print = symbol.print
  listed = signs.of_print(print) else return role == :placeholder and sign == [patterns.dots_1456]
  if signs.is_letter(print) { return role == :letter and sign == listed.cells }
  if print is '0'..='9' { return role == :digit and sign == listed.cells }
  if print != '"' { return role == :punctuation and sign == listed.cells }

  opens = sign == [patterns.dots_236] or sign == [patterns.dots_45, patterns.dots_236]
  closes = sign == [patterns.dots_356]
  role == :punctuation and match symbol.facing {
    some(:opening) => opens
    some(:closing) => closes
    none => opens or closes
  }
}

spec fn sign_in(written: [Cell]) -> [Dots] {
  written.filter(cell => not is_indicator(cell)).map(cell => cell.dots)
}

// Whether this cell has the role of an indicator that comes before a sign, and that indicator's
// dots.
spec fn is_indicator(cell: Cell) -> Bool {
  match cell.role {
    :capital_indicator => cell.dots is patterns.dot_6 | patterns.dot_3
    :number_indicator => cell.dots == patterns.dots_3456
    :grade_1_indicator => cell.dots == patterns.dots_56
    :level_indicator => cell.dots is patterns.dots_35 | patterns.dots_26
    :grouping_indicator => cell.dots == patterns.dots_126
    else => false
  }
}
