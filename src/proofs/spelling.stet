// The writer's steps, and the lemmas that add them up to a whole worksheet.

part of spelling

// Whether `now` is `before`, and then only indicators for this print.
pub spec fn adds_marks(now: [Cell], before: [Cell], source: Source) -> Bool {
  before.is_prefix_of(now)
    and every at in before.size..now.size { is_indicator(now[at]) and now[at].source == source }
}

// Whether `now` is `before`, and then this sign with any indicators, all for this print.
pub spec fn adds_sign(
  now: [Cell],
  before: [Cell],
  sign: [Dots],
  role: Role,
  source: Source,
) -> Bool {
  before.is_prefix_of(now)
    and sign_in(now[before.size..]) == sign
    and (sign.is_empty() or now.last() == Cell { dots: sign[sign.size - 1], role, source })
    and every at in before.size..now.size {
      now[at].source == source
        and (is_indicator(now[at]) or (now[at].role == role and sign.has(now[at].dots)))
    }
}

// Whether `now` is `before`, and then a sign for the symbols from `start` to `end`.
pub spec fn adds_symbols(
  now: [Cell],
  before: [Cell],
  table: Table,
  word: [Symbol],
  start: Int,
  end: Int,
) -> Bool {
  before.is_prefix_of(now)
    and is_sign_for(now[before.size..], table, word, start, end)
    and cells.are_one_word(now[before.size..])
}

pub proof fn marks_may_come_first(
  now: [Cell],
  marked: [Cell],
  before: [Cell],
  table: Table,
  word: [Symbol],
  start: Int,
  end: Int,
) {
  require adds_symbols(now, marked, table, word, start, end),
    adds_marks(marked, before, word[start].source)
  claim adds_symbols(now, before, table, word, start, end)
}

// Whether these cells, which are for the symbols up to `at`, will have clear contractions once the
// rest of the choices are written.
pub spec fn will_keep_lower_sign_rule(
  written: [Cell],
  choices: [Size?],
  table: Table,
  word: [Symbol],
  at: Int,
) -> Bool {
  cells.has_upper_sign(written)
    or choosing.reaches_upper(choices, table, word, at)
    or (at == 0 and written.is_empty() and choosing.is_one_sign(choices, table, word))
    or (at == word.size and cells.has_clear_contractions(written))
    or ((every choice in choices { choice is none })
      and every cell in written { cell.role is not :contraction(_) })
}

// Writing the sign that was chosen keeps that true.
pub proof fn sign_keeps_lower_sign_rule(
  now: [Cell],
  before: [Cell],
  choices: [Size?],
  table: Table,
  word: [Symbol],
  start: Int,
  end: Int,
) {
  require adds_symbols(now, before, table, word, start, end), choices.size == word.size
  require match now[now.size - 1].role {
    :contraction(index) => choices[start] == index
    else => choices[start] is none
  }

  require will_keep_lower_sign_rule(before, choices, table, word, start)
  claim will_keep_lower_sign_rule(now, choices, table, word, end)

  added = now[before.size..]
  prove if choices[start] is some(index) and not signs.is_lower(table.entries[index].cells) {
    added.any(cells.is_upper)
  }

  prove if choices[start] is none and choosing.is_upper(word[start]) { cells.has_upper_sign(added) }
}

// The indicator that closes a group changes none of that.
pub proof fn group_may_end(
  now: [Cell],
  before: [Cell],
  choices: [Size?],
  table: Table,
  word: [Symbol],
  at: Int,
) {
  require 0 < at <= word.size
    and spell(before, table, word, at)
    and will_keep_lower_sign_rule(before, choices, table, word, at)
  require now
    == before
      + [Cell { dots: patterns.dots_345, role: :grouping_indicator, source: word[at - 1].source }]
  claim spell(now, table, word, at) and will_keep_lower_sign_rule(now, choices, table, word, at)
}

pub proof fn words_add_up(written: [WrittenWord], table: Table, words: [Word]) {
  require written.size == words.size,
    every at, word in words { spell_word(written[at].cells, table, word) }
  decreases words.size
  claim spell_words(flow.of_words(written), table, words)

  if not words.is_empty() {
    count = words.size - 1
    words_add_up(written[..count], table, words[..count])
    (cell_flow, before) = (flow.of_words(written), flow.of_words(written[..count]))
    prove cell_flow[..before.size] == before
      and cell_flow[before.size..cell_flow.size - 1] == written[count].cells
  }
}

// Numbers that are clear in each word are clear in the whole flow.
pub proof fn blocks_have_clear_numbers(cell_flow: [Cell], table: Table, blocks: [Block]) {
  require spell_blocks(cell_flow, table, blocks)
  decreases blocks.size
  claim are_words_with_clear_numbers(cell_flow)

  if blocks.last() is some(block) {
    index = blocks.size - 1
    prove every cut in 0..=cell_flow.size {
      if spell_blocks(cell_flow[..cut], table, blocks[..index])
          and spell_block(cell_flow[cut..], table, block, index) {
        are_words_with_clear_numbers(cell_flow)
      }
    } by {
      blocks_have_clear_numbers(cell_flow[..cut], table, blocks[..index])
      prove every words: List<Word> {
        if spell_words(cell_flow[cut..], table, words) {
          are_words_with_clear_numbers(cell_flow[cut..])
        }
      } by {
        words_have_clear_numbers(cell_flow[cut..], table, words)
      }

      cells.numbers_stay_clear(cell_flow[..cut], cell_flow[cut..])
    }
  }
}

proof fn words_have_clear_numbers(cell_flow: [Cell], table: Table, words: [Word]) {
  require spell_words(cell_flow, table, words)
  decreases words.size
  claim are_words_with_clear_numbers(cell_flow)

  if words.last() is some(word) {
    earlier = words[..words.size - 1]
    prove every cut in 0..cell_flow.size {
      if spell_words(cell_flow[..cut], table, earlier)
          and spell_word(cell_flow[cut..cell_flow.size - 1], table, word) {
        are_words_with_clear_numbers(cell_flow)
      }
    } by {
      words_have_clear_numbers(cell_flow[..cut], table, earlier)
      cells.numbers_stay_clear(cell_flow[..cut], cell_flow[cut..cell_flow.size - 1])
    }
  }
}

spec fn are_words_with_clear_numbers(cell_flow: [Cell]) -> Bool {
  cells.has_clear_numbers(cell_flow) and (cell_flow.is_empty() or cell_flow.last() == flow.gap)
}
