// Lemmas for the proofs of line and page breaking.

part of flow

pub proof fn margin_is_passed_over(margin: [Cell], line: [Cell]) {
  require every cell in margin { cell == gap }
  claim along(margin + line) == along(line)
  claim if has_true_gaps(line) { has_true_gaps(margin + line) }

  if line.find_where(cell => cell.dots != 0) is some(first) {
    find_at(margin + line, cell => cell.dots != 0, margin.size + first)
    prove (margin + line)[margin.size + first..] == line[first..]
    prove (margin + line)[margin.size + first..margin.size + line.size - 1]
      == line[first..line.size - 1]
  }

  if has_true_gaps(line) {
    prove every at in 0..line.size {
      if line[at].dots == 0 { is_true_blank(margin + line, margin.size + at) }
    }
  }
}

pub proof fn run_is_kept(run: [Cell]) {
  require run.size > 0, every cell in run { cell.dots != 0 }
  claim along(run)
    == if run[run.size - 1].dots == 0b010000 { run[..run.size - 1] } else { run + [gap] }
}

pub proof fn word_follows(line: [Cell], blank: Cell, word: [Cell]) {
  require line.last() is some(last) and last.dots is not 0 | 0b010000
  require blank.dots == 0, cells.are_one_word(word)
  claim along(line + [blank] + word) == along(line) + word + [gap]

  if line.find_where(cell => cell.dots != 0) is some(first) {
    find_at(line + [blank] + word, cell => cell.dots != 0, first)
    prove with_gaps((line + [blank] + word)[first..]) == with_gaps(line[first..]) + [gap] + word
  }
}

pub proof fn empty_lines_add_nothing(some_lines: [Line]) {
  require every line in some_lines { line.cells.is_empty() }
  claim of(some_lines).is_empty()
}
