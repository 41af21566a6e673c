// Why numbers that are clear in each word are clear in several.

part of cells

// A blank ends any number, so the cells after it are read as they would be by themselves.
pub proof fn numbers_stay_clear(before: [Cell], after: [Cell]) {
  require has_clear_numbers(before), has_clear_numbers(after)
  require before.is_empty() or before[before.size - 1].dots == 0
  claim has_clear_numbers(before + after)

  prove every at in 0..after.size {
    ends_in_number((before + after)[..before.size + at]) == ends_in_number(after[..at])
  }
}
