// The table of contractions, which says what they are and where each may be used.

import ./dots { Dots }
import ./signs

// The parts of a word where a contraction is allowed.
pub data Places {
  alone: Bool = false,   // It's the whole word, and that word stands alone.
  start: Bool = false,   // There's a letter after it, and none before.
  middle: Bool = false,  // There's a letter on both sides.
  end: Bool = false,     // There's a letter before it, and none after.
}

// A short form for some lower-case letters.
pub data Contraction { print: Text, cells: List<Dots>, places: Places }

// Where some letters are in their word. `attached` is for a whole word that doesn't stand alone,
// such as the t in "don't" or either word in "and/or".
pub type Position = alone | start | middle | end | attached

pub fn Places.are_anywhere(self) -> Bool { @alone and @start and @middle and @end }

pub fn Places.allow(self, position: Position) -> Bool {
  match position {
    :alone => @alone
    :start => @start
    :middle => @middle
    :end => @end
    :attached => @are_anywhere()
  }
}

pub type Problem =
  | not_letters
  | no_cells
  | no_places
  | reserved_cell
  | same_cells_as(Size)  // This holds the number of the earlier entry.
  | bad_dots             // Only a table's text can have these last two.
  | unknown_place

// Says which entry of a table was refused, counting from 1.
pub data BadTable { entry: Size, problem: Problem }

// Says what's wrong with the entry, in English.
export fn BadTable.message(self) -> Text {
  match @problem {
    :not_letters => "the print has to be lower-case letters"
    :no_cells => "there are no cells"
    :no_places => "there's no place where it's allowed"
    :reserved_cell => "the cells can't include a blank or dots 6, 36 or 3456, or end with dot 5"
    :same_cells_as(other) => "entry {other} has the same cells in the same position"
    :bad_dots => "the dots have to be numbers from 1 to 6, with a hyphen between cells"
    :unknown_place => "a place has to be alone, start, middle, end or anywhere"
  }
}

pub data Entry { letters: List<Char>, cells: List<Dots>, places: Places }

// A table that has been checked. It never changes, so threads can share one.
pub type Table {
  pub readonly entries: List<Entry> = [],
  // These hold indexes of entries, in the table's order.
  by_letters: Map<List<Char>, List<Size>> = Map(),
  by_cells: Map<List<Dots>, List<Size>> = Map(),
  // The sizes that entries have, each listed once, in rising order.
  pub readonly letter_counts: List<Size> = [],
  pub readonly cell_counts: List<Size> = [],
}
  claim every entry in @entries { signs.are_unbroken(entry.cells) }
  claim every entry in @entries { entry.letters.all(signs.is_letter) }
  claim every count in @letter_counts { count > 0 }
  claim every letters, indexes in @by_letters {
    every index in indexes { index < @entries.size and @entries[index].letters == letters }
  }

// Checks a list of contractions, and makes a table of them.
export fn Table.new(contractions: [Contraction]) -> Table fails BadTable {
  claim if succeeds {
    result.entries.size == contractions.size and every index, given in contractions {
      result.entries[index].letters == given.print.char_list()
        and result.entries[index].cells == given.cells
        and result.entries[index].places == given.places
    }
  }

  var table = Table {}
  for index, given in contractions {
    entry = Entry { letters: given.print.char_list(), cells: given.cells, places: given.places }
    if table.problem_with(entry) is some(problem) { fail BadTable { entry: index + 1, problem } }
    table.add(entry)
  }

  table
}

fn Table.problem_with(self, entry: Entry) -> Problem? {
  is_letters = entry.letters.all(letter => signs.of_print(letter)?.kind == :letter)
  if entry.letters.is_empty() or not is_letters { return :not_letters }
  if entry.cells.is_empty() { return :no_cells }
  if entry.places == Places {} { return :no_places }

  // A reader would take these for the end of the word, for an indicator or for a divided word.
  if entry.cells.any(is_reserved) or entry.cells.last() == signs.continuation {
    return :reserved_cell
  }

  for position in Position.all {
    if entry.places.allow(position) and @find_by_cells(entry.cells, position) is some(other) {
      if @entries[other].letters != entry.letters { return :same_cells_as(other + 1) }
    }
  }

  none
}

fn is_reserved(cell: Dots) -> Bool {
  [signs.blank, signs.hyphen, signs.number_indicator, signs.capital_indicator].has(cell)
}

fn Table.add(edit self, entry: Entry) {
  require not entry.letters.is_empty()
  proved require signs.are_unbroken(entry.cells) and entry.letters.all(signs.is_letter)

  index = @entries.size
  @entries.push(entry)
  @by_letters.get_or_insert(entry.letters, []).push(index)
  @by_cells.get_or_insert(entry.cells, []).push(index)
  add_count(edit @letter_counts, entry.letters.size)
  add_count(edit @cell_counts, entry.cells.size)
}

fn add_count(edit counts: List<Size>, count: Size) {
  at = counts.partition_point(each_count => each_count < count)
  if counts.get(at) != count { counts.insert(at, count) }
}

// Finds the first entry for these letters that's allowed in this position, and suits the caller.
pub fn Table.find_by_letters(
  self,
  letters: [Char],
  position: Position,
  suits: fn(Entry) -> Bool,
) -> Size? {
  claim if result is some(index) {
    index < @entries.size
      and @entries[index].letters == letters
      and @entries[index].places.allow(position)
  }

  indexes = try @by_letters.get(letters)
  indexes.first_where(index => @entries[index].places.allow(position) and suits(@entries[index]))
}

// Finds the first entry with these cells that's allowed in this position.
pub fn Table.find_by_cells(self, cells: [Dots], position: Position) -> Size? {
  indexes = try @by_cells.get(cells)
  indexes.first_where(index => @entries[index].places.allow(position))
}
