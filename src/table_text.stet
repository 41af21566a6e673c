// A table of contractions as text. Each line has the print, the dots and the places, and # begins a
// comment:
//
//     ence  56-15  middle end

import ./contractions { BadTable, Contraction, Places, Table }
import ./dots

// Makes a table from its text. A failure numbers the entries by their lines.
export fn parse_table(text: Str) -> Table fails BadTable {
  var entries = List<Contraction>(), line_numbers = List<Size>()

  // A line may end in a lone CR too, or a comment would swallow the entries after it.
  plain = text.trim_prefix("\u{feff}").replace("\r\n", "\n").replace("\r", "\n")
  for index, line in plain.lines() {
    fields = line.cut('#').0.words().list()
    if fields.is_empty() { continue }

    entries.push(parse_entry(fields, index + 1))
    line_numbers.push(index + 1)
  }

  Table(entries) catch e {
    fail BadTable {
      entry: line_numbers[e.entry - 1],
      problem: match e.problem {
        :same_cells_as(other) => :same_cells_as(line_numbers[other - 1])
        else => e.problem
      },
    }
  }
}

fn parse_entry(fields: [Str], line: Size) -> Contraction fails BadTable {
  numbers = fields.get(1) else fail BadTable { entry: line, problem: :no_cells }
  cells = dots.parse(numbers) else fail BadTable { entry: line, problem: :bad_dots }

  var places = Places {}
  for place in fields[2..] {
    match place {
      "alone" => places.alone = true
      "start" => places.start = true
      "middle" => places.middle = true
      "end" => places.end = true
      "anywhere" => places = Places { alone: true, start: true, middle: true, end: true }
      else => fail BadTable { entry: line, problem: :unknown_place }
    }
  }

  Contraction { print: fields[0], cells, places }
}
