import ./helpers { anywhere, contraction, shown, symbols_of }
import ./writing

fn written(table: Str, print: Str) -> Text {
  shown(writing.write(parse_table(table), symbols_of(print)))
}

test "a table's text gives the same table as its entries" {
  text = "\u{feff}# Signs\r\nthe 2346 anywhere\r\n\n  ence\t56-15 middle end # a suffix\ncon 25 start alone"
  expected = Table([
    contraction("the", "2346", anywhere),
    contraction("ence", "56-15", Places { middle: true, end: true }),
    contraction("con", "25", Places { alone: true, start: true }),
  ])

  expect parse_table(text).entries == expected.entries
}

test "the fourth place on a table's line counts" {
  expect written("the 2346 alone start middle end", "bathe") == "ba!"
}

type Place = alone | start | middle | end | anywhere

test "every place on a table's line counts" (first: Place, more: List<Place>) {
  listed = [first] + more
  line = "the 2346 " + listed.map(place => place.name).join(" ")
  expect parse_table(line).entries[0].places
    == if listed.has(:anywhere) {
      anywhere
    } else {
      Places {
        alone: listed.has(:alone),
        start: listed.has(:start),
        middle: listed.has(:middle),
        end: listed.has(:end),
      }
    }

  expect parse_table(line + " first") fails BadTable { entry: 1, problem: :unknown_place }
}

// `lines` drops a mark too, so only the second case depends on the one that `parse_table` drops.
test "a table may begin with a byte order mark, even if an editor has doubled it" {
  expect written("\u{feff}the 2346 anywhere", "the") == "!"
  expect written("\u{feff}\u{feff}the 2346 anywhere", "the") == "!"
}

test "a comment ends at a carriage return" {
  expect parse_table("# Signs\rthe 2346 anywhere\r").entries.size == 1
}

type LineEnd = lf | cr_lf | cr
data Row { has_entry: Bool, has_comment: Bool, end: LineEnd }

test "every entry is found, and a bad one is on its line, however the lines end" (rows: List<Row>) {
  text = rows
    .map(row => {
      entry = if row.has_entry { "the 2346 anywhere" } else { " " }
      comment = if row.has_comment { "# and 12346 anywhere" } else { "" }
      entry + comment + ["\n", "\r\n", "\r"][Int(row.end)]
    })
    .join("")

  expect parse_table(text).entries.size == rows.count(row => row.has_entry)
  expect parse_table(text + "the") fails BadTable { entry: rows.size + 1, problem: :no_cells }
}

fn refusal(text: Str) -> Text {
  _ = parse_table(text) catch e { return "{e.entry}: {e.message()}" }
  "none"
}

test refusal {
  ""                              => "none"
  "\nthe"                         => "2: there are no cells"
  "the 2347 end"                  => "1: the dots have to be numbers from 1 to 6, with a hyphen between cells"
  "the 2346"                      => "1: there's no place where it's allowed"
  "the 2346 first"                => "1: a place has to be alone, start, middle, end or anywhere"
  "#\nThe 2346 end"               => "2: the print has to be lower-case letters"
  "ble 3456 end"                  => "1: the cells can't include a blank or dots 6, 36 or 3456, or end with dot 5"
  "ing 346 end\nble 346 end"      => "2: entry 1 has the same cells in the same position"
  "con 25 start\ncom 25 start"    => "2: entry 1 has the same cells in the same position"
  "\nbut 12 alone\n\nby 12 alone" => "4: entry 2 has the same cells in the same position"
}
