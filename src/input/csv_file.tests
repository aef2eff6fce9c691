import ../helpers { between, new_pipe, reading, roadside }
import ../history { History }
import ../schedule { Limits }
import ./samples { readings_from }
import ./spots_file { set_spots }

test "readings are read as a spreadfile saves them" {
  text =
    "\u{feff}Date, Spot ,Crew,Thickness,Replaced\r\n2026-01-01, A ,\"Lee, J\",.375,\r\n,,,,\r\n"
  expect readings_from(text + "2027-01-07,A,,0.5,Yes\r\n")
    == [reading("2026-01-01", 375), new_pipe("2027-01-07", 500)]
}

test "columns that are ignored may share a name" {
  expect readings_from("spot,date,notes,thickness,notes\nA,2026-01-01,windy,0.375,coated\n")
    == [reading("2026-01-01", 375)]
}

test "a no-break space in the header doesn't hide a replacement" {
  expect readings_from("spot,date,thickness,replaced\u{a0}\nA,2026-01-01,0.375,yes\n")
    == [new_pipe("2026-01-01", 375)]
}

table Padding | text: Str {
  bare        | ""
  space       | " "
  tab         | "\t"
  no_break    | "\u{a0}"
}

table Extra | heading: Str {
  unnamed   | ""
  notes     | "notes"
  shouted   | "NOTES"
  nominal   | "nominal thickness"
}

// How someone has laid out a file. Each extra column comes with its position.
data Layout { padding: Padding, is_upper: Bool, is_reversed: Bool, extras: List<(Extra, u8)> }

// Writes a file of one row, from each column's heading and cell.
fn Layout.file(self, needed: [(Text, Text)]) -> Text {
  var columns = if @is_reversed { needed.reversed() } else { copy needed }
  for (extra, at) in @extras {
    columns.insert(Int(at) % (columns.size + 1), (extra.heading, "1"))
  }

  header = columns.map(column => "{@padding.text}{column.0}{@padding.text}").join(",")
  row = columns.map(column => "{@padding.text}{column.1}{@padding.text}").join(",")
  "{if @is_upper { header.upper_ascii() } else { header }}\n{row}\n"
}

const reading_columns: List<(Text, Text)> = [
  ("spot", "A"),
  ("date", "2026-01-01"),
  ("thickness", "0.375"),
  ("replaced", "yes"),
]

const spot_columns: List<(Text, Text)> = [
  ("spot", "A"),
  ("minimum", "0.250"),
  ("margin", "0.050"),
  ("interval_months", "60"),
  ("opens", "12-01"),
  ("closes", "03-31"),
]

test "a file means the same however it's laid out, and whatever else it has" (layout: Layout) {
  expect readings_from(layout.file(reading_columns)) == [new_pipe("2026-01-01", 375)]

  var pipeline = History.new()
  expect set_spots(edit pipeline, layout.file(spot_columns)) == 1
  expect pipeline.spots.get("A")?.limits == Limits { ..roadside, season: between("12-01", "03-31") }
}

test "a column that's read is never chosen from two" (layout: Layout) {
  for column in reading_columns {
    expect readings_from(layout.file(reading_columns + [column])) fails Refused {
      problems: ["the header repeats these columns: {column.0}"],
    }
  }

  var pipeline = History.new()
  for column in spot_columns {
    expect set_spots(edit pipeline, layout.file(spot_columns + [column])) fails Refused { .. }
  }
}

type Ascii = u8 where it < 128

test "a damaged file is read or refused, with no panic" (position: u16, byte: Ascii) {
  var text = copy "spot,date,thickness,replaced\n\"A\",2026-01-01,0.375,yes\n".bytes
  text[Int(position) % text.size] = byte
  _ = readings_from(text.utf8() else panic("it's ASCII")) catch Refused(e) {
    expect not e.problems.is_empty()
    return
  }
}
