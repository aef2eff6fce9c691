import time { Date }
import ./helpers { between, date, day, new_pipe, reading, roadside, spots_header }
import ./history { History }
import ./input/csv_file { Refused }
import ./input/readings_file { Added, add_readings }
import ./input/spots_file { set_spots }
import ./input/stray_quotes
import ./input/trips_file { read_trips }
import ./itinerary { Trip }
import ./schedule { Limits }
import ./spot { Reading }

fn with_spots(rows: Str) -> History {
  var pipeline = History.new()
  _ = set_spots(edit pipeline, spots_header + rows)
  pipeline
}

fn readings_from(text: Str) -> List<Reading> {
  var pipeline = with_spots("A,0.250,0.050,60,,\n")
  _ = add_readings(edit pipeline, text, date("2027-01-07"))
  pipeline.spots.get("A")?.readings else []
}

test "spots are read with their limits, and no season means all year" {
  pipeline = with_spots("A,0.250,0.050,60,,\nB,.25,.05,60,12-01,03-31\n")
  expect pipeline.spots.get("A")?.limits == roadside
  expect pipeline.spots.get("B")?.limits == Limits { ..roadside, season: between("12-01", "03-31") }
}

test "every mistake in a list of spots is reported" {
  rows = "A,0.25,0.05,0,,\nA,0.25,0.05,6,,\nB,0.25,0.05,6,12-01,\nC,0.25,,6,,\n,0.25,0.05,6,,\n"
  expect with_spots(rows) fails Refused {
    problems: [
      `line 2: interval_months is "0", but must be a whole number, 1 or more`,
      `line 3: A is listed twice`,
      `line 4: closes is "", but must be a month and day, such as 12-01`,
      `line 5: margin is "", but must be inches, under 10 and in whole thousandths, such as 0.375`,
      `line 6: spot is "", but must be a name, on one line`,
    ],
  }
}

test "a misspelled season column isn't taken to mean all year" {
  var pipeline = History.new()
  expect set_spots(
    edit pipeline,
    "spot,minimum,margin,interval_months,open,close\n",
  ) fails Refused { problems: ["the header lacks these columns: opens, closes"] }
}

test "readings are read as a spreadsheet saves them" {
  text =
    "\u{feff}Date, Spot ,Crew,Thickness,Replaced\r\n2026-01-01, A ,\"Lee, J\",.375,\r\n,,,,\r\n"
  expect readings_from(text + "2027-01-07,A,,0.5,Yes\r\n")
    == [reading("2026-01-01", 375), new_pipe("2027-01-07", 500)]
}

test "columns that are ignored may share a name" {
  expect readings_from("spot,date,notes,thickness,notes\nA,2026-01-01,windy,0.375,coated\n")
    == [reading("2026-01-01", 375)]
}

test "a no-break space in the header doesn't hide a replacement" {
  expect readings_from("spot,date,thickness,replaced\u{a0}\nA,2026-01-01,0.375,yes\n")
    == [new_pipe("2026-01-01", 375)]
}

table Padding | text: Str {
  bare        | ""
  space       | " "
  tab         | "\t"
  no_break    | "\u{a0}"
}

table Extra | heading: Str {
  unnamed   | ""
  notes     | "notes"
  shouted   | "NOTES"
  nominal   | "nominal thickness"
}

// How someone has laid out a sheet. Each extra column comes with its position.
data Layout { padding: Padding, is_upper: Bool, is_reversed: Bool, extras: List<(Extra, u8)> }

// Writes a file of one row, from each column's heading and cell.
fn Layout.sheet(self, needed: [(Text, Text)]) -> Text {
  var columns = if @is_reversed { needed.reversed() } else { copy needed }
  for (extra, at) in @extras {
    columns.insert(Int(at) % (columns.size + 1), (extra.heading, "1"))
  }

  header = columns.map(column => "{@padding.text}{column.0}{@padding.text}").join(",")
  row = columns.map(column => "{@padding.text}{column.1}{@padding.text}").join(",")
  "{if @is_upper { header.upper_ascii() } else { header }}\n{row}\n"
}

const reading_columns: List<(Text, Text)> = [
  ("spot", "A"),
  ("date", "2026-01-01"),
  ("thickness", "0.375"),
  ("replaced", "yes"),
]

const spot_columns: List<(Text, Text)> = [
  ("spot", "A"),
  ("minimum", "0.250"),
  ("margin", "0.050"),
  ("interval_months", "60"),
  ("opens", "12-01"),
  ("closes", "03-31"),
]

test "a file means the same however it's laid out, and whatever else it has" (layout: Layout) {
  expect readings_from(layout.sheet(reading_columns)) == [new_pipe("2026-01-01", 375)]

  var pipeline = History.new()
  expect set_spots(edit pipeline, layout.sheet(spot_columns)) == 1
  expect pipeline.spots.get("A")?.limits == Limits { ..roadside, season: between("12-01", "03-31") }
}

test "a column that's read is never chosen from two" (layout: Layout) {
  for column in reading_columns {
    expect readings_from(layout.sheet(reading_columns + [column])) fails Refused {
      problems: ["the header repeats these columns: {column.0}"],
    }
  }

  var pipeline = History.new()
  for column in spot_columns {
    expect set_spots(edit pipeline, layout.sheet(spot_columns + [column])) fails Refused { .. }
  }
}

test "a repeated reading is counted, and not added" {
  var pipeline = with_spots("A,0.250,0.050,60,,\n")
  text = "spot,date,thickness\nA,2026-01-01,0.5\nA,2026-01-01,0.500\nA,2026-01-01,0.499\n"
  expect add_readings(edit pipeline, text, date("2027-01-07")) == Added { new: 2, repeated: 1 }
}

test "every mistake in the readings is reported" {
  text = """
    spot,date,thickness,replaced
    a,2026-01-01,0.375,
    A,2027-01-08,0.375,
    A,1/2/2026,0.375,
    A,2026-01-01,375,
    A,2026-01-01,0.375,maybe
    A,2026-01-01,0,375,
    """
  expect readings_from(text) fails Refused {
    problems: [
      `line 2: there's no spot named a in the history`,
      `line 3: date is "2027-01-08", but must be no later than today, 2027-01-07`,
      `line 4: date is "1/2/2026", but must be a date, such as 2027-01-31`,
      `line 5: thickness is "375", but must be inches, under 10 and in whole thousandths, such as 0.375`,
      `line 6: replaced is "maybe", but must be yes, no or blank`,
      `line 7: a row has a different number of cells than the header`,
    ],
  }
}

test "a blank row needs a known spot, no mark, and both of its cells blank" {
  text = """
    spot,date,thickness,replaced
    A,,,
    A, ,\u{a0},No
    A,2026-01-01,,
    A,,0.375,
    A,,,Yes
    A,,,maybe
    B,,,
    ,,,no
    """
  expect readings_from(text) fails Refused {
    problems: [
      `line 4: thickness is "", but must be inches, under 10 and in whole thousandths, such as 0.375`,
      `line 5: date is "", but must be a date, such as 2027-01-31`,
      `line 6: replaced is "Yes", but must be no or blank in a row with no reading`,
      `line 7: replaced is "maybe", but must be yes, no or blank`,
      `line 8: there's no spot named B in the history`,
      `line 9: spot is "", but must be a name, on one line`,
    ],
  }
}

// Each row has a spot, and a reading or none. The first of the readings is already stored.
test "blank rows store nothing, and name the spots that have no other" (rows: List<(Few, Few?)>) {
  today = date("2027-01-07")
  header = "spot,date,thickness\n"
  var pipeline = with_spots("S0,0.250,0.050,60,,\nS1,0.250,0.050,60,,\nS2,0.250,0.050,60,,\n")
  _ = add_readings(edit pipeline, "{header}S0,2026-01-01,0.300\n", today)

  lines = rows.map(((at, found)) => match found {
    some(mils) => "S{at},2026-01-01,0.30{mils}\n"
    none => "S{at},,\n"
  })

  var without_blanks = copy pipeline
  filled = lines.filter(line => not line.contains(",,"))
  expected = add_readings(edit without_blanks, header + filled.join(""), today)
  missed = rows.filter(row => rows.all(other => other.0 != row.0 or other.1 is none))
  expect add_readings(edit pipeline, header + lines.join(""), today)
    == Added { ..expected, not_measured: Set.of(missed.map(row => "S{row.0}")) }
  expect pipeline == without_blanks
}

type Ascii = u8 where it < 128

test "a damaged file is read or refused, with no panic" (position: u16, byte: Ascii) {
  var text = copy "spot,date,thickness,replaced\n\"A\",2026-01-01,0.375,yes\n".bytes
  text[Int(position) % text.size] = byte
  _ = readings_from(text.utf8() else panic("it's ASCII")) catch Refused(e) {
    expect not e.problems.is_empty()
    return
  }
}

test "a note may span lines, or have a row's worth of commas, but not both" (columns_more: Few) {
  header = "spot,date,thickness,notes{",more".repeat(columns_more)}\n"
  (commas, line_break) = (each(0..8), each("", "\n", "\r\n", "\r"))
  note = "{"wind,".repeat(commas)}{line_break}dark"
  text = "{header}\nA,2026-01-01,0.375,\"{note}\"{",".repeat(columns_more)}\n"
  if line_break == "" or commas < 3 + columns_more {
    expect readings_from(text) == [reading("2026-01-01", 375)]
  } else {
    expect readings_from(text) fails Refused { problems: ["line 3: {stray_quotes.problem}"] }
  }
}

test "a row's commas are counted over all its cells, and other mistakes are still reported" {
  text = """
    spot,date,thickness,notes,crew
    A,2026-01-01,0.375,"wind,
    dark, cold","Lee, Kim, Ash"
    A,2026-01-02,0.375,"
    A,2026-01-03,0.375,,"
    B,2026-01-04,0.375,,
    """
  expect readings_from(text) fails Refused {
    problems: [
      "line 2: {stray_quotes.problem}",
      "line 4: {stray_quotes.problem}",
      "line 6: there's no spot named B in the history",
    ],
  }
}

test "a header that swallows a row is refused, even if it takes the row's cells as columns" {
  text = each(
    "spot,date,thickness,\"notes\nA,2026-01-01,0.240,\"\nA,2026-01-02,0.375,\n",
    "spot,date,thickness,\"notes\nA,2026-01-01,0.240\",dry\n",
    "crew,spot,date,thickness,\"notes\n\",A,2026-01-01,0.240,dry\n",
  )

  expect readings_from(text) fails Refused { problems: ["line 1: {stray_quotes.problem}"] }
}

test "a header that swallows a blank row is refused, since a later row could then hide a reading" {
  text = """
    spot,date,thickness,"notes
    A",,,
    A,2026-01-01,0.375,"
    A",2026-01-02,0.240,
    """
  expect readings_from(text) fails Refused { problems: ["line 1: {stray_quotes.problem}"] }
}

test "inches under the other file's column show that a header has swallowed a row" {
  expect readings_from("spot,date,thickness,minimum,\"notes\nB\",,,0.250,\n") fails Refused {
    problems: ["line 1: {stray_quotes.problem}"],
  }

  var pipeline = History.new()
  text = "{spots_header.trim()},thickness,\"notes\nB\",,,,,,0.375,\n"
  expect set_spots(edit pipeline, text) fails Refused {
    problems: ["line 1: {stray_quotes.problem}"],
  }
}

test "a heading may span lines" {
  others = each(
    "\"notes,\nif any\",a,b,c",
    "\"notes\n(free text)\",a,b,c",
    "\"probe\n2\",a,b,c",
    "\"notes\n(free text)\",,,",
  )
  expect readings_from("spot,date,thickness,{others}\nA,2026-01-01,0.375,,,,\n")
    == [reading("2026-01-01", 375)]
}

// A sheet with one row to a line, and commas only between columns. Notes may go on either side.
data Sheet { more_rows: Few, notes_before: Few, notes_after: Few, ending: Ending }
type Few = Int where 0 <= it <= 2

table Ending | text: Str {
  lf         | "\n"
  crlf       | "\r\n"
  cr         | "\r"
}

fn Sheet.text(self, header: Str, row: fn(Int) -> Text) -> Text {
  var text = "{"crew,".repeat(@notes_before)}{header}{",notes".repeat(@notes_after)}{@ending.text}"
  for at in 0..=@more_rows {
    text.add("{",".repeat(@notes_before)}{row(at)}{",".repeat(@notes_after)}{@ending.text}")
  }

  text
}

// Tries the text with a quote at every two edges of its cells, and perhaps two more anywhere.
fn with_stray_quotes(text: Str, more: (u8, u8)?, try_file: fn(Str)) {
  breaks = ascii_set(",\r\n")
  var edges: List<Int> = [0]
  for at in 1..text.size {
    if breaks.has(text[at - 1]) or breaks.has(text[at]) { edges.push(at) }
  }

  for at, first in edges {
    for second in edges[at..] {
      var typed: Text = text, places: List<Int> = [first, second]
      if more is some((third, fourth)) {
        places += [Int(third) % text.size, Int(fourth) % text.size]
      }

      for place in places.sorted().reversed() { typed.insert(place, "\"") }
      try_file(typed)
    }
  }
}

test "no stray quote loses a reading" (sheet: Sheet, more: (u8, u8)?) {
  text = sheet.text("spot,date,thickness", at => "A,2026-01-01,0.{300 + at}")
  written = List.filled_by(sheet.more_rows + 1, at => reading("2026-01-01", 300 + at))
  if sheet.ending != :cr { expect readings_from(text) == written }
  with_stray_quotes(text, more, typed => {
    read = readings_from(typed) catch Refused(_) { return }
    expect (typed, read) == (typed, written)
  })
}

test "no stray quote loses a reading among blank rows" (sheet: Sheet, blank: Few, more: (u8, u8)?) {
  text = sheet.text("spot,date,thickness", at => if at == blank {
    "A,,"
  } else {
    "A,2026-01-01,0.{300 + at}"
  })

  written = List
    .filled_by(sheet.more_rows + 1, at => reading("2026-01-01", 300 + at))
    .filter(one => one.thousandths != 300 + blank)
  with_stray_quotes(text, more, typed => {
    read = readings_from(typed) catch Refused(_) { return }
    expect (typed, read) == (typed, written)
  })
}

test "no stray quote loses a spot's limits" (sheet: Sheet, more: (u8, u8)?) {
  text = sheet.text(spots_header.trim(), at => "S{at},0.250,0.050,60,,")
  with_stray_quotes(text, more, typed => {
    var pipeline = History.new()
    listed = set_spots(edit pipeline, typed) catch Refused(_) { return }
    expect (typed, listed) == (typed, sheet.more_rows + 1)
  })
}

test "a reading is added just if it's dated from 1950 up to today" (drawn: Date, today: Date) {
  taken = each(drawn, today, date("1949-12-31"), date("1950-01-01"))
  var pipeline = with_spots("A,0.250,0.050,60,,\n")
  text = "spot,date,thickness,replaced\nA,{taken},0.375,{each("no", "yes")}\n"
  added = add_readings(edit pipeline, text, today) catch Refused(_) { Added {} }
  expect added.new == if taken.year >= 1950 and taken <= today { 1 } else { 0 }
}

test "trips are read from any layout, and put in order of first day and then name" {
  text = """
    Last,crew, TRIP ,first
    2027-12-05,B,b,2027-12-03
    ,,,
    2027-12-09,B, a ,2027-12-03
    2027-12-05,A,contract,2026-12-05
    2027-12-03,A,B,2027-12-03
    """
  expect read_trips(text) == [
    Trip { name: "contract", first: day("2026-12-05"), last: day("2027-12-05") },
    Trip { name: "B", first: day("2027-12-03"), last: day("2027-12-03") },
    Trip { name: "a", first: day("2027-12-03"), last: day("2027-12-09") },
    Trip { name: "b", first: day("2027-12-03"), last: day("2027-12-05") },
  ]

  expect read_trips("trip,first,last\n") == []
}

test "every mistake in a list of trips is reported" {
  text = """
    trip,first,last
    feb,2027-02-01,2028-02-02
    feb,2027-02-01,2027-02-20
    ,2027-02-01,2027-02-20
    a\tb,2027-02-01,2027-02-20
    leap,2027-02-29,2027-03-20
    open,2027-02-01,
    back,2027-02-01,2027-01-31
    """
  expect read_trips(text) fails Refused {
    problems: [
      "line 2: feb lasts 367 days, but the most is 366",
      "line 3: feb is listed twice",
      `line 4: trip is "", but must be a name, on one line`,
      "line 5: trip is \"a\tb\", but must be a name, on one line",
      `line 6: first is "2027-02-29", but must be a date, such as 2027-01-31`,
      `line 7: last is "", but must be a date, such as 2027-01-31`,
      `line 8: last is "2027-01-31", but must be no earlier than the first day, 2027-02-01`,
    ],
  }

  expect read_trips("trip,start,last\n") fails Refused {
    problems: ["the header lacks these columns: first"],
  }
}

test "no stray quote loses a trip" (sheet: Sheet, more: (u8, u8)?) {
  text = sheet.text("trip,first,last", at => "T{at},2027-02-01,2027-02-20")
  with_stray_quotes(text, more, typed => {
    listed = read_trips(typed) catch Refused(_) { return }
    expect (typed, listed.size) == (typed, sheet.more_rows + 1)
  })
}
