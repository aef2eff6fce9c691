// Reads the engineers' CSV files of spots, readings and trips.
import csv
import time { Date }
import unicode
import ./history { History, UnknownSpot }
import ./itinerary { Trip }
import ./schedule { Limits, Months }
import ./season { MonthDay, Season, all_year }
import ./spot { Reading, Void }
import ./thickness { Mils }

// Every mistake in a file, so that they can all be mended at once. The history may hold some of the
// file's other rows by then, and mustn't be saved.
pub data Refused { problems: List<Text> }

pub data Added {
  new: Int = 0,
  repeated: Int = 0,
  still_void: List<(Text, Void)> = [],  // Each void reading that's repeated, with its spot.
  not_measured: Set<Text> = Set(),      // The spots that have only blank rows.
}

data BadRow { why: Text }

data Row { header: [Text], cells: [Text] } where cells.size == header.size

// An earlier date is taken for a mistyped year. A saved history may still have one.
const earliest_date = Date { year: 1950, month: 1, day: 1 }

const max_trip_days = 366

const line_breaks = ascii_set("\r\n")
const stray_quote = "a row spans lines and may have swallowed another, so look for a stray quote"

// Adds the spots that are new, and updates the limits of the others. Returns how many are listed.
pub fn set_spots(edit pipeline: History, text: Str) -> Int {
  claim pipeline.keeps_readings_of(old pipeline) and pipeline.keeps_voids_of(old pipeline)
  claim pipeline.keeps_retirements_of(old pipeline)

  columns: [Str] = ["spot", "minimum", "margin", "interval_months", "opens", "closes"]
  var listed = Set<Text>()
  each_row(text, columns, [], has_inches, row => {
    name = name_in(row, "spot")
    if listed.has(name) { fail BadRow { why: "{name} is listed twice" } }
    listed.add(name)
    pipeline.set_limits(name, limits_in(row))
  })

  listed.size
}

pub fn add_readings(edit pipeline: History, text: Str, today: Date) -> Added {
  claim pipeline.keeps_readings_of(old pipeline) and pipeline.keeps_voids_of(old pipeline)
  claim pipeline.keeps_retirements_of(old pipeline)

  columns: [Str] = ["spot", "date", "thickness"]
  var by_spot = Map<Text, List<Reading>>()
  each_row(
    text,
    columns,
    ["replaced"],
    line => is_reading_row(line, pipeline),
    row => {
      name = name_in(row, "spot")
      reading = reading_in(row, today)
      if not pipeline.spots.has(name) { fail BadRow { why: "{UnknownSpot { name }}" } }
      edit batch = by_spot.get_or_insert(name, [])
      if reading is some(taken) { batch.push(taken) }
    },
  )

  add_batches(edit pipeline, by_spot)
}

// Takes a file's readings, by spot. A spot that has only blank rows has none.
fn add_batches(edit pipeline: History, by_spot: Map<Text, List<Reading>>) -> Added {
  claim pipeline.keeps_readings_of(old pipeline) and pipeline.keeps_voids_of(old pipeline)
  claim pipeline.keeps_retirements_of(old pipeline)

  // No void reading is skipped in silence.
  claim every name, batch in by_spot {
    if (old pipeline).spots.get(name) is some(place) {
      every void in place.voids {
        if batch.has(void.reading) { result.still_void.has((name, void)) }
      }
    }
  }

  var added = Added {}
  for name, batch in by_spot {
    if batch.is_empty() {
      added.not_measured.add(name)
      continue
    }

    new = pipeline.add(name, batch) catch _ { panic("each row's spot is in the history") }
    added.new += new
    added.repeated += batch.size - new
    added.still_void.append(pipeline.spots[name].voids_among(batch).map(void => (copy name, void)))
  }

  added
}

// Returns the trips by their first days, and then by name.
pub fn read_trips(text: Str) -> List<Trip> {
  claim if succeeds {
    every at in 1..result.size {
      (result[at - 1].first, result[at - 1].name) <= (result[at].first, result[at].name)
    }
  }

  var listed = Set<Text>(), trips = List<Trip>()
  each_row(text, ["trip", "first", "last"], [], is_trip_row, row => {
    name = name_in(row, "trip")
    if not listed.add(name) { fail BadRow { why: "{name} is listed twice" } }
    trips.push(trip_in(row, name))
  })

  trips.sorted_by(trip => (trip.first, trip.name))
}

// `is_row` says whether a later line of the header looks like one of this file's rows.
fn each_row(
  text: Str,
  required: [Str],
  optional: [Str],
  is_row: fn(Row) -> Bool,
  handle: fn(Row) fails BadRow,
) {
  var problems = List<Text>()
  {
    // `csv.named_reader` would refuse two columns of the same name, even if both are ignored.
    var reader = csv.reader(text, ',')
    header = if reader.next() { reader.row.map(heading) } else { [] }
    if may_hide_a_row(reader.row, header.size) or runs_into_a_row(reader.row, is_row) {
      fail Refused { problems: ["line {reader.line}: {stray_quote}"] }
    }

    check_header(header, required, optional)

    while reader.next() {
      if may_hide_a_row(reader.row, header.size) {
        problems.push("line {reader.line}: {stray_quote}")
        continue
      }

      if reader.row.size != header.size {
        fail csv.ParseError { line: reader.line, kind: :wrong_cell_count }
      }

      // Spreadsheets leave these.
      if reader.row.all(each_cell => each_cell.is_blank()) { continue }
      handle(Row { header, cells: reader.row }) catch e {
        problems.push("line {reader.line}: {e.why}")
      }
    }
  } catch csv.ParseError(e) {
    problems.push("line {e.line}: {e.kind.message()}")
  }

  if not problems.is_empty() { fail Refused { problems } }
}

// Two stray quotes, such as ditto marks, make one cell of all that's between them.
fn may_hide_a_row(cells: [Text], columns: Int) -> Bool {
  cells.any(text => text.find_in(line_breaks) is not none)
    and cells.sum(text => text.count(",")) >= columns - 1
}

// A header that swallows a row can take its cells as more columns, and then the commas aren't in
// any cell. So this reads its lines without quotes, and looks for a row under the first of them.
fn runs_into_a_row(header: [Text], is_row: fn(Row) -> Bool) -> Bool {
  unquoted = header.join(",").replace("\"", "")
  lines = unquoted.split_in(line_breaks).map(line => line.split(',').map(text => "{text}"))
  first = lines[0].map(heading)
  lines[1..].any(cells => cells.size == first.size and is_row(Row { header: first, cells }))
}

fn has_inches(row: Row) -> Bool {
  ["thickness", "minimum"].any(column => thickness.parse_inches(cell(row, column)) is not none)
}

fn is_reading_row(row: Row, pipeline: History) -> Bool {
  has_inches(row) or (is_unmeasured(row) and pipeline.spots.has(cell(row, "spot")))
}

fn is_trip_row(row: Row) -> Bool { Date.parse(cell(row, "first")) is not none }

fn heading(text: Str) -> Text { unicode.trim(text).lower_ascii() }

fn check_header(header: [Text], required: [Str], optional: [Str]) {
  missing = required.filter(column => not header.any(name => name == column))
  if not missing.is_empty() {
    fail Refused { problems: ["the header lacks these columns: {missing.join(", ")}"] }
  }

  repeated = (required + optional).filter(column => header.count(name => name == column) > 1)
  if not repeated.is_empty() {
    fail Refused { problems: ["the header repeats these columns: {repeated.join(", ")}"] }
  }
}

// A column that may be left out reads as blank.
fn cell(row: Row, column: Str) -> Str {
  at = row.header.find_where(name => name == column) else return ""
  unicode.trim(row.cells[at])
}

fn bad_cell(row: Row, column: Str, expected: Str) -> BadRow {
  BadRow { why: "{column} is \"{cell(row, column)}\", but must be {expected}" }
}

fn name_in(row: Row, column: Str) -> Text {
  name = cell(row, column)
  if name.is_empty() or name.chars.any(char => char.is_unsafe_to_print() or char is '\n' | '\t') {
    fail bad_cell(row, column, "a name, on one line")
  }

  name
}

fn mils_in(row: Row, column: Str) -> Mils {
  thickness.parse_inches(cell(row, column)) else fail bad_cell(row, column, thickness.expected)
}

fn date_in(row: Row, column: Str) -> Date {
  Date.parse(cell(row, column)) else fail bad_cell(row, column, "a date, such as 2027-01-31")
}

fn limits_in(row: Row) -> Limits {
  minimum = mils_in(row, "minimum")
  margin = mils_in(row, "margin")
  longest_interval = parse_months(cell(row, "interval_months"))
    else fail bad_cell(row, "interval_months", "a whole number, 1 or more")
  Limits { minimum, margin, longest_interval, season: season_in(row) }
}

fn parse_months(text: Str) -> Months? { Months.of(try text.to_int()) }

fn season_in(row: Row) -> Season {
  if cell(row, "opens").is_empty() and cell(row, "closes").is_empty() { return all_year }
  Season { opens: month_day_in(row, "opens"), closes: month_day_in(row, "closes") }
}

fn month_day_in(row: Row, column: Str) -> MonthDay {
  MonthDay.read(cell(row, column)) else fail bad_cell(row, column, "a month and day, such as 12-01")
}

fn trip_in(row: Row, name: Str) -> Trip {
  (first, last) = (date_in(row, "first"), date_in(row, "last"))
  if last < first {
    fail bad_cell(row, "last", "no earlier than the first day, {first}")
  }

  days = time.days_between(first, last) + 1
  if days > max_trip_days {
    fail BadRow { why: "{name} lasts {days.with_commas()} days, but the most is {max_trip_days}" }
  }

  Trip { name, first: first.day_number(), last: last.day_number() }
}

fn is_unmeasured(row: Row) -> Bool {
  cell(row, "date").is_empty() and cell(row, "thickness").is_empty()
}

// Returns none for the blank row of a spot that the crew didn't reach.
fn reading_in(row: Row, today: Date) -> Reading? {
  if is_unmeasured(row) {
    if is_marked(row) {
      fail bad_cell(row, "replaced", "no or blank in a row with no reading")
    }

    return none
  }

  date = date_in(row, "date")
  if date < earliest_date {
    fail bad_cell(row, "date", "no earlier than {earliest_date}")
  }

  if date > today { fail bad_cell(row, "date", "no later than today, {today}") }
  replaced = is_marked(row)
  Reading { date, thousandths: mils_in(row, "thickness"), replaced }
}

fn is_marked(row: Row) -> Bool {
  match cell(row, "replaced").lower_ascii() {
    "yes" => true
    "no" | "" => false
    else => fail bad_cell(row, "replaced", "yes, no or blank")
  }
}
