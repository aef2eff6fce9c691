// Reads the engineers' CSV files of spots, readings and trips.
import csv
import time { Date }
import ./history { History, UnknownSpot }
import ./input/csv_row { BadRow, Row, heading }
import ./input/stray_quotes { Contents }
import ./itinerary { Trip }
import ./schedule { Limits, Months }
import ./season { MonthDay, Season, all_year }
import ./spot { Reading, Void }

// Every mistake in a file, so that they can all be mended at once. The history may hold some of the
// file's other rows by then, and mustn't be saved.
pub data Refused { problems: List<Text> }

pub data Added {
  new: Int = 0,
  repeated: Int = 0,
  still_void: List<(Text, Void)> = [],  // Each void reading that's repeated, with its spot.
  not_measured: Set<Text> = Set(),      // The spots that have only blank rows.
}

// An earlier date is taken for a mistyped year. A saved history may still have one.
const earliest_date = Date { year: 1950, month: 1, day: 1 }

const max_trip_days = 366

// Adds the spots that are new, and updates the limits of the others. Returns how many are listed.
pub fn set_spots(edit pipeline: History, text: Str) -> Int {
  claim pipeline.keeps_readings_of(old pipeline) and pipeline.keeps_voids_of(old pipeline)
  claim pipeline.keeps_retirements_of(old pipeline)

  columns: [Str] = ["spot", "minimum", "margin", "interval_months", "opens", "closes"]
  var listed = Set<Text>()
  each_row(text, :spots, columns, [], row => {
    name = row.name("spot")
    if listed.has(name) { fail BadRow { why: "{name} is listed twice" } }
    listed.add(name)
    pipeline.set_limits(name, limits_in(row))
  })

  listed.size
}

pub fn add_readings(edit pipeline: History, text: Str, today: Date) -> Added {
  claim pipeline.keeps_readings_of(old pipeline) and pipeline.keeps_voids_of(old pipeline)
  claim pipeline.keeps_retirements_of(old pipeline)

  columns: [Str] = ["spot", "date", "thickness"]
  var by_spot = Map<Text, List<Reading>>()
  each_row(text, :readings(pipeline), columns, ["replaced"], row => {
    name = row.name("spot")
    reading = reading_in(row, today)
    if not pipeline.spots.has(name) { fail BadRow { why: "{UnknownSpot { name }}" } }
    edit batch = by_spot.get_or_insert(name, [])
    if reading is some(taken) { batch.push(taken) }
  })

  add_batches(edit pipeline, by_spot)
}

// Takes a file's readings, by spot. A spot that has only blank rows has none.
fn add_batches(edit pipeline: History, by_spot: Map<Text, List<Reading>>) -> Added {
  claim pipeline.keeps_readings_of(old pipeline) and pipeline.keeps_voids_of(old pipeline)
  claim pipeline.keeps_retirements_of(old pipeline)

  // No void reading is skipped in silence.
  claim every name, batch in by_spot {
    if (old pipeline).spots.get(name) is some(place) {
      every void in place.voids {
        if batch.has(void.reading) { result.still_void.has((name, void)) }
      }
    }
  }

  var added = Added {}
  for name, batch in by_spot {
    if batch.is_empty() {
      added.not_measured.add(name)
      continue
    }

    new = pipeline.add(name, batch) catch _ { panic("each row's spot is in the history") }
    added.new += new
    added.repeated += batch.size - new
    added.still_void.append(pipeline.spots[name].voids_among(batch).map(void => (copy name, void)))
  }

  added
}

// Returns the trips by their first days, and then by name.
pub fn read_trips(text: Str) -> List<Trip> {
  claim if succeeds {
    every at in 1..result.size {
      (result[at - 1].first, result[at - 1].name) <= (result[at].first, result[at].name)
    }
  }

  var listed = Set<Text>(), trips = List<Trip>()
  each_row(text, :trips, ["trip", "first", "last"], [], row => {
    name = row.name("trip")
    if not listed.add(name) { fail BadRow { why: "{name} is listed twice" } }
    trips.push(trip_in(row, name))
  })

  trips.sorted_by(trip => (trip.first, trip.name))
}

// Passes `handle` each row that isn't blank. `required` and `optional` name the columns that it
// reads.
fn each_row(
  text: Str,
  contents: Contents,
  required: [Str],
  optional: [Str],
  handle: fn(Row) fails BadRow,
) {
  var problems = List<Text>()
  {
    // `csv.named_reader` would refuse two columns of the same name, even if both are ignored.
    var reader = csv.reader(text, ',')
    header = if reader.next() { reader.row.map(heading) } else { [] }
    if stray_quotes.header_may_hide_a_row(reader.row, contents) {
      fail Refused { problems: ["line {reader.line}: {stray_quotes.problem}"] }
    }

    check_header(header, required, optional)

    while reader.next() {
      if stray_quotes.may_hide_a_row(reader.row, header.size) {
        problems.push("line {reader.line}: {stray_quotes.problem}")
        continue
      }

      if reader.row.size != header.size {
        fail csv.ParseError { line: reader.line, kind: :wrong_cell_count }
      }

      // Spreadsheets leave these.
      if reader.row.all(each_cell => each_cell.is_blank()) { continue }
      handle(Row { header, cells: reader.row }) catch e {
        problems.push("line {reader.line}: {e.why}")
      }
    }
  } catch csv.ParseError(e) {
    problems.push("line {e.line}: {e.kind.message()}")
  }

  if not problems.is_empty() { fail Refused { problems } }
}

fn check_header(header: [Text], required: [Str], optional: [Str]) {
  missing = required.filter(column => not header.any(name => name == column))
  if not missing.is_empty() {
    fail Refused { problems: ["the header lacks these columns: {missing.join(", ")}"] }
  }

  repeated = (required + optional).filter(column => header.count(name => name == column) > 1)
  if not repeated.is_empty() {
    fail Refused { problems: ["the header repeats these columns: {repeated.join(", ")}"] }
  }
}

fn limits_in(row: Row) -> Limits {
  minimum = row.mils("minimum")
  margin = row.mils("margin")
  longest_interval = parse_months(row.cell("interval_months"))
    else fail row.bad_cell("interval_months", "a whole number, 1 or more")
  Limits { minimum, margin, longest_interval, season: season_in(row) }
}

fn parse_months(text: Str) -> Months? { Months.of(try text.to_int()) }

fn season_in(row: Row) -> Season {
  if row.is_blank("opens") and row.is_blank("closes") { return all_year }
  Season { opens: month_day_in(row, "opens"), closes: month_day_in(row, "closes") }
}

fn month_day_in(row: Row, column: Str) -> MonthDay {
  MonthDay.read(row.cell(column)) else fail row.bad_cell(column, "a month and day, such as 12-01")
}

fn trip_in(row: Row, name: Str) -> Trip {
  (first, last) = (row.date("first"), row.date("last"))
  if last < first {
    fail row.bad_cell("last", "no earlier than the first day, {first}")
  }

  days = time.days_between(first, last) + 1
  if days > max_trip_days {
    fail BadRow { why: "{name} lasts {days.with_commas()} days, but the most is {max_trip_days}" }
  }

  Trip { name, first: first.day_number(), last: last.day_number() }
}

fn is_unmeasured(row: Row) -> Bool { row.is_blank("date") and row.is_blank("thickness") }

// Returns none for the blank row of a spot that the crew didn't reach.
fn reading_in(row: Row, today: Date) -> Reading? {
  if is_unmeasured(row) {
    if is_marked(row) {
      fail row.bad_cell("replaced", "no or blank in a row with no reading")
    }

    return none
  }

  date = row.date("date")
  if date < earliest_date { fail row.bad_cell("date", "no earlier than {earliest_date}") }

  if date > today { fail row.bad_cell("date", "no later than today, {today}") }
  replaced = is_marked(row)
  Reading { date, thousandths: row.mils("thickness"), replaced }
}

fn is_marked(row: Row) -> Bool {
  match row.cell("replaced").lower_ascii() {
    "yes" => true
    "no" | "" => false
    else => fail row.bad_cell("replaced", "yes, no or blank")
  }
}
