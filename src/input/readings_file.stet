// Adds a file of readings to a history. It may be a sheet that a crew has filled in.
import time { Date }
import ../history { History, UnknownSpot }
import ../spot { Reading, Void }
import ./csv_file
import ./csv_row { BadRow, Row }

pub data Added {
  new: Int = 0,
  repeated: Int = 0,
  still_void: List<(Text, Void)> = [],  // Each void reading that's repeated, with its spot.
  not_measured: Set<Text> = Set(),      // The spots that have only blank rows.
}

// An earlier date is taken for a mistyped year. A saved history may still have one.
const earliest_date = Date { year: 1950, month: 1, day: 1 }

pub fn add_readings(edit pipeline: History, text: Str, today: Date) -> Added {
  claim pipeline.keeps_readings_of(old pipeline) and pipeline.keeps_voids_of(old pipeline)
  claim pipeline.keeps_retirements_of(old pipeline)

  columns: [Str] = ["spot", "date", "thickness"]
  var by_spot = Map<Text, List<Reading>>()
  csv_file.each_row(text, :readings(pipeline), columns, ["replaced"], row => {
    name = row.name("spot")
    reading = reading_in(row, today)
    if not pipeline.spots.has(name) { fail BadRow { why: "{UnknownSpot { name }}" } }
    edit batch = by_spot.get_or_insert(name, [])
    if reading is some(taken) { batch.push(taken) }
  })

  add_batches(edit pipeline, by_spot)
}

// Takes a file's readings, by spot. A spot that has only blank rows has none.
fn add_batches(edit pipeline: History, by_spot: Map<Text, List<Reading>>) -> Added {
  claim pipeline.keeps_readings_of(old pipeline) and pipeline.keeps_voids_of(old pipeline)
  claim pipeline.keeps_retirements_of(old pipeline)

  // No void reading is skipped in silence.
  claim every name, batch in by_spot {
    if (old pipeline).spots.get(name) is some(place) {
      every void in place.voids {
        if batch.has(void.reading) { result.still_void.has((name, void)) }
      }
    }
  }

  var added = Added {}
  for name, batch in by_spot {
    if batch.is_empty() {
      added.not_measured.add(name)
      continue
    }

    new = pipeline.add(name, batch) catch _ { panic("each row's spot is in the history") }
    added.new += new
    added.repeated += batch.size - new
    added.still_void.append(pipeline.spots[name].voids_among(batch).map(void => (copy name, void)))
  }

  added
}

// Returns none for the blank row of a spot that the crew didn't reach.
fn reading_in(row: Row, today: Date) -> Reading? {
  if is_unmeasured(row) {
    if is_marked(row) {
      fail row.bad_cell("replaced", "no or blank in a row with no reading")
    }

    return none
  }

  date = row.date("date")
  if date < earliest_date { fail row.bad_cell("date", "no earlier than {earliest_date}") }

  if date > today { fail row.bad_cell("date", "no later than today, {today}") }
  replaced = is_marked(row)
  Reading { date, thousandths: row.mils("thickness"), replaced }
}

fn is_unmeasured(row: Row) -> Bool { row.is_blank("date") and row.is_blank("thickness") }

fn is_marked(row: Row) -> Bool {
  match row.cell("replaced").lower_ascii() {
    "yes" => true
    "no" | "" => false
    else => fail row.bad_cell("replaced", "yes, no or blank")
  }
}
