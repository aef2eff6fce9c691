// Reads the engineers' list of spots, with their limits.
import ../history { History }
import ../schedule { Limits, Months }
import ../season { MonthDay, Season, all_year }
import ./csv_file
import ./csv_row { BadRow, Row }

// Adds the spots that are new, and updates the limits of the others. Returns how many are listed.
pub fn set_spots(edit pipeline: History, text: Str) -> Int {
  claim pipeline.keeps_readings_of(old pipeline) and pipeline.keeps_voids_of(old pipeline)
  claim pipeline.keeps_retirements_of(old pipeline)

  columns: [Str] = ["spot", "minimum", "margin", "interval_months", "opens", "closes"]
  var listed = Set<Text>()
  csv_file.each_row(text, :spots, columns, [], row => {
    name = row.name("spot")
    if listed.has(name) { fail BadRow { why: "{name} is listed twice" } }
    listed.add(name)
    pipeline.set_limits(name, limits_in(row))
  })

  listed.size
}

fn limits_in(row: Row) -> Limits {
  minimum = row.mils("minimum")
  margin = row.mils("margin")
  longest_interval = parse_months(row.cell("interval_months"))
    else fail row.bad_cell("interval_months", "a whole number, 1 or more")
  Limits { minimum, margin, longest_interval, season: season_in(row) }
}

fn parse_months(text: Str) -> Months? { Months.of(try text.to_int()) }

fn season_in(row: Row) -> Season {
  if row.is_blank("opens") and row.is_blank("closes") { return all_year }
  Season { opens: month_day_in(row, "opens"), closes: month_day_in(row, "closes") }
}

fn month_day_in(row: Row, column: Str) -> MonthDay {
  MonthDay.read(row.cell(column)) else fail row.bad_cell(column, "a month and day, such as 12-01")
}
