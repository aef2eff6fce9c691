// Shorthand that the tests share.
import time { Date, DayNumber }
import ./history { History }
import ./schedule { Limits }
import ./season { MonthDay, Season, all_year }
import ./spot { Reading, Spot }
import ./thickness { Mils }

// The margin is reached at 0.300 in.
pub const roadside = Limits { minimum: 250, margin: 50, longest_interval: 60, season: all_year }

pub const spots_header = "spot,minimum,margin,interval_months,opens,closes\n"

pub fn date(text: Str) -> Date { Date.parse(text) else panic("a test's date is valid") }

pub fn day(text: Str) -> DayNumber { date(text).day_number() }

pub fn between(opens: Str, closes: Str) -> Season {
  Season {
    opens: MonthDay.read(opens) else panic("a test's season is valid"),
    closes: MonthDay.read(closes) else panic("a test's season is valid"),
  }
}

pub fn open(opens: Str, closes: Str) -> Limits {
  Limits { ..roadside, season: between(opens, closes) }
}

pub fn reading(on: Str, thousandths: Mils) -> Reading { Reading { date: date(on), thousandths } }

pub fn new_pipe(on: Str, thousandths: Mils) -> Reading {
  Reading { date: date(on), thousandths, replaced: true }
}

pub fn history_of(spots: [(Text, Spot)]) -> History {
  var pipeline = History.new()
  for (name, place) in spots {
    pipeline.set_limits(name, place.limits)
    _ = pipeline.add(name, place.readings)
    for void in place.voids { pipeline.void(name, void.reading, void.reason) }
    if place.retired is some(reason) { pipeline.retire(name, reason) }
  }

  pipeline
}

pub fn spot_with(readings: [Reading], limits: Limits = roadside) -> Spot {
  var made = Spot.new(limits)
  _ = made.add(readings)
  made
}

pub fn retired(take place: Spot, reason: Str = "dropped") -> Spot {
  place.retire(reason)
  place
}

// Returns the rows under a report's title, each split into its cells that aren't blank.
pub fn rows_under(title: Str, report: Str) -> List<List<Text>> {
  (_, some(rest)) = report.cut_text("\n{title}\n") else return []
  if rest.starts_with("\n") { return [] }
  rest.cut_text("\n\n").0
    .lines()
    .map(line => line.split_text("  ").map(cell => "{cell.trim()}").filter(cell => cell != ""))
}

// Returns a report with one of its sections left out.
pub fn without_section(title: Str, report: Str) -> Text {
  (head, some(rest)) = report.cut_text("\n{title}\n") else return report
  if rest.cut_text("\n\n").1 is some(tail) { "{head}\n{tail}" } else { head }
}

pub fn voided(take place: Spot, mistake: Reading, reason: Str) -> Spot {
  _ = place.add([mistake])
  place.void(mistake, reason)
  place
}

// Returns a report's rows as they'd be if this spot were retired.
pub fn with_no_crew(name: Str, take rows: List<List<Text>>) -> List<List<Text>> {
  for edit row in rows {
    if row[0] == name { row[row.size - 1].add("; retired, so no crew is sent") }
  }

  rows
}
