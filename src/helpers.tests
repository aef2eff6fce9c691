// Shorthand that the tests share.
import time { Date, DayNumber }
import ./season { MonthDay, Season }

pub fn date(text: Str) -> Date { Date.parse(text) else panic("a test's date is valid") }

pub fn day(text: Str) -> DayNumber { date(text).day_number() }

pub fn between(opens: Str, closes: Str) -> Season {
  Season {
    opens: MonthDay.read(opens) else panic("a test's season is valid"),
    closes: MonthDay.read(closes) else panic("a test's season is valid"),
  }
}
