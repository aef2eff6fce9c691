// The part of each year in which a spot can be reached.
import json { Json }
import time { Date, DayNumber }

// A day of any year, written as MM-DD.
pub data MonthDay { month: time.Month, day: time.Day } where day <= time.days_in_month(2000, month)

pub MonthDay is Shown {
  fn text(self) -> Text { "{@month.zero_pad(2)}-{@day.zero_pad(2)}" }
}

pub MonthDay is FromText {
  misfit = "a month and day, such as 12-01"

  fn read(text: Str) -> MonthDay? {
    date = try Date.parse("2000-{text}")  // That was a leap year, so 02-29 is allowed.
    MonthDay { month: date.month, day: date.day }
  }
}

// Both ends are included. A season that closes before it opens runs over the new year.
pub data Season { opens: MonthDay, closes: MonthDay }

pub Season is Json

pub Season is Shown {
  fn text(self) -> Text {
    if self == all_year { "all year" } else { "{@opens} to {@closes}" }
  }
}

pub const all_year = Season {
  opens: MonthDay { month: 1, day: 1 },
  closes: MonthDay { month: 12, day: 31 },
}

// Writes a date as a number such as 20270131. Unlike a Date, it may be any year's February 29.
spec fn stamp(year: Int, month: Int, day: Int) -> Int { year * 10_000 + month * 100 + day }

// Says that a date is between the opening in `year` and the first closing from then on.
spec fn Season.covers_from(self, year: Int, date: Date) -> Bool {
  opening = stamp(year, @opens.month, @opens.day)
  same_year = stamp(year, @closes.month, @closes.day)
  closing = if same_year >= opening {
    same_year
  } else {
    stamp(year + 1, @closes.month, @closes.day)
  }

  opening <= stamp(date.year, date.month, date.day) <= closing
}

pub fn Season.is_open(self, day: DayNumber) -> Bool {
  spec on = Date.from_day_number(day)
  claim result == (@covers_from(on.year, on) or @covers_from(on.year - 1, on))
  claim if self == all_year { result }

  date = Date.from_day_number(day)
  has_opened = (date.month, date.day) >= (@opens.month, @opens.day)
  has_closed = (date.month, date.day) > (@closes.month, @closes.day)
  if (@opens.month, @opens.day) <= (@closes.month, @closes.day) {
    has_opened and not has_closed
  } else {
    has_opened or not has_closed
  }
}

// Returns the first day from `first` to `last` on which the spot can be reached.
pub fn Season.first_open_day(self, first: DayNumber, last: DayNumber) -> DayNumber? {
  claim match result {
    some(found) => first <= found <= last
      and @is_open(found)
      and every day in first..found { not @is_open(day) }
    none => every day in first..last + 1 { not @is_open(day) }
  }

  for day in first..last + 1 {
    if @is_open(day) { return day }
  }

  none
}

// Returns the last day from `first` to `last` on which the spot can be reached.
pub fn Season.last_open_day(self, first: DayNumber, last: DayNumber) -> DayNumber? {
  claim match result {
    some(found) => first <= found <= last
      and @is_open(found)
      and every day in found + 1..last + 1 { not @is_open(day) }
    none => every day in first..last + 1 { not @is_open(day) }
  }

  for day in reverse first..last + 1 {
    if @is_open(day) { return day }
  }

  none
}
