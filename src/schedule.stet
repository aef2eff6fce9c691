// Decides when a spot has to be measured next.
import time { Date, DayNumber }
import ./season { Season }
import ./thickness { Mils }
import ./thinning { Fall, Point, Rate, Trend }

// Until its history is established, a spot is measured again within this many months.
const short_history_months = 12

pub const first_day: DayNumber = -719_528  // This is 0000-01-01.
const last_day: DayNumber = 2_932_896      // This is 9999-12-31.

pub type Months = Int where it >= 1

// What the engineers have set for a spot.
pub data Limits { minimum: Mils, margin: Mils, longest_interval: Months, season: Season }

// What sets a deadline.
pub type Basis = margin_reached | long_term_rate | recent_rate | longest_interval | short_history

pub data Deadline { day: DayNumber, basis: Basis }

// The last day on which a rate leaves the whole margin. It may be past the end of the calendar.
pub data Forecast { day: Int, rate: Rate, basis: Basis }

// Why a spot needs attention now. The most urgent comes first.
pub type Alert = at_minimum | inside_margin | overdue | no_access | never_measured

pub type Action = visit(DayNumber) | attend(Alert)

// Says that a wall which goes on thinning at this rate still has its whole margin on this day.
spec fn keeps_margin_at(spare: Int, from: Int, rate: Rate, day: Int) -> Bool {
  (day - from) * rate.loss <= spare * rate.days
}

pub spec fn keeps_margin(limits: Limits, trend: Trend, day: Int) -> Bool {
  spare = trend.thinnest.mils - limits.minimum - limits.margin
  every fall in trend.falls { keeps_margin_at(spare, fall.day, fall.rate, day) }
    and if trend.rates is some(rates) {
      keeps_margin_at(spare, trend.thinnest.day, rates.long_term, day)
        and keeps_margin_at(spare, trend.thinnest.day, rates.recent, day)
    }
}

fn spare_metal(limits: Limits, trend: Trend) -> Int {
  trend.thinnest.mils - limits.minimum - limits.margin
}

// Returns none if the rate would never use up the spare metal.
fn forecast_at(spare: Int, from: DayNumber, rate: Rate, basis: Basis) -> Forecast? {
  if rate.loss == 0 { return none }
  Forecast { day: from + spare * rate.days / rate.loss, rate, basis }  // This rounds down.
}

// Of the falls that give the earliest day, this takes the fastest.
fn earliest_fall(spare: Int, falls: [Fall]) -> Forecast? {
  require spare > 0

  claim every fall in falls {
    if fall.rate.loss > 0 {
      result is some(found) and keeps_margin_at(spare, fall.day, fall.rate, found.day)
    }
  }

  claim if result is some(found) {
    any fall in falls {
      found.day >= fall.day and not keeps_margin_at(spare, fall.day, fall.rate, found.day + 1)
    }
  }

  var earliest: Forecast? = none
  for fall in falls {
    next = forecast_at(spare, fall.day, fall.rate, :recent_rate) else continue
    if earliest is some(best) {
      if next.day > best.day { continue }
      if next.day == best.day and not next.rate.is_faster_than(best.rate) { continue }
    }

    earliest = next
  }

  earliest
}

// Returns the earliest day that any rate gives, or none if there's no loss or no spare metal.
pub fn forecast(limits: Limits, trend: Trend) -> Forecast? {
  claim if result is some(found) {
    keeps_margin(limits, trend, found.day) and not keeps_margin(limits, trend, found.day + 1)
  }

  claim if result is none and trend.thinnest.mils > limits.minimum + limits.margin {
    every fall in trend.falls { fall.rate.loss == 0 }
      and if trend.rates is some(rates) { rates.long_term.loss == 0 and rates.recent.loss == 0 }
  }

  spare = spare_metal(limits, trend)
  if spare <= 0 { return none }

  by_fall = earliest_fall(spare, trend.falls)
  rates = trend.rates else return by_fall
  basis = if rates.is_speeding_up() { Basis.recent_rate } else { Basis.long_term_rate }
  by_rates = forecast_at(spare, trend.thinnest.day, rates.governing(), basis) else return by_fall
  if by_fall is some(fall) and fall.day < by_rates.day { fall } else { by_rates }
}

// A fall is shown as the recent rate if it gives the earliest day.
pub fn shown_recent_rate(limits: Limits, trend: Trend) -> Rate? {
  if forecast(limits, trend) is some(found) and found.basis == :recent_rate { return found.rate }
  trend.rates?.recent
}

// Says that `day` is no later than the same day of the month, this many months after `from`.
pub spec fn is_within_months(from: DayNumber, months: Int, day: DayNumber) -> Bool {
  (start, end) = (Date.from_day_number(from), Date.from_day_number(day))
  passed = (end.year - start.year) * 12 + end.month - start.month
  passed < months or (passed == months and end.day <= start.day)
}

// Says that a day is within the longest interval, and within the 12 months of a short history.
pub spec fn keeps_intervals(limits: Limits, trend: Trend, day: DayNumber) -> Bool {
  is_within_months(trend.measured_on, limits.longest_interval, day)
    and if trend.measured_on - trend.first_visit < 180 {
      is_within_months(trend.measured_on, 12, day)
    }
}

// An interval that outlasts the calendar ends with it, which is only ever earlier.
fn months_after(day: DayNumber, months: Months) -> DayNumber {
  claim result >= day
  claim every other: DayNumber { (other <= result) == is_within_months(day, months, other) }

  later = Date.from_day_number(day).plus_months(months) else return last_day
  later.day_number()
}

// Returns the deadline that holds however slowly the wall is thinning.
fn routine_deadline(limits: Limits, trend: Trend) -> Deadline {
  claim every day: DayNumber { (day <= result.day) == keeps_intervals(limits, trend, day) }

  is_established = thinning.is_established(trend.first_visit, trend.measured_on)
  if is_established or limits.longest_interval <= short_history_months {
    day = months_after(trend.measured_on, limits.longest_interval)
    return Deadline { day, basis: :longest_interval }
  }

  Deadline { day: months_after(trend.measured_on, short_history_months), basis: :short_history }
}

// Returns the last day on which the spot may be measured, whether or not it can be reached then.
pub fn deadline(limits: Limits, trend: Trend) -> Deadline {
  // It's the last day that all the rates and the intervals allow.
  claim keeps_intervals(limits, trend, result.day)
  claim if trend.thinnest.mils > limits.minimum + limits.margin {
    every day: DayNumber {
      (day <= result.day)
        == (keeps_margin(limits, trend, day) and keeps_intervals(limits, trend, day))
    }
  } else {
    result.day == trend.thinnest.day
  }

  if spare_metal(limits, trend) <= 0 {
    return Deadline { day: trend.thinnest.day, basis: :margin_reached }
  }

  routine = routine_deadline(limits, trend)
  found = forecast(limits, trend) else return routine
  if found.day >= routine.day { return routine }
  Deadline { day: found.day, basis: found.basis }
}

// `earliest` is the first day on which a visit could be made.
pub fn next_action(limits: Limits, trend: Trend, earliest: Int) -> Action {
  require earliest >= first_day

  spec mils = trend.thinnest.mils
  spec last = deadline(limits, trend).day
  claim match result {
    :attend(:at_minimum) => mils <= limits.minimum
    :attend(:inside_margin) => limits.minimum < mils <= limits.minimum + limits.margin
    else => mils > limits.minimum + limits.margin
  }

  claim match result {
    :visit(day) => earliest <= day <= last
      and limits.season.is_open(day)
      and every later in day + 1..last + 1 { not limits.season.is_open(later) }
    :attend(:overdue) => last < earliest
    :attend(:no_access) => earliest <= last
      and every day in earliest..last + 1 { not limits.season.is_open(day) }
    :attend(:never_measured) => false
    else => true
  }

  // Nobody is sent after the wall has run into its margin, or after too long a wait.
  claim if result is :visit(day) { keeps_margin(limits, trend, day) }
  claim if result is :visit(day) { keeps_intervals(limits, trend, day) }

  if trend.thinnest.mils <= limits.minimum { return :attend(:at_minimum) }
  if trend.thinnest.mils <= limits.minimum + limits.margin { return :attend(:inside_margin) }

  due = deadline(limits, trend).day
  if due < earliest { return :attend(:overdue) }
  day = limits.season.last_open_day(earliest, due) else return :attend(:no_access)
  :visit(day)
}

// A season never puts a visit after the deadline that the spot would have with any other access.
pub proof fn season_gains_no_time(
  limits: Limits,
  other: Season,
  trend: Trend,
  earliest: DayNumber,
) {
  claim if next_action(limits, trend, earliest) is :visit(day) {
    day <= deadline(Limits { ..limits, season: other }, trend).day
  }
}
