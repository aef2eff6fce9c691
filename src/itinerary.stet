// Decides which of the crews' trips each spot goes on.
import time { DayNumber }
import ./season { Season }
import ./spot { Plan, Spot }

// Both days are included.
pub data Trip { name: Text, first: DayNumber, last: DayNumber }

// `trip` is a position in the list of trips. Any day from `from` to `by` will do for the visit.
pub data Slot { trip: Int, from: DayNumber, by: DayNumber }

pub type Assignment = waits | no_trip | on_trip(Slot)

pub spec fn is_usable(place: Spot, today: DayNumber, day: DayNumber) -> Bool {
  place.limits.season.is_open(day)
    and day >= today
    and every reading in place.readings {
      if not place.is_void(reading) { reading.date.day_number() < day }
    }
    and if place.plan(today).action is :visit(_) {
      place.plan(today).deadline is some(deadline) and day <= deadline.day
    }
}

// Says that a spot doesn't wait, and that no trip has a usable day for it.
pub spec fn lacks_trip(place: Spot, trips: [Trip], today: DayNumber, until: DayNumber) -> Bool {
  not (place.plan(today).action is :visit(visit) and visit > until) and every trip in trips {
    every day in trip.first..trip.last + 1 { not is_usable(place, today, day) }
  }
}

// The days on which a spot may be measured. A flagged spot has no deadline to keep.
data Window { season: Season, earliest: Int, deadline: DayNumber? }

fn Window.has(self, day: DayNumber) -> Bool {
  @earliest <= day <= (@deadline else day) and @season.is_open(day)
}

// Going back on the day of the last reading would show nothing new.
fn earliest_day(place: Spot, today: DayNumber) -> Int {
  claim result >= today
  claim every reading in place.readings {
    if not place.is_void(reading) { reading.date.day_number() < result }
  }

  claim result == today or any reading in place.readings {
    not place.is_void(reading) and reading.date.day_number() == result - 1
  }

  last_read = place.unvoided().map(reading => reading.date.day_number()).max() else return today
  max(today, last_read + 1)
}

fn window_of(place: Spot, plan: Plan, today: DayNumber) -> Window {
  proved require plan == place.plan(today)

  claim every day: DayNumber { result.has(day) == is_usable(place, today, day) }

  Window {
    season: place.limits.season,
    earliest: earliest_day(place, today),
    deadline: if plan.action is :visit(_) { plan.deadline?.day } else { none },
  }
}

// A flagged spot is measured as soon as it can be, and any other as late.
fn is_better(day: DayNumber, other: DayNumber, is_flagged: Bool) -> Bool {
  if is_flagged { day < other } else { day > other }
}

fn Window.best_day(self, trip: Trip, is_flagged: Bool) -> DayNumber? {
  claim if result is some(best) { trip.first <= best <= trip.last and @has(best) }
  claim every day in trip.first..trip.last + 1 {
    if @has(day) {
      result is some(best) and not is_better(day, best, is_flagged)
    }
  }

  first = max(trip.first, @earliest)
  last = min(trip.last, @deadline else trip.last)
  if first > last { return none }
  if is_flagged { @season.first_open_day(first, last) } else { @season.last_open_day(first, last) }
}

// Returns the best day of any trip, after the position of the first trip that has it.
fn Window.best_trip(self, trips: [Trip], is_flagged: Bool) -> (Int, DayNumber)? {
  claim @is_best(result, trips, trips.size, is_flagged)

  var best: (Int, DayNumber)? = none
  for at, trip in trips {
    invariant @is_best(best, trips, at, is_flagged)

    day = @best_day(trip, is_flagged) else continue
    if best is some((_, other)) and not is_better(day, other, is_flagged) { continue }
    best = (at, day)
  }

  best
}

// Says that `best` is the choice among the trips before `end`.
spec fn Window.is_best(
  self,
  best: (Int, DayNumber)?,
  trips: [Trip],
  end: Int,
  is_flagged: Bool,
) -> Bool {
  (if best is some((at, day)) {
    0 <= at < end and trips[at].first <= day <= trips[at].last and @has(day)
  })
    and every other in 0..end {
      every day in trips[other].first..trips[other].last + 1 {
        if @has(day) {
          best is some((at, chosen))
            and (is_better(chosen, day, is_flagged) or (chosen == day and at <= other))
        }
      }
    }
}

// Returns the ends of the trip's unbroken run of usable days that includes `chosen`.
fn Window.run_around(self, trip: Trip, chosen: DayNumber) -> (DayNumber, DayNumber) {
  proved require trip.first <= chosen <= trip.last and @has(chosen)

  claim trip.first <= result.0 <= chosen <= result.1 <= trip.last
  claim every day in result.0..result.1 + 1 { @has(day) }
  claim result.0 == trip.first or not @has(result.0 - 1)
  claim result.1 == trip.last or not @has(result.1 + 1)

  var from = chosen, by = chosen
  while from > trip.first and @has(from - 1) { from -= 1 }
  while by < trip.last and @has(by + 1) { by += 1 }
  (from, by)
}

// Places a spot's next visit. Of two trips that are as good, it takes the first in the list.
pub fn assign(
  place: Spot,
  plan: Plan,
  trips: [Trip],
  today: DayNumber,
  until: DayNumber,
) -> Assignment {
  proved require plan == place.plan(today)

  claim (result == :waits) == (plan.action is :visit(visit) and visit > until)
  claim (result == :no_trip) == lacks_trip(place, trips, today, until)

  // From and By are the ends of a run of usable days.
  claim if result is :on_trip(slot) {
    trips.get(slot.trip) is some(trip)
      and trip.first <= slot.from <= slot.by <= trip.last
      and every day in slot.from..slot.by + 1 { is_usable(place, today, day) }
      and (slot.from == trip.first or not is_usable(place, today, slot.from - 1))
      and (slot.by == trip.last or not is_usable(place, today, slot.by + 1))
  }

  // No trip has a better day, and none that's listed before has one as good.
  claim if result is :on_trip(slot) {
    every at, trip in trips {
      every day in trip.first..trip.last + 1 {
        if is_usable(place, today, day) {
          match plan.action {
            :attend(_) => slot.from < day or (slot.from == day and slot.trip <= at)
            :visit(_) => slot.by > day or (slot.by == day and slot.trip <= at)
          }
        }
      }
    }
  }

  // A trip never puts off a visit, so nobody is sent after the wall has run into its margin.
  claim if result is :on_trip(slot) and plan.action is :visit(visit) { slot.by <= visit }

  if plan.action is :visit(visit) and visit > until { return :waits }

  window = window_of(place, plan, today)
  is_flagged = plan.action is :attend(_)
  (trip, chosen) = window.best_trip(trips, is_flagged) else return :no_trip
  (from, by) = window.run_around(trips[trip], chosen)
  :on_trip(Slot { trip, from, by })
}
