// One fixed spot on the pipeline, and all that has been measured there.
import json { Json }
import time { Date, DayNumber }
import ./schedule { Action, Deadline, Limits }
import ./thickness { Mils }
import ./thinning { Point, Trend }

// `replaced` marks a reading of new pipe, which starts the spot afresh from that date.
pub data Reading { date: Date, thousandths: Mils, replaced: Bool = false }

pub fn Reading.point(self) -> Point {
  claim result.day == @date.day_number() and result.mils == @thousandths

  Point { day: @date.day_number(), mils: @thousandths }
}

// An engineer's decision that a reading was a mistake.
pub data Void { reading: Reading, reason: Text }

// The readings are in the order that they were added. A voided one stays among them.
pub type Spot {
  pub limits: Limits,
  pub readonly readings: List<Reading>,
  pub readonly voids: List<Void> = [],
  // Why it's no longer visited. Its plan doesn't depend on this.
  pub readonly retired: Text? = none,
}

pub Spot is Json

// A spot that has never been measured has no trend and no deadline.
pub data Plan { trend: Trend?, deadline: Deadline?, action: Action }

pub fn Spot.new(limits: Limits) -> Spot { Spot { limits, readings: [] } }

// Says that this spot is `was` with one more reading, whatever its date.
pub spec fn Spot.is_with(self, was: Spot, added: Reading) -> Bool {
  @readings == was.readings + [added] and @limits == was.limits and @voids == was.voids
}

// Skips the readings that are already there, so that a file can safely be added twice, and returns
// how many were new. Each call goes through all that the spot has, so pass a file's together.
pub fn Spot.add(edit self, batch: [Reading]) -> Int {
  spec had = (old @readings).size
  claim result >= 0 and @readings.size == had + result and @readings[..had] == old @readings
  claim every reading in batch { @readings.has(reading) }
  claim every at in had..@readings.size {
    batch.has(@readings[at]) and not @readings[..at].has(@readings[at])
  }

  claim @limits == old @limits and @voids == old @voids

  // The proofs of rules 3 and 7 suppose this of a spot that has had a reading added.
  claim if batch.size == 1 and result == 1 { @is_with(old self, batch[0]) }

  var known = Set.of(@readings), added = 0
  for reading in batch {
    invariant every one: Reading { known.has(one) == @readings.has(one) }

    if not known.add(reading) { continue }
    @readings.push(reading)
    added += 1
  }

  added
}

pub table VoidError | message: Str {
  no_such_reading   | "there's no such reading"
  already_void      | "that reading is already void"
  not_void          | "that reading isn't void"
}

pub fn Spot.is_void(self, reading: Reading) -> Bool { @voids.any(void => void.reading == reading) }

// Returns the voids whose readings are in the batch.
pub fn Spot.voids_among(self, batch: [Reading]) -> List<Void> {
  @voids.filter(void => batch.has(void.reading))
}

pub fn Spot.void(edit self, reading: Reading, reason: Str) {
  if not @readings.has(reading) { fail VoidError.no_such_reading }
  if @is_void(reading) { fail VoidError.already_void }
  @voids.push(Void { reading, reason })
}

pub fn Spot.restore(edit self, reading: Reading) {
  if not @readings.has(reading) { fail VoidError.no_such_reading }
  if not @is_void(reading) { fail VoidError.not_void }
  @voids.retain(void => void.reading != reading)
}

pub table RetireError | message: Str {
  already_retired     | "that spot is already retired"
  not_retired         | "that spot isn't retired"
}

pub fn Spot.is_retired(self) -> Bool { @retired is not none }

// Says that two spots are the same, apart from whether they're retired.
pub spec fn Spot.is_like(self, other: Spot) -> Bool {
  @limits == other.limits and @readings == other.readings and @voids == other.voids
}

pub fn Spot.retire(edit self, reason: Str) {
  if @is_retired() { fail RetireError.already_retired }
  @retired = reason
}

pub fn Spot.resume(edit self) {
  if not @is_retired() { fail RetireError.not_retired }
  @retired = none
}

// Returns the readings that aren't void, including those of pipe that has been replaced.
pub fn Spot.unvoided(self) -> List<Reading> { @readings.filter(reading => not @is_void(reading)) }

pub fn last_marked_on(readings: [Reading]) -> Date? {
  claim every reading in readings {
    if reading.replaced { result is some(laid) and reading.date <= laid }
  }

  claim if result is some(laid) {
    any reading in readings { reading.replaced and reading.date == laid }
  }

  readings.filter(reading => reading.replaced).map(reading => reading.date).max()
}

pub fn Spot.replaced_on(self) -> Date? {
  claim every reading in @readings {
    if reading.replaced and not @is_void(reading) { result is some(laid) and reading.date <= laid }
  }

  claim if result is some(laid) {
    any reading in @readings {
      reading.replaced and not @is_void(reading) and reading.date == laid
    }
  }

  last_marked_on(@unvoided())
}

// On the day of a replacement, only the marked readings are of the new pipe.
pub fn Reading.is_of_pipe_laid(self, replaced_on: Date?) -> Bool {
  laid = replaced_on else return true
  @date > laid or (@date == laid and @replaced)
}

// Says that a reading isn't void, and that the pipe hasn't been replaced since it was taken.
pub spec fn Spot.is_current(self, reading: Reading) -> Bool {
  not @is_void(reading) and every other in @readings {
    if other.replaced and not @is_void(other) {
      other.date < reading.date or (other.date == reading.date and reading.replaced)
    }
  }
}

// Returns the readings of the pipe that's there now, by date, with each day's thinnest first.
pub fn Spot.current_pipe(self) -> List<Reading> {
  claim every reading in result { @readings.has(reading) and @is_current(reading) }
  claim every reading in @readings {
    if @is_current(reading) { result.has(reading) }
  }

  claim every at in 1..result.size {
    (result[at - 1].date, result[at - 1].thousandths) <= (result[at].date, result[at].thousandths)
  }

  replaced_on = @replaced_on()
  @unvoided()
    .filter(reading => reading.is_of_pipe_laid(replaced_on))
    .sorted_by(reading => (reading.date, reading.thousandths))
}

// Returns the present pipe's thinnest reading of each day, by date.
pub fn Spot.points(self) -> List<Point> {
  claim thinning.is_in_order(result)
  claim every point in result {
    any reading in @current_pipe() { reading.point() == point }
  }

  claim every reading in @current_pipe() {
    any point in result {
      point.day == reading.point().day and point.mils <= reading.thousandths
    }
  }

  // That implies this, but `Spot.plan` needs it to prove its claim about a visit.
  claim result.last()?.day == @current_pipe().last()?.point().day

  var points = @current_pipe().map(reading => reading.point())
  proof keeps_each_days_thinnest(points)
  points.dedup_by(point => point.day)
  points
}

proof fn keeps_each_days_thinnest(points: [Point]) {
  require every at in 1..points.size {
    (points[at - 1].day, points[at - 1].mils) <= (points[at].day, points[at].mils)
  }

  decreases points.size

  spec kept = points.deduped_by(point => point.day)
  claim if points.size > 0 {
    kept[kept.size - 1].day == points[points.size - 1].day
      and kept[kept.size - 1].mils <= points[points.size - 1].mils
  }

  claim every point in points {
    any one in kept { one.day == point.day and one.mils <= point.mils }
  }

  if points.size > 0 { keeps_each_days_thinnest(points[..points.size - 1]) }
}

pub fn Spot.plan(self, today: DayNumber) -> Plan {
  claim never panics
  claim terminates

  claim result.trend == thinning.trend_of(@points())
  claim result.deadline == result.trend.map(trend => schedule.deadline(@limits, trend))
  claim if result.trend is some(trend) {
    @current_pipe().last() is some(last)
      and result.action == schedule.next_action(@limits, trend, max(today, last.point().day + 1))
  }

  // No later reading can hide one that was too thin.
  claim every reading in @readings {
    if @is_current(reading) and reading.thousandths <= @limits.minimum + @limits.margin {
      result.action is :attend(:at_minimum) | :attend(:inside_margin)
    }
  }

  claim if result.action is :visit(day) {
    // A visit is on the last day in season from today up to the deadline.
    result.deadline is some(last)
      and today <= day <= last.day
      and @limits.season.is_open(day)
      and every later in day + 1..last.day + 1 { not @limits.season.is_open(later) }
      // All the rates and the intervals allow it.
      and result.trend is some(trend)
      and schedule.keeps_margin(@limits, trend, day)
      and schedule.keeps_intervals(@limits, trend, day)
      // Whatever was read, the present pipe is never left unmeasured for over the longest interval.
      and any reading in @readings {
        @is_current(reading)
          and reading.point().day < day
          and schedule.is_within_months(reading.point().day, @limits.longest_interval, day)
      }
  }

  points = @points()
  trend = thinning.trend_of(points)
    else return Plan { trend: none, deadline: none, action: :attend(:never_measured) }

  // Going back on the day of the last reading would show nothing new.
  earliest = max(today, points[points.size - 1].day + 1)
  Plan {
    trend,
    deadline: schedule.deadline(@limits, trend),
    action: schedule.next_action(@limits, trend, earliest),
  }
}
