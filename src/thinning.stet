// Works out how fast one piece of pipe is thinning, from its readings.
import time { DayNumber }
import ./counted_rates { stated_look_back }
import ./thickness { Mils }

part proofs/thinning

// Two readings that differ by no more than this may only show the gauge's error.
pub const gauge_noise = 5

// Readings that are this many days apart give a credible rate, however little was lost.
const credible_days = 180

// Corrosion can be seasonal, so the recent rate and the falls look back a whole year.
const look_back_days = 365

pub data Point { day: DayNumber, mils: Mils }

// A rate is kept as a fraction, so that no rounding can move a deadline.
pub data Rate { loss: Mils, days: Span }
type Span = Int where 1 <= it <= 3_652_424  // The calendar has this many days after its first.

pub data Rates { long_term: Rate, recent: Rate }

// A rate between two readings as they were read, and the day of the second.
pub data Fall { rate: Rate, day: DayNumber }

pub data Trend {
  thinnest: Point,  // The thinnest reading, and the last of any that tie.
  rates: Rates?,    // There are none until one is credible.
  falls: List<Fall>,
  first_visit: DayNumber,
  measured_on: DayNumber,  // The Measured date: the thinnest reading's, or the last level one's.
} where thinnest.day <= measured_on

// A reading that's above the thinnest by no more than the gauge's noise is only level with it.
pub fn is_thickening(thinnest: Mils, later: Mils) -> Bool { later > thinnest + gauge_noise }

// Returns the thickest reading that would still count as a visit.
pub fn thickest_level(thinnest: Mils) -> Mils {
  claim every later: Mils { (later <= result) == not is_thickening(thinnest, later) }

  min(thinnest + gauge_noise, 9_999)  // `add` refuses a reading that's thicker still.
}

// A pipe's history is short until its visits span enough days to give a credible rate.
pub fn is_established(first_visit: DayNumber, measured_on: DayNumber) -> Bool {
  measured_on - first_visit >= credible_days
}

pub fn Rate.is_faster_than(self, other: Rate) -> Bool { @loss * other.days > other.loss * @days }

pub fn Rates.is_speeding_up(self) -> Bool { @recent.is_faster_than(@long_term) }

pub fn Rates.governing(self) -> Rate {
  claim result == @long_term or result == @recent
  claim result.loss * @long_term.days >= @long_term.loss * result.days
  claim result.loss * @recent.days >= @recent.loss * result.days

  if @is_speeding_up() { @recent } else { @long_term }
}

spec fn is_credible(loss: Int, days: Int) -> Bool {
  loss >= 0 and (days >= 180 or (days >= 1 and loss > 5))
}

// Returns none if the two points are too close together to tell thinning from noise.
pub fn credible_rate(from: Point, to: Point) -> Rate? {
  claim (result is not none) == is_credible(from.mils - to.mils, to.day - from.day)
  claim if result is some(rate) {
    rate.loss == from.mils - to.mils and rate.days == to.day - from.day
  }

  loss = from.mils - to.mils
  days = to.day - from.day
  if loss < 0 or days < 1 { return none }
  if days < credible_days and loss <= gauge_noise { return none }
  Rate { loss, days }
}

// Says that the point at `at` is the thinnest, and the last of any that tie.
pub spec fn is_last_thinnest(points: [Point], at: Int) -> Bool {
  0 <= at < points.size
    and every i in 0..points.size { points[i].mils >= points[at].mils }
    and every i in at + 1..points.size { points[i].mils > points[at].mils }
}

pub spec fn is_in_order(points: [Point]) -> Bool {
  every j in 0..points.size {
    every i in 0..j { points[i].day < points[j].day }
  }
}

fn find_last_thinnest(points: [Point]) -> Int? {
  claim if result is some(at) { is_last_thinnest(points, at) } else { points.is_empty() }

  thinnest = try points.map(point => point.mils).min()
  points.find_last_where(point => point.mils == thinnest) else panic("one is the thinnest")
}

// Takes one piece of pipe's readings, one a day and in order. Returns none if there are none.
pub fn trend_of(points: [Point]) -> Trend? {
  proved require is_in_order(points)

  claim (result is none) == points.is_empty()

  // The next claim implies this one, but `Spot.plan` needs it to prove that a thin wall is flagged.
  claim if result is some(trend) {
    points.has(trend.thinnest) and every point in points { point.mils >= trend.thinnest.mils }
  }

  claim every at in 0..points.size {
    if is_last_thinnest(points, at) {
      result is some(trend)
        and trend.thinnest == points[at]
        and trend.rates == rates_over(points[..at + 1])
        and covers_falls(trend.falls, points, at, points.size)
        and every fall in trend.falls { is_true_fall(fall, points, at) }
    }
  }

  claim if result is some(trend) {
    trend.first_visit == points[0].day
      and any point in points {
        point.day == trend.measured_on and point.mils <= trend.thinnest.mils + 5
      }
      and every point in points {
        if point.day > trend.measured_on { point.mils > trend.thinnest.mils + 5 }
      }
  }

  at = try find_last_thinnest(points)
  measured_on = points.last_where(point => not is_thickening(points[at].mils, point.mils))
    else panic("the thinnest reading was a visit")
  Trend {
    thinnest: points[at],
    rates: rates_over(points[..at + 1]),  // Later readings are thicker, and mustn't slow these.
    falls: falls_of(points, at),
    first_visit: points[0].day,
    measured_on: measured_on.day,
  }
}

fn rates_over(points: [Point]) -> Rates? {
  require points.size > 0
  proved require is_in_order(points), is_last_thinnest(points, points.size - 1)

  claim never panics

  spec loss = points[0].mils - points[points.size - 1].mils
  spec days = points[points.size - 1].day - points[0].day
  claim (result is not none) == is_credible(loss, days)
  claim if result is some(rates) {
    rates.long_term.loss == loss
      and rates.long_term.days == days
      and recent_rate(points) == rates.recent
  }

  long_term = try credible_rate(points[0], points[points.size - 1])
  proof recent_rate_has_a_start(points, 0)
  recent = recent_rate(points) else panic("a recent rate is credible if the long-term one is")
  Rates { long_term, recent }
}

spec fn thinnest_up_to(points: [Point], at: Int) -> Int {
  require points.size > 0 and at < points.size

  if at <= 0 { points[0].mils } else { min(thinnest_up_to(points, at - 1), points[at].mils) }
}

spec fn loss_since(points: [Point], from: Int) -> Int {
  thinnest_up_to(points, from) - points[points.size - 1].mils
}

spec fn days_since(points: [Point], from: Int) -> Int {
  points[points.size - 1].day - points[from].day
}

spec fn starts_recent_rate(points: [Point], from: Int) -> Bool {
  days_since(points, from + 1) < stated_look_back
    and is_credible(loss_since(points, from), days_since(points, from))
}

// Says that `rate` is at least as fast as any recent rate that starts at `from`.
spec fn covers(rate: Rate?, points: [Point], from: Int) -> Bool {
  if starts_recent_rate(points, from) {
    rate is some(known)
      and known.loss * days_since(points, from) >= loss_since(points, from) * known.days
  }
}

// Returns the fastest credible rate that ends at the last point, and starts at the last one that's
// `look_back_days` before it or at any since. So measuring again can't wipe out a season's loss.
//
// Steel doesn't grow back, so this rate starts from the thinnest reading up to its first day. A
// thicker one adds nothing to the loss here, but it does show that the loss came after its date.
fn recent_rate(points: [Point]) -> Rate? {
  require points.size > 0

  claim every from in 0..points.size - 1 { covers(result, points, from) }
  claim if result is some(rate) {
    any from in 0..points.size - 1 {
      starts_recent_rate(points, from)
        and rate.loss == loss_since(points, from)
        and rate.days == days_since(points, from)
    }
  }

  latest = points[points.size - 1]
  var thinnest = points[0].mils, fastest: Rate? = none
  for at in 0..points.size - 1 {
    invariant thinnest == thinnest_up_to(points, at - 1)

    thinnest = min(thinnest, points[at].mils)
    if latest.day - points[at + 1].day >= look_back_days { continue }
    rate = credible_rate(Point { day: points[at].day, mils: thinnest }, latest) else continue
    fastest = if fastest is some(best) and not rate.is_faster_than(best) { best } else { rate }
  }

  fastest
}

spec fn is_old_record_low(points: [Point], thinnest: Int, at: Int) -> Bool {
  points[thinnest].day - points[at].day >= stated_look_back
    and every i in 0..at { points[at].mils <= points[i].mils }
}

pub spec fn may_start_fall(points: [Point], thinnest: Int, from: Int) -> Bool {
  every at in from + 1..points.size { not is_old_record_low(points, thinnest, at) }
}

pub spec fn is_fall(from: Point, to: Point) -> Bool {
  to.day - from.day >= 180 and from.mils >= to.mils
}

spec fn is_rate_between(rate: Rate, from: Point, to: Point) -> Bool {
  rate.loss == from.mils - to.mils and rate.days == to.day - from.day
}

pub spec fn is_as_fast(rate: Rate, from: Point, to: Point) -> Bool {
  rate.loss * (to.day - from.day) >= (from.mils - to.mils) * rate.days
}

spec fn is_true_fall(fall: Fall, points: [Point], thinnest: Int) -> Bool {
  any to in thinnest..points.size {
    fall.day == points[to].day and any from in 0..to {
      may_start_fall(points, thinnest, from)
        and is_fall(points[from], points[to])
        and is_rate_between(fall.rate, points[from], points[to])
    }
  }
}

// Says that each fall to a point before `end` is listed, or else one as fast on the same day is.
spec fn covers_falls(falls: [Fall], points: [Point], thinnest: Int, end: Int) -> Bool {
  every to in thinnest..end {
    every from in 0..to {
      if may_start_fall(points, thinnest, from) and is_fall(points[from], points[to]) {
        any fall in falls {
          fall.day == points[to].day and is_as_fast(fall.rate, points[from], points[to])
        }
      }
    }
  }
}

// Returns the last record low that's `look_back_days` older than the thinnest, or else the first
// point.
fn first_start(points: [Point], thinnest: Int) -> Int {
  require 0 <= thinnest < points.size
  proved require is_in_order(points)

  claim 0 <= result <= thinnest
  claim every from in 0..points.size { may_start_fall(points, thinnest, from) == (from >= result) }

  older = points.partition_point(point => points[thinnest].day - point.day >= look_back_days)
  find_last_thinnest(points[..older]) else 0
}

// One low reading may be wrong, and would hide all the loss above it from the other rates. So these
// take the readings as they are. Returns the fastest fall to each point from the thinnest on.
fn falls_of(points: [Point], thinnest: Int) -> List<Fall> {
  require 0 <= thinnest < points.size
  proved require is_in_order(points)

  claim covers_falls(result, points, thinnest, points.size)
  claim every fall in result { is_true_fall(fall, points, thinnest) }

  start = first_start(points, thinnest)

  // A fall is slower than one from a later reading that's as thick. So only those that are thicker
  // than all since are kept, and a spot that's measured daily doesn't have every pair tried.
  var next = start, peaks = List<Point>(), falls = List<Fall>()
  for at in thinnest..points.size {
    invariant start <= next <= at
    invariant are_peaks(peaks, points, start, next)
    invariant if at < points.size {
      every i in start..next { points[at].day - points[i].day >= 180 }
    }

    to = points[at]
    while to.day - points[next].day >= credible_days {
      invariant every i in start..next { to.day - points[i].day >= 180 }

      from = points[next]
      peaks.retain(peak => peak.mils > from.mils)
      peaks.push(from)
      next += 1
    }

    if fastest_rate(peaks, to) is some(rate) { falls.push(Fall { rate, day: to.day }) }
  }

  falls
}

// Says that the peaks come from these points, and that each point has one as late and as thick.
spec fn are_peaks(peaks: [Point], points: [Point], start: Int, end: Int) -> Bool {
  every peak in peaks {
    any i in start..end { points[i] == peak }
  }
    and every i in start..end {
      any peak in peaks { peak.day >= points[i].day and peak.mils >= points[i].mils }
    }
}

fn fastest_rate(starts: [Point], to: Point) -> Rate? {
  claim every from in starts {
    if is_fall(from, to) { result is some(rate) and is_as_fast(rate, from, to) }
  }

  claim if result is some(rate) {
    any from in starts { from.mils >= to.mils and is_rate_between(rate, from, to) }
  }

  var fastest: Rate? = none
  for from in starts {
    rate = credible_rate(from, to) else continue
    fastest = if fastest is some(best) and not rate.is_faster_than(best) { best } else { rate }
  }

  fastest
}
