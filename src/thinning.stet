// Works out how fast one piece of pipe is thinning, from its readings.
import time { DayNumber }
import ./thickness { Mils }

// Two readings that differ by no more than this may only show the gauge's error.
pub const gauge_noise = 5

// Readings that are this many days apart give a credible rate, however little was lost.
pub const credible_days = 180

pub data Point { day: DayNumber, mils: Mils }

// A rate is kept as a fraction, so that no rounding can move a deadline.
pub data Rate { loss: Mils, days: Span }
type Span = Int where 1 <= it <= 3_652_424  // The calendar has this many days after its first.

pub data Rates { long_term: Rate, recent: Rate }

// `latest` is the last reading that showed no thickening. There are no rates until one is credible.
pub data Trend { latest: Point, rates: Rates? }

pub fn Rate.is_faster_than(self, other: Rate) -> Bool { @loss * other.days > other.loss * @days }

pub fn Rates.is_speeding_up(self) -> Bool { @recent.is_faster_than(@long_term) }

pub fn Rates.governing(self) -> Rate {
  claim result == @long_term or result == @recent
  claim result.loss * @long_term.days >= @long_term.loss * result.days
  claim result.loss * @recent.days >= @recent.loss * result.days

  if @is_speeding_up() { @recent } else { @long_term }
}

// Returns none if the two points are too close together to tell thinning from noise.
pub fn credible_rate(from: Point, to: Point) -> Rate? {
  loss = from.mils - to.mils
  days = to.day - from.day
  if loss < 0 or days < 1 { return none }
  if days < credible_days and loss <= gauge_noise { return none }
  Rate { loss, days }
}

// Takes the readings of one piece of pipe in order of date. Returns none if there are none.
pub fn trend_of(points: [Point]) -> Trend? {
  thinnest = try points.map(point => point.mils).min()
  at = points.find_last_where(point => point.mils == thinnest) else panic("one is the thinnest")

  // Any later readings show thickening, so they're left out.
  Trend { latest: points[at], rates: rates_over(points[..at + 1]) }
}

fn rates_over(points: [Point]) -> Rates? {
  require points.size > 0

  long_term = try credible_rate(points[0], points[points.size - 1])
  recent = recent_rate(points) else panic("a recent rate is credible if the long-term one is")
  Rates { long_term, recent }
}

// Returns the fastest credible rate that ends at the last point, and starts at the last one that's
// `credible_days` before it or at any since. So measuring again can't wipe out a season's loss.
//
// Steel doesn't grow back, so a rate starts from the thinnest reading up to its first day. A
// thicker one adds nothing to a later loss, but it does show that the loss came after its date.
fn recent_rate(points: [Point]) -> Rate? {
  require points.size > 0

  latest = points[points.size - 1]
  var thinnest = points[0].mils, fastest: Rate? = none
  for at in 0..points.size - 1 {
    thinnest = min(thinnest, points[at].mils)
    if latest.day - points[at + 1].day >= credible_days { continue }
    rate = credible_rate(Point { day: points[at].day, mils: thinnest }, latest) else continue
    fastest = if fastest is some(best) and not rate.is_faster_than(best) { best } else { rate }
  }

  fastest
}
