// Works out how fast one piece of pipe is thinning, from its readings.
import time { DayNumber }
import ./thickness { Mils }

// Two readings that differ by no more than this may only show the gauge's error.
pub const gauge_noise = 5

// Readings that are this many days apart give a credible rate, however little was lost.
const credible_days = 180

pub data Point { day: DayNumber, mils: Mils }

// A rate is kept as a fraction, so that no rounding can move a deadline.
pub data Rate { loss: Mils, days: Span }
type Span = Int where 1 <= it <= 3_652_424  // The calendar has this many days after its first.

pub data Rates { long_term: Rate, recent: Rate }

// `latest` is the last reading that showed no thickening. There are no rates until one is credible.
pub data Trend { latest: Point, rates: Rates? }

pub fn Rate.is_faster_than(self, other: Rate) -> Bool { @loss * other.days > other.loss * @days }

pub fn Rates.is_speeding_up(self) -> Bool { @recent.is_faster_than(@long_term) }

pub fn Rates.governing(self) -> Rate {
  claim result == @long_term or result == @recent
  claim result.loss * @long_term.days >= @long_term.loss * result.days
  claim result.loss * @recent.days >= @recent.loss * result.days

  if @is_speeding_up() { @recent } else { @long_term }
}

// Returns none if the two points are too close together to tell thinning from noise.
pub fn credible_rate(from: Point, to: Point) -> Rate? {
  loss = from.mils - to.mils
  days = to.day - from.day
  if loss < 0 or days < 1 { return none }
  if days < credible_days and loss <= gauge_noise { return none }
  Rate { loss, days }
}

// The readings of one piece of pipe, taken in order of date.
//
// Steel doesn't grow back, so a thicker reading is kept as the thinnest so far. It can't slow a
// rate, but it does show that a later loss came after its date, which makes the recent rate faster.
pub type Wall { points: List<Point> = [], pub readonly trend: Trend? = none }

pub fn Wall.new() -> Wall { Wall {} }

pub fn Wall.observe(edit self, point: Point) {
  // Apparent thickening changes nothing that a deadline is worked out from.
  claim if old @trend is some(was) and point.mils > was.latest.mils {
    @trend == old @trend
  } else {
    @trend is some(now) and now.latest == point
  }

  if @trend is some(trend) and point.mils > trend.latest.mils {
    @points.push(Point { day: point.day, mils: trend.latest.mils })
    return
  }

  @trend = Trend { latest: point, rates: rates_up_to(@points, point) }
  @points.push(point)
}

// The recent rate starts at the last point that gives a credible one, so that measuring again a few
// days later doesn't wipe out a season's loss.
fn rates_up_to(earlier: [Point], latest: Point) -> Rates? {
  long_term = try credible_rate(try earlier.first(), latest)
  previous = earlier.last_where(point => credible_rate(point, latest) is not none)
    else panic("the first point gives a credible rate")
  Rates { long_term, recent: try credible_rate(previous, latest) }
}

// Takes the readings of one piece of pipe in order of date. Returns none if there are none.
pub fn trend_of(points: [Point]) -> Trend? {
  var wall = Wall.new()
  for point in points { wall.observe(point) }
  wall.trend
}
