// Proves the rules in NOTES.md that set a deadline beside the readings, or beside another deadline.
import time { DayNumber }
import ./counted_rates { allow, counts, lasts }
import ./schedule { Limits, deadline, forecast, keeps_margin }
import ./spot { Spot }
import ./thinning { Point, Rate, Trend, is_in_order, trend_of }

spec fn spare_metal(limits: Limits, thinnest: Point) -> Int {
  thinnest.mils - limits.minimum - limits.margin
}

proof fn slower_loss_lasts(spare: Int, fast: Rate, from: Point, to: Point, day: Int) {
  require spare > 0, from.mils >= to.mils, from.day < to.day

  claim if (day - to.day) * fast.loss <= spare * fast.days and thinning.is_as_fast(fast, from, to) {
    lasts(spare, from, to, day)
  }
}

proof fn rate_lasts(
  limits: Limits,
  points: [Point],
  trend: Trend,
  from: Point,
  to: Point,
  day: Int,
) {
  require is_in_order(points), trend_of(points) == trend, spare_metal(limits, trend.thinnest) > 0
  require keeps_margin(limits, trend, day), counts(points, trend.thinnest, from, to)

  spec spare = spare_metal(limits, trend.thinnest)
  claim lasts(spare, from, to, day)

  thinning.misses_no_rate(points, trend, from, to)
  if trend.falls.first_where(
    fall => fall.day == to.day and thinning.is_as_fast(fall.rate, from, to)
  ) is some(fall) {
    slower_loss_lasts(spare, fall.rate, from, to, day)
  } else if trend.rates is some(rates) {
    slower_loss_lasts(spare, rates.long_term, from, to, day)
    slower_loss_lasts(spare, rates.recent, from, to, day)
  }
}

// A trend allows just the days that its readings do.
proof fn trend_is_exact(limits: Limits, points: [Point], trend: Trend, day: Int) {
  require is_in_order(points), trend_of(points) == trend, spare_metal(limits, trend.thinnest) > 0

  spec spare = spare_metal(limits, trend.thinnest)
  claim keeps_margin(limits, trend, day) == allow(points, trend.thinnest, spare, day)

  if keeps_margin(limits, trend, day) {
    prove every from: Point {
      every to: Point {
        if counts(points, trend.thinnest, from, to) { lasts(spare, from, to, day) }
      }
    } by {
      rate_lasts(limits, points, trend, from, to, day)
    }
  } else {
    thinning.makes_up_no_rate(points, trend)
  }
}

// Rule 1. A spot's deadline is the last day that every credible rate and the intervals allow, and
// its visit is on a day that they allow.
pub proof fn every_credible_rate_governs(place: Spot, today: DayNumber, day: DayNumber) {
  spec plan = place.plan(today)
  claim if plan.trend is some(trend) {
    spare = spare_metal(place.limits, trend.thinnest)
    is_allowed = allow(place.points(), trend.thinnest, spare, day)
      and schedule.keeps_intervals(place.limits, trend, day)
    counted_rates.is_thinnest(place.points(), trend.thinnest)
      and plan.deadline is some(last)
      and (if spare > 0 { (day <= last.day) == is_allowed })
      and (if plan.action == :visit(day) { spare > 0 and is_allowed })
  }

  trend = plan.trend else return
  thinning.has_the_thinnest(place.points(), trend)
  if spare_metal(place.limits, trend.thinnest) > 0 {
    trend_is_exact(place.limits, place.points(), trend, day)
  }
}
