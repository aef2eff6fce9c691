// Shows that a trend has the rates that count, though it only keeps the fastest.
part of thinning

proof fn recent_rate_has_a_start(points: [Point], from: Int) {
  require is_in_order(points), is_last_thinnest(points, points.size - 1)
  require 0 <= from < points.size - 1,
    is_credible(loss_since(points, from), days_since(points, from))
  decreases points.size - from

  claim any start in 0..points.size - 1 { starts_recent_rate(points, start) }

  if days_since(points, from + 1) >= stated_look_back { recent_rate_has_a_start(points, from + 1) }
}

proof fn falls_agree(points: [Point], at: Int, from: Int, to: Int) {
  require is_in_order(points), 0 <= at < points.size, 0 <= from < points.size, 0 <= to < points.size

  claim counted_rates.is_fall(points, points[at], points[from], points[to], stated_look_back)
    == (at <= to and points[to].day - points[from].day >= 180 and may_start_fall(points, at, from))
}

proof fn recent_starts_agree(points: [Point], at: Int, start: Int, from: Point) {
  require is_in_order(points), 0 <= start < at < points.size, from.day == points[start].day

  claim counted_rates.starts_recent(points, points[at], from, stated_look_back)
    == (from.mils == thinnest_up_to(points[..at + 1], start)
      and points[at].day - points[start + 1].day < stated_look_back)
}

pub proof fn has_the_thinnest(points: [Point], trend: Trend) {
  require is_in_order(points), trend_of(points) == trend

  claim counted_rates.is_thinnest(points, trend.thinnest)
}

// For each rate that counts, the trend has one that's as fast, and ends on the same day.
pub proof fn misses_no_rate(points: [Point], trend: Trend, from: Point, to: Point) {
  require is_in_order(points), trend_of(points) == trend
  require counted_rates.counts(points, trend.thinnest, from, to)

  claim any fall in trend.falls { fall.day == to.day and is_as_fast(fall.rate, from, to) }
    or (to == trend.thinnest
      and trend.rates is some(both)
      and (is_as_fast(both.long_term, from, to) or is_as_fast(both.recent, from, to)))

  at = find_last_thinnest(points) else return
  prove trend.thinnest == points[at]
  start = points.find_where(point => point.day == from.day) else return
  if counted_rates.is_fall(points, trend.thinnest, from, to, stated_look_back) {
    end = points.find(to) else return
    falls_agree(points, at, start, end)
  } else if not counted_rates.starts_long_term(points, from) {
    recent_starts_agree(points, at, start, from)
    prove trend.rates is some(both) and covers(both.recent, points[..at + 1], start)
  }
}

// Says that a rate which ends on `day` is one of those that count.
pub spec fn is_true_rate(points: [Point], thinnest: Point, rate: Rate, day: Int) -> Bool {
  any from: Point {
    any to: Point {
      counted_rates.counts(points, thinnest, from, to)
        and to.day == day
        and is_rate_between(rate, from, to)
    }
  }
}

pub proof fn makes_up_no_rate(points: [Point], trend: Trend) {
  require is_in_order(points), trend_of(points) == trend

  claim every fall in trend.falls { is_true_rate(points, trend.thinnest, fall.rate, fall.day) }
  claim if trend.rates is some(both) {
    is_true_rate(points, trend.thinnest, both.long_term, trend.thinnest.day)
      and is_true_rate(points, trend.thinnest, both.recent, trend.thinnest.day)
  }

  at = find_last_thinnest(points) else return
  prove every fall in trend.falls { is_true_rate(points, trend.thinnest, fall.rate, fall.day) } by {
    fall_counts(points, at, fall)
  }

  both = trend.rates else return
  prove counted_rates.counts(points, points[at], points[0], points[at])
  recent_rate_counts(points, at, both.recent)
}

proof fn fall_counts(points: [Point], at: Int, fall: Fall) {
  require is_in_order(points), 0 <= at < points.size, is_true_fall(fall, points, at)

  claim is_true_rate(points, points[at], fall.rate, fall.day)
}

proof fn recent_rate_counts(points: [Point], at: Int, rate: Rate) {
  require is_in_order(points), 0 <= at < points.size, recent_rate(points[..at + 1]) == rate

  claim is_true_rate(points, points[at], rate, points[at].day)

  before = points[..at + 1]
  prove every start in 0..at {
    if starts_recent_rate(before, start)
        and rate.loss == loss_since(before, start)
        and rate.days == days_since(before, start) {
      is_true_rate(points, points[at], rate, points[at].day)
    }
  } by {
    from = Point { day: points[start].day, mils: thinnest_up_to(before, start) }
    recent_starts_agree(points, at, start, from)
  }
}
