// Says which rates count for a piece of pipe, from its readings alone, as README.md does. This is
// only for proofs, and calls none of the code that it judges. A rate runs from one point to
// another.
import ./thinning { Point }

// The days that README.md says the rates look back. This is kept apart from the code's own
// `look_back_days`, so that a slip in either one fails a proof.
pub const stated_look_back = 365

pub spec fn is_thinnest(points: [Point], thinnest: Point) -> Bool {
  points.has(thinnest) and every point in points {
    point.mils > thinnest.mils or (point.mils == thinnest.mils and point.day <= thinnest.day)
  }
}

pub spec fn is_credible(from: Point, to: Point) -> Bool {
  (loss, days) = (from.mils - to.mils, to.day - from.day)
  loss >= 0 and (days >= 180 or (days >= 1 and loss > 5))
}

pub spec fn starts_long_term(points: [Point], from: Point) -> Bool {
  points.has(from) and every point in points { from.day <= point.day }
}

// `from` has a reading's date, and the thinnest reading's metal up to then.
pub spec fn starts_recent(points: [Point], thinnest: Point, from: Point, look_back: Int) -> Bool {
  any point in points { point.day == from.day }
    and any point in points { point.day <= from.day and point.mils == from.mils }
    and every point in points {
      if point.day <= from.day {
        point.mils >= from.mils
      } else {
        thinnest.day - point.day < look_back
      }
    }
}

pub spec fn is_record_low(points: [Point], low: Point) -> Bool {
  every point in points {
    if point.day < low.day { low.mils <= point.mils }
  }
}

pub spec fn is_fall(
  points: [Point],
  thinnest: Point,
  from: Point,
  to: Point,
  look_back: Int,
) -> Bool {
  points.has(from)
    and points.has(to)
    and to.day >= thinnest.day
    and to.day - from.day >= 180
    and every point in points {
      if from.day < point.day <= thinnest.day - look_back { not is_record_low(points, point) }
    }
}

// Says that a rate would count if the program looked back this many days.
pub spec fn counts_within(
  points: [Point],
  thinnest: Point,
  from: Point,
  to: Point,
  look_back: Int,
) -> Bool {
  is_credible(from, to)
    and (is_fall(points, thinnest, from, to, look_back)
      or (to == thinnest
        and (starts_long_term(points, from) or starts_recent(points, thinnest, from, look_back))))
}

pub spec fn counts(points: [Point], thinnest: Point, from: Point, to: Point) -> Bool {
  counts_within(points, thinnest, from, to, stated_look_back)
}

// Says that at this rate, the spare metal lasts from the rate's second point until `day`.
pub spec fn lasts(spare: Int, from: Point, to: Point, day: Int) -> Bool {
  (day - to.day) * (from.mils - to.mils) <= spare * (to.day - from.day)
}

// Says that no rate that counts has used up the spare metal before `day`.
pub spec fn allow(points: [Point], thinnest: Point, spare: Int, day: Int) -> Bool {
  every from: Point {
    every to: Point {
      if counts(points, thinnest, from, to) { lasts(spare, from, to, day) }
    }
  }
}

// Says that the second rate loses as much in no more days, and ends no later.
spec fn is_no_slower(from: Point, to: Point, fast_from: Point, fast_to: Point) -> Bool {
  fast_from.mils - fast_to.mils >= from.mils - to.mils
    and fast_to.day - fast_from.day <= to.day - from.day
    and fast_to.day <= to.day
}

proof fn slower_rate_lasts(
  spare: Int,
  less: Int,
  from: Point,
  to: Point,
  fast_from: Point,
  fast_to: Point,
  day: Int,
) {
  require 0 < less <= spare, is_credible(from, to), is_credible(fast_from, fast_to)
  require is_no_slower(from, to, fast_from, fast_to), lasts(less, fast_from, fast_to, day)

  claim lasts(spare, from, to, day)
}

// Says that `now` is `was` and a point that's thicker than an earlier one.
pub spec fn is_thickened(was: [Point], now: [Point], earlier: Point, added: Point) -> Bool {
  was.has(earlier)
    and earlier.day < added.day
    and earlier.mils < added.mils
    and every point in was { now.has(point) and point.day != added.day }
    and every point in now { was.has(point) or point == added }
}

proof fn rate_survives_thickening(
  was: [Point],
  now: [Point],
  earlier: Point,
  added: Point,
  thinnest: Point,
  spare: Int,
  from: Point,
  to: Point,
  day: Int,
) {
  require is_thickened(was, now, earlier, added), spare > 0
  require counts(was, thinnest, from, to), allow(now, thinnest, spare, day)

  claim lasts(spare, from, to, day)

  // Each kind of rate still counts, unless a faster one takes its place.
  if is_fall(was, thinnest, from, to, stated_look_back) {
    // The added point is no record low, so it cuts off no fall.
    prove is_fall(now, thinnest, from, to, stated_look_back)
  } else if starts_long_term(was, from) {
    prove starts_long_term(now, from)
  } else if now.has(added) and from.day < added.day <= thinnest.day - stated_look_back {
    // The recent rate now starts on the added point's date, with the same loss in fewer days.
    later = Point { day: added.day, mils: from.mils }
    prove starts_recent(now, thinnest, later, stated_look_back)
  } else {
    prove starts_recent(now, thinnest, from, stated_look_back)
  }
}

pub proof fn thickening_slows_no_rate(
  was: [Point],
  now: [Point],
  earlier: Point,
  added: Point,
  thinnest: Point,
  spare: Int,
  day: Int,
) {
  require is_thickened(was, now, earlier, added), spare > 0

  claim if allow(now, thinnest, spare, day) { allow(was, thinnest, spare, day) }

  if not allow(now, thinnest, spare, day) { return }
  prove every from: Point {
    every to: Point {
      if counts(was, thinnest, from, to) { lasts(spare, from, to, day) }
    }
  } by {
    rate_survives_thickening(was, now, earlier, added, thinnest, spare, from, to, day)
  }
}

// Says that `now` is `was` with `thin` in place of `thick`, which was already as thin as any.
pub spec fn is_thinned(was: [Point], now: [Point], thick: Point, thin: Point) -> Bool {
  was.has(thick)
    and now.has(thin)
    and thin.day == thick.day
    and thin.mils < thick.mils
    and every point in was {
      point.mils >= thick.mils and (point == thick or (point.day != thick.day and now.has(point)))
    }
    and every point in now { point == thin or (point.day != thin.day and was.has(point)) }
}

proof fn rate_survives_thinning(
  was: [Point],
  now: [Point],
  thick: Point,
  thin: Point,
  thinnest: Point,
  spare: Int,
  less: Int,
  from: Point,
  to: Point,
  day: Int,
) {
  require is_thinned(was, now, thick, thin), is_thinnest(was, thinnest), 0 < less <= spare
  require counts(was, thinnest, from, to), allow(now, thin, less, day)

  claim lasts(spare, from, to, day)

  if from.mils == to.mils { return }
  if is_fall(was, thinnest, from, to, stated_look_back) {
    // A fall is still one, and is faster if it ended at the point that's now thinner.
    end = if to == thick { thin } else { to }
    prove is_fall(now, thin, from, end, stated_look_back)
    return
  }

  if is_credible(from, thin) {
    // The same start now gives a rate that ends at the thin point.
    slower_rate_lasts(spare, less, from, to, from, thin, day)
  } else {
    // The thin point broke a tie, and comes too soon after `from` to give a rate. But the loss up
    // to the old thinnest point is still there, as a fall.
    start = was.first_where(point => point.day == from.day and point.mils >= from.mils) else return
    slower_rate_lasts(spare, less, from, to, start, to, day)
  }
}

pub proof fn thinning_slows_no_rate(
  was: [Point],
  now: [Point],
  thick: Point,
  thin: Point,
  thinnest: Point,
  spare: Int,
  less: Int,
  day: Int,
) {
  require is_thinned(was, now, thick, thin), is_thinnest(was, thinnest), 0 < less <= spare

  claim if allow(now, thin, less, day) { allow(was, thinnest, spare, day) }

  if not allow(now, thin, less, day) { return }
  prove every from: Point {
    every to: Point {
      if counts(was, thinnest, from, to) { lasts(spare, from, to, day) }
    }
  } by {
    rate_survives_thinning(was, now, thick, thin, thinnest, spare, less, from, to, day)
  }
}
