// Says which rates count for a piece of pipe, from its readings alone, as README.md does. This is
// only for proofs, and calls none of the code that it judges. A rate runs from one point to
// another.
import ./thinning { Point }

pub spec fn is_thinnest(points: [Point], thinnest: Point) -> Bool {
  points.has(thinnest) and every point in points {
    point.mils > thinnest.mils or (point.mils == thinnest.mils and point.day <= thinnest.day)
  }
}

pub spec fn is_credible(from: Point, to: Point) -> Bool {
  (loss, days) = (from.mils - to.mils, to.day - from.day)
  loss >= 0 and (days >= 180 or (days >= 1 and loss > 5))
}

pub spec fn starts_long_term(points: [Point], from: Point) -> Bool {
  points.has(from) and every point in points { from.day <= point.day }
}

// `from` has a reading's date, and the thinnest reading's metal up to then.
pub spec fn starts_recent(points: [Point], thinnest: Point, from: Point) -> Bool {
  any point in points { point.day == from.day }
    and any point in points { point.day <= from.day and point.mils == from.mils }
    and every point in points {
      if point.day <= from.day { point.mils >= from.mils } else { thinnest.day - point.day < 180 }
    }
}

pub spec fn is_record_low(points: [Point], low: Point) -> Bool {
  every point in points {
    if point.day < low.day { low.mils <= point.mils }
  }
}

pub spec fn is_fall(points: [Point], thinnest: Point, from: Point, to: Point) -> Bool {
  points.has(from)
    and points.has(to)
    and to.day >= thinnest.day
    and to.day - from.day >= 180
    and every point in points {
      if from.day < point.day <= thinnest.day - 180 { not is_record_low(points, point) }
    }
}

pub spec fn counts(points: [Point], thinnest: Point, from: Point, to: Point) -> Bool {
  is_credible(from, to)
    and (is_fall(points, thinnest, from, to)
      or (to == thinnest
        and (starts_long_term(points, from) or starts_recent(points, thinnest, from))))
}

// Says that at this rate, the spare metal lasts from the rate's second point until `day`.
pub spec fn lasts(spare: Int, from: Point, to: Point, day: Int) -> Bool {
  (day - to.day) * (from.mils - to.mils) <= spare * (to.day - from.day)
}

// Says that no rate that counts has used up the spare metal before `day`.
pub spec fn allow(points: [Point], thinnest: Point, spare: Int, day: Int) -> Bool {
  every from: Point {
    every to: Point {
      if counts(points, thinnest, from, to) { lasts(spare, from, to, day) }
    }
  }
}
