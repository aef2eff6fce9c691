// Proves the rules in NOTES.md that set a deadline beside the readings, or beside another deadline.
import time { DayNumber }
import ./counted_rates { allow, counts, counts_within, lasts, stated_look_back }
import ./schedule { Limits, deadline, forecast, keeps_margin }
import ./spot { Reading, Spot }
import ./thinning { Point, Rate, Trend, is_in_order, trend_of }

spec fn spare_metal(limits: Limits, thinnest: Point) -> Int {
  thinnest.mils - limits.minimum - limits.margin
}

proof fn slower_loss_lasts(spare: Int, fast: Rate, from: Point, to: Point, day: Int) {
  require spare > 0, from.mils >= to.mils, from.day < to.day

  claim if (day - to.day) * fast.loss <= spare * fast.days and thinning.is_as_fast(fast, from, to) {
    lasts(spare, from, to, day)
  }
}

proof fn rate_lasts(
  limits: Limits,
  points: [Point],
  trend: Trend,
  from: Point,
  to: Point,
  day: Int,
) {
  require is_in_order(points), trend_of(points) == trend, spare_metal(limits, trend.thinnest) > 0
  require keeps_margin(limits, trend, day), counts(points, trend.thinnest, from, to)

  spec spare = spare_metal(limits, trend.thinnest)
  claim lasts(spare, from, to, day)

  thinning.misses_no_rate(points, trend, from, to)

  // The spare metal lasts at the fall that the trend kept, so it does at any slower one.
  if trend.falls.first_where(
    fall => fall.day == to.day and thinning.is_as_fast(fall.rate, from, to)
  ) is some(fall) {
    slower_loss_lasts(spare, fall.rate, from, to, day)
  }
}

// A trend allows just the days that its readings do.
proof fn trend_is_exact(limits: Limits, points: [Point], trend: Trend, day: Int) {
  require is_in_order(points), trend_of(points) == trend, spare_metal(limits, trend.thinnest) > 0

  spec spare = spare_metal(limits, trend.thinnest)
  claim keeps_margin(limits, trend, day) == allow(points, trend.thinnest, spare, day)

  if keeps_margin(limits, trend, day) {
    prove every from: Point {
      every to: Point {
        if counts(points, trend.thinnest, from, to) { lasts(spare, from, to, day) }
      }
    } by {
      rate_lasts(limits, points, trend, from, to, day)
    }
  } else {
    thinning.makes_up_no_rate(points, trend)
  }
}

// Rule 1. A spot's deadline is the last day that every credible rate and the intervals allow, and
// its visit is on a day that they allow.
pub proof fn every_credible_rate_governs(place: Spot, today: DayNumber, day: DayNumber) {
  spec plan = place.plan(today)
  claim if plan.trend is some(trend) {
    spare = spare_metal(place.limits, trend.thinnest)
    is_allowed = allow(place.points(), trend.thinnest, spare, day)
      and schedule.keeps_intervals(place.limits, trend, day)
    counted_rates.is_thinnest(place.points(), trend.thinnest)
      and plan.deadline is some(last)
      and (if spare > 0 { (day <= last.day) == is_allowed })
      and (if plan.action == :visit(day) { spare > 0 and is_allowed })
  }

  trend = plan.trend else return
  thinning.has_the_thinnest(place.points(), trend)
  if spare_metal(place.limits, trend.thinnest) > 0 {
    trend_is_exact(place.limits, place.points(), trend, day)
  }
}

// Rule 1. A deadline is also allowed by every rate that a shorter look back would have found.
pub proof fn looking_back_gains_no_time(
  place: Spot,
  today: DayNumber,
  look_back: Int,
  from: Point,
  to: Point,
) {
  require look_back <= stated_look_back

  spec plan = place.plan(today)
  claim if plan.trend is some(trend) and plan.deadline is some(last) {
    spare = spare_metal(place.limits, trend.thinnest)
    if spare > 0 and counts_within(place.points(), trend.thinnest, from, to, look_back) {
      lasts(spare, from, to, last.day)
    }
  }

  (some(trend), some(last)) = (plan.trend, plan.deadline) else return
  prove if counts_within(place.points(), trend.thinnest, from, to, look_back) {
    counts(place.points(), trend.thinnest, from, to)
  }

  every_credible_rate_governs(place, today, last.day)
}

// Says that a point is the present pipe's thinnest reading of its day.
spec fn is_days_thinnest(place: Spot, point: Point) -> Bool {
  any reading in place.readings { place.is_current(reading) and reading.point() == point }
    and every reading in place.readings {
      if place.is_current(reading) and reading.point().day == point.day {
        point.mils <= reading.thousandths
      }
    }
}

proof fn points_are_exact(place: Spot, points: [Point]) {
  require place.points() == points

  claim every point: Point { points.has(point) == is_days_thinnest(place, point) }
}

proof fn has_a_point(place: Spot, points: [Point], reading: Reading) {
  require place.points() == points, place.readings.has(reading), place.is_current(reading)

  claim any point in points {
    point.day == reading.point().day and point.mils <= reading.thousandths
  }
}

proof fn only_its_day_changes(
  was: Spot,
  now: Spot,
  added: Reading,
  before: [Point],
  after: [Point],
) {
  require now.is_with(was, added), not added.replaced, was.points() == before, now.points() == after
  require every reading in was.readings {
    if was.is_current(reading) { reading.date != added.date }
  }

  claim every point in before { after.has(point) and point.day != added.point().day }
  claim every point in after { before.has(point) or point == added.point() }

  prove every point: Point {
    if is_days_thinnest(now, point) { is_days_thinnest(was, point) or point == added.point() }
  }

  points_are_exact(was, before)
  points_are_exact(now, after)
}

proof fn thicker_point_gains_no_time(
  limits: Limits,
  before: [Point],
  after: [Point],
  earlier: Point,
  added: Point,
  was: Trend,
  now: Trend,
) {
  require is_in_order(before), is_in_order(after), trend_of(before) == was, trend_of(after) == now
  require counted_rates.is_thickened(before, after, earlier, added)

  claim if forecast(limits, was) is some(first) {
    forecast(limits, now) is some(second) and second.day <= first.day
  }

  claim if added.mils > earlier.mils + 5 { deadline(limits, now).day <= deadline(limits, was).day }

  thinning.has_the_thinnest(before, was)
  prove now.thinnest == was.thinnest
  spare = spare_metal(limits, was.thinnest)
  if spare <= 0 { return }
  prove every day: Int {
    if keeps_margin(limits, now, day) { keeps_margin(limits, was, day) }
  } by {
    // Each trend stands for its readings, and those are what's compared.
    trend_is_exact(limits, before, was, day)
    trend_is_exact(limits, after, now, day)
    counted_rates.thickening_slows_no_rate(before, after, earlier, added, was.thinnest, spare, day)
  }

  if forecast(limits, was) is some(first) { prove not keeps_margin(limits, now, first.day + 1) }
}

// Rule 3. A reading that's thicker than an earlier one, on a day that had none, never puts off the
// day that the rates give, whenever it arrives. Unless it's level, it puts off no deadline.
pub proof fn thickening_gains_no_time(
  was: Spot,
  now: Spot,
  earlier: Reading,
  added: Reading,
  today: DayNumber,
) {
  require now.is_with(was, added), not added.replaced
  require was.readings.has(earlier), was.is_current(earlier)
  require earlier.date < added.date, earlier.thousandths < added.thousandths
  require every reading in was.readings {
    if was.is_current(reading) { reading.date != added.date }
  }

  claim was.plan(today).trend is some(before)
    and now.plan(today).trend is some(after)
    and if forecast(was.limits, before) is some(first) {
      forecast(now.limits, after) is some(second) and second.day <= first.day
    }

  claim if added.thousandths > earlier.thousandths + 5 {
    is_no_later(now.plan(today), was.plan(today))
  }

  (before, after) = (was.points(), now.points())
  only_its_day_changes(was, now, added, before, after)
  has_a_point(was, before, earlier)
  start = before.first_where(point => point.day == earlier.point().day) else return
  prove counted_rates.is_thickened(before, after, start, added.point())
  (some(old_trend), some(new_trend)) = (trend_of(before), trend_of(after)) else return
  thicker_point_gains_no_time(was.limits, before, after, start, added.point(), old_trend, new_trend)
}

spec fn is_no_later(plan: spot.Plan, other: spot.Plan) -> Bool {
  plan.deadline is some(first) and other.deadline is some(second) and first.day <= second.day
}

proof fn later_visit_keeps_intervals(limits: Limits, early: Trend, late: Trend, day: DayNumber) {
  require early.first_visit == late.first_visit, early.measured_on <= late.measured_on

  claim if schedule.keeps_intervals(limits, early, day) {
    schedule.keeps_intervals(limits, late, day)
  }
}

proof fn thinner_point_gains_no_time(
  limits: Limits,
  before: [Point],
  after: [Point],
  thick: Point,
  thin: Point,
  was: Trend,
  now: Trend,
) {
  require is_in_order(before), is_in_order(after), trend_of(before) == was, trend_of(after) == now
  require counted_rates.is_thinned(before, after, thick, thin)

  claim deadline(limits, now).day <= deadline(limits, was).day

  thinning.has_the_thinnest(before, was)
  thinning.has_the_thinnest(after, now)
  prove now.thinnest == thin
  (spare, less) = (spare_metal(limits, was.thinnest), spare_metal(limits, thin))
  if less <= 0 {
    prove deadline(limits, was).day >= was.thinnest.day
    return
  }

  day = deadline(limits, now).day
  trend_is_exact(limits, before, was, day)
  trend_is_exact(limits, after, now, day)
  counted_rates.thinning_slows_no_rate(before, after, thick, thin, was.thinnest, spare, less, day)

  // The thinner reading gives no later Measured date, so the intervals gain no time either.
  later_visit_keeps_intervals(limits, now, was, day)
}

// Says that the reading is among the spot's, and counts for the pipe that's there now.
spec fn is_counted(place: Spot, reading: Reading) -> Bool {
  place.readings.has(reading) and place.is_current(reading)
}

// Rule 5. A plan depends only on the limits, and on the present pipe's readings that aren't void.
// So it doesn't depend on the order that they came in, either.
pub proof fn only_the_present_pipe_counts(one: Spot, other: Spot, today: DayNumber) {
  require one.limits == other.limits
  require every reading: Reading { is_counted(one, reading) == is_counted(other, reading) }

  claim one.plan(today) == other.plan(today)

  (points, others) = (one.points(), other.points())
  prove every point: Point {
    is_days_thinnest(one, point) == is_days_thinnest(other, point)
  }

  points_are_exact(one, points)
  points_are_exact(other, others)
  same_members_sorted(points, others, (first, second) => first.day < second.day)
}

proof fn only_that_point_is_thinner(
  one: Spot,
  other: Spot,
  thick: Reading,
  thin: Reading,
  before: [Point],
  after: [Point],
) {
  require one.points() == before, other.points() == after
  require is_counted(one, thick), is_counted(other, thin)
  require thin.date == thick.date, thin.thousandths < thick.thousandths
  require every reading in one.readings {
    if one.is_current(reading) {
      reading.thousandths >= thick.thousandths and (reading == thick or is_counted(other, reading))
    }
  }

  require every reading in other.readings {
    if other.is_current(reading) { reading == thin or is_counted(one, reading) }
  }

  claim counted_rates.is_thinned(before, after, thick.point(), thin.point())

  prove is_days_thinnest(one, thick.point())
  prove is_days_thinnest(other, thin.point())
  prove every point: Point {
    if is_days_thinnest(one, point) {
      point.mils >= thick.thousandths
        and (point == thick.point()
          or (point.day != thick.point().day and is_days_thinnest(other, point)))
    }
  }

  prove every point: Point {
    if is_days_thinnest(other, point) {
      point == thin.point() or (point.day != thin.point().day and is_days_thinnest(one, point))
    }
  }

  points_are_exact(one, before)
  points_are_exact(other, after)
}

// Rule 7. Take a new reading of any date, that isn't void and is no thicker than the thinnest. Had
// it found still less metal, the deadline would be no later.
pub proof fn less_metal_gains_no_time(
  was: Spot,
  with_thick: Spot,
  with_thin: Spot,
  thick: Reading,
  thin: Reading,
  today: DayNumber,
) {
  require with_thick.is_with(was, thick), with_thin.is_with(was, thin)
  require thin.date == thick.date,
    thin.replaced == thick.replaced,
    thin.thousandths < thick.thousandths
  require not was.is_void(thick), not was.is_void(thin)
  require every reading in was.readings {
    if with_thick.is_current(reading) { reading.thousandths >= thick.thousandths }
  }

  claim is_no_later(with_thin.plan(today), with_thick.plan(today))

  (before, after) = (with_thick.points(), with_thin.points())
  if not with_thick.is_current(thick) {
    only_the_present_pipe_counts(with_thick, with_thin, today)
    return
  }

  only_that_point_is_thinner(with_thick, with_thin, thick, thin, before, after)
  (some(first), some(second)) = (trend_of(before), trend_of(after)) else return
  thinner_point_gains_no_time(was.limits, before, after, thick.point(), thin.point(), first, second)
}

// Rule 13. Whether a spot is retired makes no difference to its dates.
pub proof fn retirement_moves_no_date(was: Spot, now: Spot, today: DayNumber) {
  require now.is_like(was)

  claim now.plan(today) == was.plan(today)

  // This follows from rule 5, since both have the same limits and count the same readings.
  only_the_present_pipe_counts(was, now, today)
}
