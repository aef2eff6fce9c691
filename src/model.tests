// Compares plans with a slow model that's written from README.md, and tries them for harm.
import time { Date }
import ./helpers { between, day, roadside, spot_with }
import ./itinerary { Assignment, Slot, Trip }
import ./schedule { Action, Alert, Limits }
import ./spot { Reading, Spot }
import ./suspicion { Suspicion, doubts_at }

// These few values make ties, and land on both sides of 180 days, a year and 5 mils of noise.
pub table Gap     | days: Int {
  same_day        | 0
  week            | 7
  month           | 30
  under_half_year | 179
  half_year       | 180
  under_year      | 364
  year            | 365
  years           | 1100
}

pub table Change | mils: Int {
  level          | 0
  slight_loss    | -1
  noisy_loss     | -5
  real_loss      | -6
  large_loss     | -25
  slight_gain    | 1
  noisy_gain     | 5
  real_gain      | 6
  large_gain     | 20
  huge_gain      | 60
}

pub table Access | opens: Str | closes: Str {
  always         | "01-01"    | "12-31"
  winter         | "12-01"    | "03-31"
  summer         | "06-15"    | "08-31"
  leap_day       | "02-29"    | "02-29"
}

pub type Kind = plain | usual | ordinary | routine | replaced | voided
pub data Step { gap: Gap, change: Change, kind: Kind }
pub type Steps = List<Step> where it.size <= 12
pub type Interval = Int where 1 <= it <= 120
pub type Wait = Int where 0 <= it <= 800
type Small = Int where 1 <= it <= 30
pub data Case { steps: Steps, access: Access, interval: Interval, wait: Wait }

fn on(number: Int) -> Date { Date.from_day_number(number) }

fn limits_of(case: Case) -> Limits {
  season = between(case.access.opens, case.access.closes)
  Limits { minimum: 320, margin: 30, longest_interval: case.interval, season }
}

// Returns the spot, with its readings added newest first, and the day of its last one.
pub fn build(case: Case) -> (Spot, Int) {
  var place = Spot.new(limits_of(case))
  var at: Int = day("2020-01-15"), mils = 400, made = List<(Reading, Kind)>()
  for step in case.steps {
    at += step.gap.days
    mils = if step.kind == :replaced { 400 } else { mils + step.change.mils }
    made.push(
      (Reading { date: on(at), thousandths: mils, replaced: step.kind == :replaced }, step.kind)
    )
  }

  for (reading, kind) in made.reversed() {
    if place.add([reading]) == 1 and kind == :voided { place.void(reading, "a mistake") }
  }

  (place, at)
}

pub fn model_live(place: Spot) -> List<Reading> {
  place.readings.filter(one => not place.voids.map(void => void.reading).has(one))
}

// Returns those of the readings that are of the last pipe among them, by date and then thickness.
fn model_pipe(live: [Reading]) -> List<Reading> {
  live
    .filter(
      one => not live.any(other => other.replaced and (other.date, true) > (one.date, one.replaced))
    )
    .sorted_by(one => (one.date, one.thousandths))
}

// Returns the (day, mils) of the readings that count, in order.
fn model_readings(place: Spot) -> List<(Int, Int)> {
  model_pipe(model_live(place))
    .map(one => (Int(one.date.day_number()), Int(one.thousandths)))
    .sorted()
    .chunks_by(one => one.0)
    .map(of_one_day => of_one_day[0])
}

fn model_thinnest(readings: [(Int, Int)]) -> Int {
  readings.find_last_where(one => readings.all(other => one.1 <= other.1))
    else panic("there are readings")
}

// A loss over some days, which uses up the spare metal from the day `from`.
data ModelRate { from: Int, loss: Int, days: Int }

fn model_rates_as_read(readings: [(Int, Int)], thinnest: Int) -> List<ModelRate> {
  var start = 0, rates = List<ModelRate>()
  for at, (taken, mils) in readings {
    if readings[..at].all(one => mils <= one.1) and taken <= readings[thinnest].0 - 365 {
      start = at
    }
  }

  for first in readings[start..] {
    for second in readings[thinnest..] {
      days = second.0 - first.0
      if days >= 180 {
        rates.push(ModelRate { from: second.0, loss: first.1 - second.1, days })
      }
    }
  }

  rates
}

// Walks forward a day at a time, for as long as no credible rate has used up the spare metal.
fn model_deadline(limits: Limits, readings: [(Int, Int)]) -> Int {
  last = model_thinnest(readings)
  (measured, mils) = readings[last]
  spare = mils - limits.minimum - limits.margin
  if spare <= 0 { return measured }

  recent_start = readings.find_last_where(one => one.0 <= measured - 365)
  var rates = model_rates_as_read(readings, last)
  for from in 0..last {
    loss = (readings[..from + 1].map(one => one.1).min() else panic("there's one")) - mils
    days = measured - readings[from].0
    if (from == 0 or from >= (recent_start else 0)) and (days >= 180 or loss > 5) {
      rates.push(ModelRate { from: measured, loss, days })
    }
  }

  visited = readings.last_where(one => one.1 <= mils + 5)?.0 else panic("the thinnest is one")
  months = if visited - readings[0].0 < 180 {
    min(limits.longest_interval, 12)
  } else {
    limits.longest_interval
  }

  routine = on(visited).plus_months(months) else panic("it's within the calendar")
  rates.retain(rate => rate.loss > 0)
  var due = measured
  while on(due) < routine
      and rates.all(rate => (due + 1 - rate.from) * rate.loss <= spare * rate.days) {
    due += 1
  }

  due
}

fn model_is_open(access: Access, date: Date) -> Bool {
  match access {
    :always => true
    :winter => date.month is 12 | 1 | 2 | 3
    :summer => (date.month == 6 and date.day >= 15) or date.month is 7 | 8
    :leap_day => date.month == 2 and date.day == 29
  }
}

pub fn model_action(place: Spot, access: Access, today: Int) -> Action {
  readings = model_readings(place)
  if readings.is_empty() { return :attend(:never_measured) }
  if readings.any(one => one.1 <= 320) { return :attend(:at_minimum) }
  if readings.any(one => one.1 <= 350) { return :attend(:inside_margin) }

  var action = Action.attend(:overdue)
  for at in today..model_deadline(place.limits, readings) + 1 {
    if readings.any(one => one.0 >= at) { continue }
    if model_is_open(access, on(at)) {
      action = :visit(at)
    } else if action == :attend(:overdue) {
      action = :attend(:no_access)
    }
  }

  action
}

// A retired spot is only flagged for its wall.
pub fn model_retired_alert(place: Spot) -> Alert? {
  thinnest = try model_readings(place).map(one => one.1).min()
  if thinnest <= 320 { :at_minimum } else if thinnest <= 350 { :inside_margin } else { none }
}

// These make trips that are over, that tie, and that span a closed season.
pub table Start  | days: Int {
  long_ago       | -400
  lately         | -19
  at_once        | 0
  soon           | 10
  in_half_a_year | 180
  next_year      | 366
}

pub table Length | days: Int {
  one_day        | 1
  ten_days       | 10
  twenty_days    | 20
  leap_year      | 366
}

pub type Outings = List<(Start, Length)> where it.size <= 5

// The trips are in no order, and their names run backward.
pub fn trips_from(outings: Outings, base: Int) -> List<Trip> {
  List.filled_by(outings.size, at => {
    (start, length) = outings[at]
    first = base + start.days
    Trip { name: "T{9 - at}", first, last: first + length.days - 1 }
  })
}

// Lists every usable day of every trip, and picks from those.
pub fn model_assignment(
  place: Spot,
  access: Access,
  trips: [Trip],
  today: Int,
  until: Int,
) -> Assignment {
  action = model_action(place, access, today)
  if action is :visit(visit) and visit > until { return :waits }

  is_flagged = action is :attend(_)
  due = if is_flagged {
    Int.max_value()
  } else {
    model_deadline(place.limits, model_readings(place))
  }

  live = model_live(place)
  usable = trips.map(
    trip => on(trip.first)
      .through(on(trip.last))
      .filter(date => model_is_open(access, date) and live.all(one => one.date < date))
      .map(date => Int(date.day_number()))
      .filter(at => today <= at <= due)
  )

  all_days = usable.flat_map(days => copy days)
  chosen = (if is_flagged { all_days.min() } else { all_days.max() }) else return :no_trip
  trip = usable.find_where(days => days.has(chosen)) else panic("it's one of theirs")
  days = usable[trip]
  from = days.last_where(at => at <= chosen and not days.has(at - 1)) else panic("a run starts")
  by = days.first_where(at => at >= chosen and not days.has(at + 1)) else panic("a run ends")
  :on_trip(Slot { trip, from, by })
}

// Returns the thinnest, and the last of any that tie.
fn model_lowest(readings: [Reading]) -> Reading? {
  readings.last_where(one => readings.all(other => one.thousandths <= other.thousandths))
}

fn model_is_sudden(pipe: [Reading], before: Reading, reading: Reading) -> Bool {
  first = pipe[0]
  loss = before.thousandths - reading.thousandths
  past_loss = first.thousandths - before.thousandths
  past_days = before.date.day_number() - first.date.day_number()
  visit = pipe.last_where(
    one => one.date < reading.date and one.thousandths <= before.thousandths + 5
  ) else panic("the thinnest is one")
  if past_days < 180 and past_loss <= 5 {
    watched = visit.date.day_number() - first.date.day_number()
    return if watched >= 180 { loss > 5 } else { 10 * loss > before.thousandths }
  }

  days = reading.date.day_number() - visit.date.day_number()
  loss * past_days > 2 * past_loss * days + 5 * past_days
}

// Judges one reading against all the others.
fn model_suspicion(place: Spot, reading: Reading) -> Suspicion? {
  live = model_live(place)
  pipe = model_pipe(live)
  if reading == pipe[0] {
    old_pipe = model_pipe(live.filter(one => not pipe.has(one)))
    days_since_marks =
      live.filter(one => one.replaced).map(one => time.days_between(one.date, reading.date))
    if days_since_marks.any(days => 1 <= days <= 179) {
      hidden = model_lowest(old_pipe) else panic("the earlier mark is one")
      return Suspicion { reading, doubt: :second_replacement(hidden) }
    }

    worn = try model_lowest(old_pipe.filter(one => one.date == old_pipe.last()?.date))
    if reading.thousandths - worn.thousandths > 5 { return none }
    return Suspicion { reading, doubt: :no_thicker_than_old_pipe(worn) }
  }

  counted = model_lowest(pipe.filter(one => one.date == reading.date)) else panic("there's one")
  if reading.thousandths - counted.thousandths > 5 {
    return Suspicion { reading, doubt: :same_day_mismatch(counted) }
  }

  before = try model_lowest(pipe.filter(one => one.date < reading.date))
  if reading.thousandths - before.thousandths > 5 {
    return Suspicion { reading, doubt: :thickening(before) }
  }

  if reading != counted or not model_is_sudden(pipe, before, reading) { return none }
  Suspicion { reading, doubt: :sudden_loss(before) }
}

fn model_unmarked(live: [Reading]) -> List<Suspicion> {
  laid = live.filter(one => one.replaced).map(one => one.date).max() else return []
  of_that_day = live.filter(one => one.date == laid).sorted_by(one => one.thousandths)
  marked = of_that_day.filter(one => one.replaced)
  of_that_day
    .filter(
      one => not one.replaced and marked.all(other => other.thousandths - one.thousandths > 5)
    )
    .map(reading => Suspicion { reading, doubt: :unmarked })
}

pub fn model_suspicions(place: Spot) -> List<Suspicion> {
  live = model_live(place)
  model_unmarked(live) + model_pipe(live).filter_map(reading => model_suspicion(place, reading))
}

fn deadline_of(place: Spot) -> Int {
  place.plan(day("2020-01-01")).deadline?.day else panic("it has been measured")
}

fn day_by_rates(place: Spot) -> Int {
  trend = place.plan(day("2020-01-01")).trend else panic("it has been measured")
  schedule.forecast(place.limits, trend)?.day else Int.max_value()
}

test "plans match the model" (case: Case) {
  (place, last) = build(case)
  plan = place.plan(last + case.wait)
  expect plan.action == model_action(place, case.access, last + case.wait)
  if plan.deadline is some(deadline) {
    expect deadline.day == model_deadline(place.limits, model_readings(place))
  }
}

test "suspicious readings match the model" (case: Case) {
  (place, _) = build(case)
  expect suspicion.find(place) == model_suspicions(place)
}

// An engineer would judge a new reading by the Inches, Measured and Long-term columns of `status`.
test "a loss is sudden just if it's out of line with what the schedule showed" (
  case: Case,
  gap: Gap,
) {
  (place, last) = build(case)
  trend = place.plan(last).trend else return
  taken = last + 1 + gap.days
  for lost in 0..=min(60, trend.thinnest.mils) {
    found = Reading { date: on(taken), thousandths: trend.thinnest.mils - lost }
    var measured = copy place
    _ = measured.add([found])
    expect suspicion.find(measured)
        .any(one => one.reading == found and one.doubt is :sudden_loss(_))
      == match trend.rates?.long_term {
        some(rate) => (lost - 5) * rate.days > 2 * rate.loss * (taken - trend.measured_on)
        none if trend.measured_on - trend.first_visit >= 180 => lost > 5
        none => lost * 10 > trend.thinnest.mils
      }
  }
}

type Noise = Int where 0 <= it <= 5
type Visits = List<(Gap, Noise)> where it.size <= 6

test "a loss is judged the same, whatever noise the level readings before it had" (visits: Visits) {
  var at: Int = day("2020-01-15")
  var exact = spot_with([Reading { date: on(at), thousandths: 500 }]), noisy = copy exact
  for (gap, noise) in visits {
    at += gap.days
    _ = exact.add([Reading { date: on(at), thousandths: 500 }])
    _ = noisy.add([Reading { date: on(at), thousandths: 500 + noise }])
  }

  found = Reading { date: on(at + 365), thousandths: each(495, 494, 450, 449) }
  _ = exact.add([found])
  _ = noisy.add([found])
  expect doubts_at(noisy) == doubts_at(exact)
}

test "a wall that goes on thinning as it did between two visits is seen in time" (case: Case) {
  (place, last) = build(case)
  :visit(visit) = place.plan(last).action else return
  readings = model_readings(place)
  thinnest = model_thinnest(readings)
  spare = readings[thinnest].1 - place.limits.minimum - place.limits.margin
  for at in max(thinnest, 1)..readings.size {
    (before, after) = (readings[at - 1], readings[at])
    days = after.0 - before.0
    if days >= 180 {
      expect (visit - after.0) * (before.1 - after.1) <= spare * days
    }
  }
}

type Pauses = List<Gap> where it.size <= 3

// Corrosion can be seasonal, so a wall may stand still for most of a year and then thin again.
test "a loss still counts after any quiet spell of under a year" (
  case: Case,
  gap: Gap,
  loss: Small,
  pauses: Pauses,
) {
  (place, last) = build(case)
  before = model_readings(place).last() else return
  mils = place.plan(last).trend?.thinnest.mils else return
  lost_by = last + 180 + gap.days
  var measured = copy place, at = lost_by
  _ = measured.add([Reading { date: on(at), thousandths: mils - loss }])
  spare = mils - loss - place.limits.minimum - place.limits.margin
  for pause in pauses {
    at += pause.days
    if at - lost_by >= 365 { return }
    _ = measured.add([Reading { date: on(at), thousandths: mils - loss }])

    // If the loss and the quiet spell go on taking turns, the spot is still seen in time.
    expect (deadline_of(measured) - at) * (before.1 - mils + loss)
      <= max(spare, 0) * (at - before.0)
    expect deadline_of(measured) == model_deadline(place.limits, model_readings(measured))
  }
}

test "a thicker reading slows no rate, and thickening gains no time, even if they arrive late" (
  case: Case,
  pick: u8,
  gain: Small,
) {
  (place, _) = build(case)
  readings = place.current_pipe()
  if readings.is_empty() { return }
  base = readings[Int(pick) % readings.size]
  thicker = Reading {
    date: on(base.date.day_number() + case.wait),
    thousandths: base.thousandths + gain,
  }

  if readings.first_where(one => one.date == thicker.date) is some(counted) {
    if thicker.thousandths < counted.thousandths { return }  // It would count in that one's place.
  }

  var thickened = copy place
  _ = thickened.add([thicker])
  expect day_by_rates(thickened) <= day_by_rates(place)
  if readings.any(
    one => one.date == thicker.date
      or (one.date < thicker.date and thicker.thousandths > one.thousandths + 5)
  ) {
    expect deadline_of(thickened) <= deadline_of(place)
  }
}

type Noises = List<Noise> where 2 <= it.size <= 12

test "a sound wall that's measured on time is never flagged, whatever the gauge's noise" (
  noises: Noises,
  interval: Interval,
) {
  var place = Spot.new(Limits { ..roadside, longest_interval: interval }), today = day("2020-01-15")
  for noise in noises {
    _ = place.add([Reading { date: on(today), thousandths: 900 + noise }])
    expect suspicion.find(place) == []
    :visit(next) = place.plan(today + 2).action else panic("it's flagged")
    expect on(next) >= (on(today).plus_months(min(interval, 12)) else panic("it's in the calendar"))
    today = next
  }
}

test "finding less metal never gives a later deadline, even if the reading arrives late" (
  case: Case,
  gap: Gap,
  loss: Small,
) {
  (place, last) = build(case)
  thinnest = place.plan(last).trend?.thinnest.mils else return
  taken = on(each(last + 1 + gap.days, last - case.wait))
  var previous = Int.max_value()
  for lost in 0..=loss {
    found = Reading { date: taken, thousandths: thinnest - lost }
    if place.is_void(found) { continue }  // It wouldn't be a new reading, and would stay void.
    var measured = copy place
    _ = measured.add([found])
    expect deadline_of(measured) <= previous
    previous = deadline_of(measured)
  }
}
