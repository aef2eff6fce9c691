import ./helpers { day, open, reading, roadside, spot_with }
import ./model { Case, Outings, build, model_assignment, trips_from }
import ./schedule { Limits }

fn trip(first: Str, last: Str) -> Trip { Trip { name: first, first: day(first), last: day(last) } }

fn on_trip(at: Int, from: Str, by: Str) -> Assignment {
  :on_trip(Slot { trip: at, from: day(from), by: day(by) })
}

fn assigned(
  place: Spot,
  trips: [Trip],
  until: Str = "2028-06-30",
  today: Str = "2027-01-07",
) -> Assignment {
  assign(place, place.plan(day(today)), trips, day(today), day(until))
}

// Its deadline is 2028-02-03.
fn sound(limits: Limits = roadside) -> Spot {
  spot_with([reading("2018-02-03", 500), reading("2023-02-03", 492)], limits)
}

test "a spot waits just if its visit is after the last date, whatever its deadline" {
  trips = [trip("2027-07-01", "2027-07-10")]
  summer = sound(open("06-15", "08-31"))
  expect assigned(summer, trips, until: "2027-08-30") == :waits
  expect assigned(summer, trips, until: "2027-08-31") == on_trip(0, "2027-07-01", "2027-07-10")
}

test "a spot goes as late as its deadline allows, and a flagged one as soon as it can" {
  trips = [
    trip("2026-12-01", "2027-01-06"),
    trip("2027-01-01", "2027-01-20"),
    trip("2028-02-01", "2028-02-10"),
    trip("2028-02-04", "2028-02-20"),
  ]

  expect assigned(sound(), trips) == on_trip(2, "2028-02-01", "2028-02-03")
  expect assigned(spot_with([]), trips) == on_trip(1, "2027-01-07", "2027-01-20")
  expect assigned(sound(), [trips[0], trips[3]]) == :no_trip
  expect assigned(each(sound(), spot_with([])), []) == :no_trip
}

test "the first trip wins a tie" {
  trips = [trip("2027-01-01", "2027-01-20"), trip("2027-01-05", "2027-01-20")]
  expect assigned(each(sound(), spot_with([])), trips) == on_trip(0, "2027-01-07", "2027-01-20")
}

test "a closed season breaks a run, even for one leap day" {
  trips = [trip("2027-02-01", "2028-01-31")]
  winter = open("12-01", "03-31")
  expect assigned(sound(winter), trips) == on_trip(0, "2027-12-01", "2028-01-31")
  expect assigned(spot_with([], winter), trips) == on_trip(0, "2027-02-01", "2027-03-31")
  expect assigned(spot_with([], open("03-01", "02-28")), [trip("2028-02-01", "2028-03-31")])
    == on_trip(0, "2028-02-01", "2028-02-28")
}

test "a spot goes after its last reading, unless that's void" {
  trips = [trip("2027-01-01", "2027-01-20")]
  var thin = spot_with([reading("2026-01-01", 290), reading("2027-01-10", 400)])
  expect assigned(thin, trips) == on_trip(0, "2027-01-11", "2027-01-20")
  thin.void(reading("2027-01-10", 400), "the wrong date")
  expect assigned(thin, trips) == on_trip(0, "2027-01-07", "2027-01-20")
}

test "a run may reach the end of the calendar, but no day comes after a reading there" {
  trips = [trip("9999-12-01", "9999-12-31")]
  expect assigned(spot_with([]), trips) == on_trip(0, "9999-12-01", "9999-12-31")
  expect assigned(spot_with([reading("9999-12-31", 290)]), trips) == :no_trip
}

test "assignments match the model" (case: Case, outings: Outings) {
  (place, last) = build(case)
  today = last + each(-3, 0, case.wait)
  plan = place.plan(today)
  visit = if plan.action is :visit(on) { on } else { today }
  trips = trips_from(outings, each(today, visit - 20))
  until = visit + each(-1, 0)
  expect assign(place, plan, trips, today, until)
    == model_assignment(place, case.access, trips, today, until)
}
