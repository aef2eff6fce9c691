import ./helpers { between, day, roadside }
import ./thinning { trend_of }

fn trend(readings: [(Str, Mils)]) -> Trend {
  trend_of(readings.map(((date, mils)) => Point { day: day(date), mils }))
    else panic("there are readings")
}

fn due(date: Str, basis: Basis) -> Deadline { Deadline { day: day(date), basis } }

test "steady thinning is due when it would reach the margin" {
  // 20 mils in 730 days leaves 10 mils for 365 more.
  expect deadline(roadside, trend([("2025-01-01", 330), ("2027-01-01", 310)]))
    == due("2028-01-01", :long_term_rate)
}

test "a faster recent rate brings the deadline forward, and a part day is dropped" {
  // 30 mils in 365 days leaves 20 mils for 243.3 more.
  expect deadline(roadside, trend([("2016-01-01", 360), ("2026-01-01", 350), ("2027-01-01", 320)]))
    == due("2027-09-01", :recent_rate)
}

test "a quiet year doesn't hide the long-term rate" {
  expect deadline(roadside, trend([("2025-01-01", 330), ("2026-01-01", 310), ("2027-01-01", 310)]))
    == due("2028-01-01", :long_term_rate)
}

test "a fall uses up the thinnest reading's spare metal, from the fall's own date" {
  // 15 mils in 365 days leaves 40 mils for 973.3 more.
  pitted = trend([("2015-01-05", 340), ("2016-01-05", 360), ("2017-01-04", 345)])
  expect forecast(roadside, pitted)?.day == day("2019-09-04")
  expect pitted.rates is none
  expect shown_recent_rate(roadside, pitted) == Rate { loss: 15, days: 365 }
}

test "a fall is shown as the recent rate only if it gives an earlier day" {
  // The 10 spare mils last 365 days from 01-01 at the long-term rate, or 180 from 07-05.
  readings = [("2025-01-01", Mils(330)), ("2027-01-01", 310), ("2027-01-06", 400)]
  tied = trend(readings + [("2027-07-05", 390)])
  expect deadline(roadside, tied) == due("2028-01-01", :long_term_rate)
  expect shown_recent_rate(roadside, tied) == Rate { loss: 20, days: 730 }

  earlier = trend(readings + [("2027-07-05", 389)])
  expect deadline(roadside, earlier) == due("2027-12-15", :recent_rate)
  expect shown_recent_rate(roadside, earlier) == Rate { loss: 11, days: 180 }
}

test "of the falls that give the same day, the fastest is shown" {
  // There's 1 mil to spare, which lasts 10 days from 06-30 or 9 days from 07-01.
  tied = trend([("2026-01-01", 301), ("2027-01-01", 400), ("2027-06-30", 382), ("2027-07-01", 380)])
  expect forecast(roadside, tied)?.day == day("2027-07-10")
  expect shown_recent_rate(roadside, tied) == Rate { loss: 20, days: 181 }
}

test "a fall gives no day if there's no spare metal" {
  worn = trend([("2025-01-01", each(290, 300)), ("2026-01-01", 360), ("2027-01-01", 345)])
  expect deadline(roadside, worn) == due("2025-01-01", :margin_reached)
  expect shown_recent_rate(roadside, worn) is none
}

test "slow thinning, or none, is due after the longest interval" {
  expect deadline(roadside, trend([("2025-01-01", 500), ("2027-01-01", each(500, 499))]))
    == due("2032-01-01", :longest_interval)
}

test "with no rate, a spot is due in a year, or sooner if its interval says so" {
  first = trend([("2027-08-31", 500)])
  expect deadline(roadside, first) == due("2028-08-31", :short_history)
  expect deadline(Limits { ..roadside, longest_interval: 6 }, first)
    == due("2028-02-29", :longest_interval)
}

test "a rate from a few weeks doesn't put off the first year's visit" {
  expect deadline(roadside, trend([("2026-11-01", 500), ("2027-01-01", 494)]))
    == due("2028-01-01", :short_history)
}

test "the 12 months run from a level reading, and its date can end a short history" {
  expect deadline(roadside, trend([("2027-01-01", 500), ("2027-06-29", 505)]))
    == due("2028-06-29", :short_history)
  expect deadline(roadside, trend([("2027-01-01", 500), ("2027-06-30", 505)]))
    == due("2032-06-30", :longest_interval)
  expect deadline(roadside, trend([("2027-01-01", 500), ("2027-06-30", 506)]))
    == due("2028-01-01", :short_history)
}

test "a level reading doesn't put off the day that a rate gives" {
  expect deadline(roadside, trend([("2025-01-01", 330), ("2027-01-01", 310), ("2027-12-01", 311)]))
    == due("2028-01-01", :long_term_rate)
}

test "an interval may outlast the calendar" {
  steady = trend([("2025-01-01", 500), ("2027-01-01", 500)])
  expect deadline(Limits { ..roadside, longest_interval: Int.max_value() }, steady)
    == due("9999-12-31", :longest_interval)
}

test "a season moves a visit earlier, or flags the spot" {
  winter = Limits { ..roadside, season: between("12-01", "03-31") }
  due_in_september = trend([("2026-01-01", 350), ("2027-01-01", 320)])
  expect next_action(roadside, due_in_september, day("2027-01-07")) == :visit(day("2027-09-01"))
  expect next_action(winter, due_in_september, day(each("2027-01-07", "2027-03-31")))
    == :visit(day("2027-03-31"))
  expect next_action(winter, due_in_september, day(each("2027-04-01", "2027-09-01")))
    == :attend(:no_access)
  expect next_action(winter, due_in_september, day("2027-09-02")) == :attend(:overdue)
}

test "a thin wall is flagged even if it isn't thinning" {
  today = day("2027-01-07")
  expect next_action(roadside, trend([("2027-01-01", each(0, 250))]), today) == :attend(:at_minimum)
  expect next_action(roadside, trend([("2027-01-01", each(251, 300))]), today)
    == :attend(:inside_margin)
  expect next_action(roadside, trend([("2027-01-01", 301)]), today) == :visit(day("2028-01-01"))
}
