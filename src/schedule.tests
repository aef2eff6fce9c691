import ./helpers { between, day, roadside }
import ./thinning { trend_of }

fn trend(readings: [(Str, Mils)]) -> Trend {
  trend_of(readings.map(((date, mils)) => Point { day: day(date), mils }))
    else panic("there are readings")
}

fn due(date: Str, basis: Basis) -> Deadline { Deadline { day: day(date), basis } }

test "steady thinning is due when it would reach the margin" {
  // 20 mils in 730 days leaves 10 mils for 365 more.
  expect deadline(roadside, trend([("2025-01-01", 330), ("2027-01-01", 310)]))
    == due("2028-01-01", :long_term_rate)
}

test "a faster recent rate brings the deadline forward, and a part day is dropped" {
  // 30 mils in 365 days leaves 20 mils for 243.3 more.
  expect deadline(roadside, trend([("2016-01-01", 360), ("2026-01-01", 350), ("2027-01-01", 320)]))
    == due("2027-09-01", :recent_rate)
}

test "a quiet year doesn't hide the long-term rate" {
  expect deadline(roadside, trend([("2025-01-01", 330), ("2026-01-01", 310), ("2027-01-01", 310)]))
    == due("2028-01-01", :long_term_rate)
}

test "slow thinning, or none, is due after the longest interval" {
  expect deadline(roadside, trend([("2025-01-01", 500), ("2027-01-01", each(500, 499))]))
    == due("2032-01-01", :longest_interval)
}

test "with no rate, a spot is due in a year, or sooner if its interval says so" {
  first = trend([("2027-08-31", 500)])
  expect deadline(roadside, first) == due("2028-08-31", :short_history)
  expect deadline(Limits { ..roadside, longest_interval: 6 }, first)
    == due("2028-02-29", :longest_interval)
}

test "a rate from a few weeks doesn't put off the first year's visit" {
  expect deadline(roadside, trend([("2026-11-01", 500), ("2027-01-01", 494)]))
    == due("2028-01-01", :short_history)
}

test "an interval may outlast the calendar" {
  steady = trend([("2025-01-01", 500), ("2027-01-01", 500)])
  expect deadline(Limits { ..roadside, longest_interval: Int.max_value() }, steady)
    == due("9999-12-31", :longest_interval)
}

test "a season moves a visit earlier, or flags the spot" {
  winter = Limits { ..roadside, season: between("12-01", "03-31") }
  due_in_september = trend([("2026-01-01", 350), ("2027-01-01", 320)])
  expect next_action(roadside, due_in_september, day("2027-01-07")) == :visit(day("2027-09-01"))
  expect next_action(winter, due_in_september, day(each("2027-01-07", "2027-03-31")))
    == :visit(day("2027-03-31"))
  expect next_action(winter, due_in_september, day(each("2027-04-01", "2027-09-01")))
    == :attend(:no_access)
  expect next_action(winter, due_in_september, day("2027-09-02")) == :attend(:overdue)
}

test "a thin wall is flagged even if it isn't thinning" {
  today = day("2027-01-07")
  expect next_action(roadside, trend([("2027-01-01", each(0, 250))]), today) == :attend(:at_minimum)
  expect next_action(roadside, trend([("2027-01-01", each(251, 300))]), today)
    == :attend(:inside_margin)
  expect next_action(roadside, trend([("2027-01-01", 301)]), today) == :visit(day("2028-01-01"))
}
