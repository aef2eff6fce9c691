import ./helpers { between, day, new_pipe, reading, roadside, spot_with }

fn plan_of(readings: [Reading]) -> Plan { spot_with(readings).plan(day("2027-01-07")) }

test "a spot with no readings is flagged" { expect plan_of([]).action == :attend(:never_measured) }

test "readings may arrive late, or twice" {
  (first, second) = (reading("2025-01-01", 330), reading("2027-01-01", 310))
  expect spot_with([second, first, second]).readings == [second, first]
  expect plan_of([second, first, second]).action == :visit(day("2028-01-01"))
}

test "the thinnest of a day's readings counts" {
  first = reading("2025-01-01", 330)
  (thick, thin) = (reading("2027-01-01", 325), reading("2027-01-01", 310))
  expect plan_of(each([first, thick, thin], [first, thin, thick])) == plan_of([first, thin])
}

test "replaced pipe starts afresh" {
  laid = new_pipe("2026-06-01", 500)
  worn = [reading("2020-01-01", 400), new_pipe("2022-01-01", 450), reading("2026-06-01", 240)]
  expect plan_of(worn + [laid]) == plan_of([laid])
  expect plan_of([laid]).action == :visit(day("2027-06-01"))
}

test "a thicker reading doesn't clear a flag" {
  expect plan_of([reading("2026-01-01", 290), reading("2027-01-01", 500)]).action
    == :attend(:inside_margin)
  expect plan_of([reading("2026-01-01", 500), reading("2027-01-01", 501)]).action
    == :attend(:overdue)
}

test "a reading on the season's last day can't be its own next visit" {
  winter = Limits { ..roadside, season: between("12-01", "03-31") }
  thin = spot_with([reading("2026-03-31", 350), reading("2027-03-31", 315)], winter)
  expect thin.plan(day("2027-03-31")).action == :attend(:no_access)
}

test "a reading on the calendar's last day leaves no day for a visit" {
  expect spot_with([reading("9999-12-31", 500)]).plan(day("9999-12-31")).action == :attend(:overdue)
}
