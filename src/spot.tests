import ./helpers { between, day, new_pipe, reading, roadside, spot_with }

fn plan_of(readings: [Reading]) -> Plan { spot_with(readings).plan(day("2027-01-07")) }

test "a spot with no readings is flagged" { expect plan_of([]).action == :attend(:never_measured) }

test "readings may arrive late, or twice" {
  (first, second) = (reading("2025-01-01", 330), reading("2027-01-01", 310))
  expect spot_with([second, first, second]).readings == [second, first]
  expect plan_of([second, first, second]).action == :visit(day("2028-01-01"))
}

test "the thinnest of a day's readings counts" {
  first = reading("2025-01-01", 330)
  (thick, thin) = (reading("2027-01-01", 325), reading("2027-01-01", 310))
  expect plan_of(each([first, thick, thin], [first, thin, thick])) == plan_of([first, thin])
}

test "a day's thicker readings start no fall" {
  steady = [reading("2026-01-01", 330), reading("2027-01-01", 330)]
  expect plan_of(steady + [reading("2026-01-01", 400)]) == plan_of(steady)
}

test "a thinner reading on the same day takes a thicker one's place in a fall" {
  iced = [reading("2025-01-01", 330), reading("2026-01-01", 400), reading("2027-01-01", 330)]
  expect plan_of(iced).action == :visit(day("2027-06-06"))
  expect plan_of(iced + [reading("2026-01-01", 340)]).action == :visit(day("2029-12-31"))
}

test "replaced pipe starts afresh" {
  laid = new_pipe("2026-06-01", 500)
  worn = [reading("2020-01-01", 400), new_pipe("2022-01-01", 450), reading("2026-06-01", 240)]
  expect plan_of(worn + [laid]) == plan_of([laid])
  expect plan_of([laid]).action == :visit(day("2027-06-01"))
}

test "a thicker reading doesn't clear a flag" {
  expect plan_of([reading("2026-01-01", 290), reading("2027-01-01", 500)]).action
    == :attend(:inside_margin)
  expect plan_of([reading("2026-01-01", 500), reading("2027-01-01", 506)]).action
    == :attend(:overdue)
}

test "a level reading gives no metal back" {
  expect plan_of([reading("2026-01-01", 298), reading("2027-01-01", 303)]).action
    == :attend(:inside_margin)
}

test "a reading on the season's last day can't be its own next visit" {
  winter = Limits { ..roadside, season: between("12-01", "03-31") }
  thin = spot_with([reading("2026-03-31", 350), reading("2027-03-31", 315)], winter)
  expect thin.plan(day("2027-03-31")).action == :attend(:no_access)
}

test "a reading on the calendar's last day leaves no day for a visit" {
  expect spot_with([reading("9999-12-31", 500)]).plan(day("9999-12-31")).action == :attend(:overdue)
}

test "a voided reading doesn't count, even if it's added again, until it's restored" {
  (sound, typo) = (reading("2026-06-01", 500), reading("2027-01-01", 49))
  var place = spot_with([sound, typo])
  place.void(typo, "a digit was dropped")
  expect place.add([typo]) == 0
  expect place.plan(day("2027-01-07")) == plan_of([sound])
  expect place.void(typo, "again") fails :already_void

  place.restore(typo)
  expect place == spot_with([sound, typo])
  expect place.restore(typo) fails :not_void
}

test "voiding a mistaken replacement brings back the old pipe's readings" {
  (worn, mistake) = (reading("2026-06-01", 290), new_pipe("2027-01-01", 500))
  var place = spot_with([worn, mistake])
  expect place.void(reading("2027-01-01", 500), "not marked") fails :no_such_reading
  place.void(mistake, "that was the next spot")
  expect place.plan(day("2027-01-07")).action == :attend(:inside_margin)
}
