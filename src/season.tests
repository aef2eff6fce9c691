import ./helpers { between, day }

test "a winter season runs over the new year, and includes both ends" {
  winter = between("12-01", "03-31")
  expect winter.is_open(day(each("2026-12-01", "2026-12-31", "2027-01-01", "2027-03-31")))
  expect not winter.is_open(day(each("2026-11-30", "2027-04-01", "2027-07-15")))
}

test "a summer season stays within the year" {
  summer = between("06-15", "08-31")
  expect summer.is_open(day(each("2027-06-15", "2027-07-01", "2027-08-31")))
  expect not summer.is_open(day(each("2027-06-14", "2027-09-01", "2027-01-01")))
}

test "a season may be a single day" {
  expect between("05-05", "05-05").last_open_day(day("2027-01-01"), day("2028-05-04"))
    == day("2027-05-05")
}

test "a season that closes on February 29 doesn't reach March in other years" {
  winter = between("12-01", "02-29")
  expect winter.last_open_day(day("2027-01-01"), day("2027-06-01")) == day("2027-02-28")
  expect winter.last_open_day(day("2027-01-01"), day("2028-06-01")) == day("2028-02-29")
}

test "there may be no open day" {
  expect between("12-01", "03-31").last_open_day(day("2027-04-01"), day("2027-11-30")) is none
  expect all_year.last_open_day(day("2027-04-02"), day("2027-04-01")) is none
}

test "every day is open all year" (any_day: DayNumber) { expect all_year.is_open(any_day) }

test "only a real month and day is read" {
  expect MonthDay.read(each("02-30", "13-01", "1-5", "2027-01-05", "")) is none
}
