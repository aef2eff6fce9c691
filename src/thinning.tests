fn trend(readings: [(DayNumber, Mils)]) -> Trend {
  trend_of(readings.map(((day, mils)) => Point { day, mils })) else panic("there are readings")
}

fn rates(long_term: (Mils, Span), recent: (Mils, Span)) -> Rates {
  Rates {
    long_term: Rate { loss: long_term.0, days: long_term.1 },
    recent: Rate { loss: recent.0, days: recent.1 },
  }
}

fn fall(loss: Mils, days: Span, day: DayNumber) -> Fall { Fall { rate: Rate { loss, days }, day } }

test "one reading gives no rate" {
  expect trend_of([]) is none
  expect trend([(0, 500)]) == Trend {
    thinnest: Point { day: 0, mils: 500 },
    rates: none,
    falls: [],
    first_visit: 0,
    measured_on: 0,
  }
}

test "the long-term rate starts at the first reading, and the recent one at the previous" {
  expect trend([(0, 500), (1000, 490), (1400, 470)]).rates == rates((30, 1400), (20, 400))
}

test "the faster rate governs" {
  expect rates((30, 1400), (20, 400)).governing() == Rate { loss: 20, days: 400 }
  expect rates((30, 1400), (1, 400)).governing() == Rate { loss: 30, days: 1400 }
  expect not rates((20, 800), (10, 400)).is_speeding_up()
}

test "a rate needs 180 days, or a loss beyond the gauge's noise" {
  expect trend([(0, 500), (179, 495)]).rates is none
  expect trend([(0, 500), (180, 500)]).rates == rates((0, 180), (0, 180))
  expect trend([(0, 500), (1, 494)]).rates == rates((6, 1), (6, 1))
}

test "measuring again next week doesn't hide the season's loss" {
  expect trend([(0, 500), (1000, 490), (1400, 470), (1407, 470)]).rates
    == rates((30, 1407), (20, 407))
}

test "thickening leaves the trend as it was, but for the falls to it" {
  was = trend([(0, 500), (400, 480)])
  expect trend([(0, 500), (400, 480), (800, 499), (1200, 486)])
    == Trend { ..was, falls: was.falls + [fall(1, 800, 800), fall(13, 400, 1200)] }
}

test "the last level reading gives the Measured date, and slows no rate" {
  was = trend([(0, 500), (400, 480)])
  now = trend([(0, 500), (400, 480), (800, 499), (1200, each(481, 485)), (1600, 486)])
  expect now == Trend { ..was, falls: now.falls, measured_on: 1200 }
}

test "a thicker reading dates a later loss, but doesn't add to it" {
  expect trend([(0, 500), (1000, 490), (2000, 940), (2400, 480)]).rates
    == rates((20, 2400), (10, 400))
}

test "a small step a few months on doesn't hide the loss before it" {
  expect trend([(0, 500), (1000, 500), (1365, 450), (1485, 444)]).rates
    == rates((56, 1485), (56, 485))
}

test "a fall is as read, takes 180 days, and ends at the thinnest reading or after it" {
  expect trend([(0, 340), (400, 440), (800, 385), (980, 335)]).falls == [fall(50, 180, 980)]
  expect trend([(0, 340), (400, 440), (800, 385), (979, 335)]).falls == [fall(105, 579, 979)]
  expect trend([(0, 340), (400, 400), (800, 385)]).falls == [fall(15, 400, 800)]
}

test "falls start at the last record low that's 365 days older than the thinnest reading" {
  expect trend([(0, 400), (100, 900), (200, 400), (565, 390)]).falls == [fall(10, 365, 565)]
  expect trend([(0, 400), (100, 900), (200, 400), (564, 390)]).falls == [fall(510, 464, 564)]
  expect trend([(0, 400), (100, 900), (200, 401), (565, 390)]).falls == [fall(510, 465, 565)]
}

test "with no reading that old, falls start at the first" {
  expect trend([(0, 400), (100, 396), (200, 398)]).falls == [fall(2, 200, 200)]
}
