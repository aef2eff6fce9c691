fn trend(readings: [(DayNumber, Mils)]) -> Trend {
  trend_of(readings.map(((day, mils)) => Point { day, mils })) else panic("there are readings")
}

fn rates(long_term: (Mils, Span), recent: (Mils, Span)) -> Rates {
  Rates {
    long_term: Rate { loss: long_term.0, days: long_term.1 },
    recent: Rate { loss: recent.0, days: recent.1 },
  }
}

test "one reading gives no rate" {
  expect trend_of([]) is none
  expect trend([(0, 500)]) == Trend { latest: Point { day: 0, mils: 500 }, rates: none }
}

test "the long-term rate starts at the first reading, and the recent one at the previous" {
  expect trend([(0, 500), (1000, 490), (1400, 470)]).rates == rates((30, 1400), (20, 400))
}

test "the faster rate governs" {
  expect rates((30, 1400), (20, 400)).governing() == Rate { loss: 20, days: 400 }
  expect rates((30, 1400), (1, 400)).governing() == Rate { loss: 30, days: 1400 }
  expect not rates((20, 800), (10, 400)).is_speeding_up()
}

test "a rate needs 180 days, or a loss beyond the gauge's noise" {
  expect trend([(0, 500), (179, 495)]).rates is none
  expect trend([(0, 500), (180, 500)]).rates == rates((0, 180), (0, 180))
  expect trend([(0, 500), (1, 494)]).rates == rates((6, 1), (6, 1))
}

test "measuring again next week doesn't hide the season's loss" {
  expect trend([(0, 500), (1000, 490), (1400, 470), (1407, 470)]).rates
    == rates((30, 1407), (20, 407))
}

test "thickening leaves the trend as it was" {
  expect trend([(0, 500), (400, 480), (800, 499), (1200, 481)]) == trend([(0, 500), (400, 480)])
}

test "a thicker reading dates a later loss, but doesn't add to it" {
  expect trend([(0, 500), (1000, 490), (2000, 940), (2400, 480)]).rates
    == rates((20, 2400), (10, 400))
}

test "a small step a few months on doesn't hide the loss before it" {
  expect trend([(0, 500), (1000, 500), (1365, 450), (1485, 444)]).rates
    == rates((56, 1485), (56, 485))
}
