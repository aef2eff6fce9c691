import ./helpers { new_pipe, reading, spot_with, voided }

// A doubt, without the reading that it names.
pub type DoubtKind =
  | thickening
  | same_day_mismatch
  | sudden_loss
  | second_replacement
  | no_thicker_than_old_pipe
  | unmarked

pub fn doubts_at(place: Spot) -> List<DoubtKind> {
  find(place).map(found => match found.doubt {
    :thickening(_) => :thickening
    :same_day_mismatch(_) => :same_day_mismatch
    :sudden_loss(_) => :sudden_loss
    :second_replacement(_) => :second_replacement
    :no_thicker_than_old_pipe(_) => :no_thicker_than_old_pipe
    :unmarked => :unmarked
  })
}

fn doubts(readings: [Reading]) -> List<DoubtKind> { doubts_at(spot_with(readings)) }

test "steady thinning isn't suspicious" {
  expect doubts([]) == []
  expect doubts([
    reading("2025-01-01", 500),
    reading("2026-01-01", 490),
    reading("2027-01-01", 490),
  ]) == []
}

test "thickening is judged against the thinnest reading, and not the previous one" {
  (thin, thick) = (reading("2025-01-01", 490), reading("2026-01-01", 499))
  less_thick = reading("2027-01-01", 496)
  expect find(spot_with([thin, thick, less_thick])) == [
    Suspicion { reading: thick, doubt: :thickening(thin) },
    Suspicion { reading: less_thick, doubt: :thickening(thin) },
  ]
}

test "level readings aren't suspicious, but can't creep up unnoticed" {
  level = [reading("2025-01-01", 490), reading("2026-01-01", each(491, 495))]
  expect doubts(level) == []
  expect doubts(level + [reading("2027-01-01", 496)]) == [:thickening]
}

test "a day's readings may differ by the gauge's noise" {
  expect doubts([reading("2027-01-01", 495), reading("2027-01-01", 490)]) == []
  expect doubts([reading("2027-01-01", 496), reading("2027-01-01", 490)]) == [:same_day_mismatch]
}

test "a day's second reading is judged against earlier days too" {
  (thin, level) = (reading("2026-01-01", 490), reading("2027-01-01", 494))
  expect doubts([thin, level, reading("2027-01-01", 495)]) == []

  thick = reading("2027-01-01", 496)
  expect find(spot_with([thin, level, thick]))
    == [Suspicion { reading: thick, doubt: :thickening(thin) }]
}

test "a loss is sudden beyond twice the long-term rate, plus the noise" {
  ten_a_year = [reading("2025-01-01", 500), reading("2026-01-01", 490)]
  expect doubts(ten_a_year + [reading("2027-01-01", 465)]) == []
  expect doubts(ten_a_year + [reading("2027-01-01", 464)]) == [:sudden_loss]
}

test "years of level readings don't excuse a sudden loss" {
  two_a_year: List<Reading> = [reading("2000-01-05", 500), reading("2010-01-05", 480)]
  level = [reading("2015-01-05", 481), reading("2020-01-05", 481), reading("2026-01-05", 481)]
  thin = reading("2027-01-05", 420)
  expect find(spot_with(two_a_year + level + [thin]))
    == [Suspicion { reading: thin, doubt: :sudden_loss(two_a_year[1]) }]
}

test "a level reading doesn't hide a sudden loss" {
  steady = [reading("2020-01-05", 500), reading("2026-01-05", each(500, 501, 505))]
  expect doubts(steady + [reading("2027-01-05", each(455, 494))]) == [:sudden_loss]
  expect doubts(steady + [reading("2027-01-05", 495)]) == []
}

test "measuring again after a reading that's too thick shows no sudden loss" {
  two_a_year: List<Reading> = [reading("2012-01-05", 500), reading("2022-01-05", 480)]
  expect doubts(two_a_year + [reading("2027-01-04", 520), reading("2027-01-05", 470)])
    == [:thickening]
}

test "with no rate, a loss is sudden beyond a tenth of the wall" {
  expect doubts([reading("2026-01-01", 500), reading("2027-01-01", 450)]) == []
  expect doubts([reading("2026-01-01", 500), reading("2027-01-01", 449)]) == [:sudden_loss]
}

test "the rate is only taken as zero after 180 days of visits" {
  (first, thin) = (reading("2026-01-01", 500), reading("2027-01-01", 455))
  expect doubts([first, reading("2026-06-30", 501), thin]) == [:sudden_loss]
  expect doubts([first, reading("2026-06-29", 501), thin]) == []
  expect doubts([first, reading("2026-06-30", 506), thin]) == [:thickening]
}

test "new pipe should be thicker than the old" {
  expect doubts([reading("2026-01-01", 400), new_pipe("2027-01-01", 406)]) == []
  expect doubts([reading("2026-01-01", 400), new_pipe("2027-01-01", 405)])
    == [:no_thicker_than_old_pipe]
}

test "new pipe is set beside the pipe that it replaced, and not the one before that" {
  first_replacement = [reading("2022-01-01", 240), new_pipe("2022-01-01", 450)]
  expect doubts(first_replacement + [new_pipe("2027-01-01", 456)]) == []
  expect doubts(first_replacement + [new_pipe("2027-01-01", 455)]) == [:no_thicker_than_old_pipe]
}

test "a second replacement names the thinnest reading of the pipe in between" {
  before = [reading("2026-01-01", 100), reading("2026-12-01", 100), new_pipe("2026-12-01", 500)]
  (tied, thinnest) = (reading("2026-12-02", 240), reading("2026-12-03", 240))
  laid = new_pipe("2026-12-09", 500)
  since = [thinnest, tied, reading("2026-12-04", 499), new_pipe("2026-12-09", 503), laid]
  place = voided(spot_with(before[..] + since), reading("2026-12-05", 24), "typo")
  expect find(place) == [Suspicion { reading: laid, doubt: :second_replacement(thinnest) }]
}

test "an unmarked reading from the day of a second replacement is of the pipe in between" {
  (thin, laid) = (reading("2026-12-03", 240), new_pipe("2026-12-03", 500))
  expect find(spot_with([new_pipe("2026-12-01", 500), thin, laid])) == [
    Suspicion { reading: thin, doubt: :unmarked },
    Suspicion { reading: laid, doubt: :second_replacement(thin) },
  ]
}

test "an unmarked reading is set beside the thinnest that's marked on its day" {
  marked = [new_pipe("2027-01-01", 504), new_pipe("2027-01-01", 500)]
  expect not doubts(marked + [reading("2027-01-01", each(495, 500, 520))]).has(:unmarked)
  expect doubts(marked + [reading("2027-01-01", 494)]) == [:unmarked]
  expect doubts(marked + [reading("2026-12-31", 240)]) == []
}

test "unmarked readings come before the marked ones, with the thinnest first" {
  (thin, thinner) = (reading("2027-01-01", 400), reading("2027-01-01", 240))
  (laid, thick) = (new_pipe("2027-01-01", 500), new_pipe("2027-01-01", 520))
  expect find(spot_with([thick, thin, laid, thinner])).map(found => found.reading)
    == [thinner, thin, thick]
}

test "a void reading isn't suspicious for lacking a mark, and doesn't clear one that does" {
  (unmarked, marked) = (reading("2027-01-01", 240), new_pipe("2027-01-01", 240))
  var place = spot_with([unmarked, marked, new_pipe("2027-01-01", 500)])
  place.void(marked, "that was the old pipe")
  expect find(place) == [Suspicion { reading: unmarked, doubt: :unmarked }]
  place.void(unmarked, "that was the next spot")
  expect find(place) == []
}
