// Finds the readings that an engineer should look at again. This only reports: a reading counts for
// the schedule in the same way whether or not it's suspicious.
import time { Date }
import ./spot { Reading, Spot }
import ./thinning { gauge_noise, is_thickening }

// Pipe is seldom replaced twice in fewer days than this, so the second mark may be a slip.
pub const shortest_life_days = 180

// A case holds the reading that the suspicious one doesn't fit with. An unmarked one names none, so
// it isn't reported anew when the day's marked readings change.
pub type Doubt =
  | thickening(Reading)
  | same_day_mismatch(Reading)
  | sudden_loss(Reading)
  | second_replacement(Reading)
  | no_thicker_than_old_pipe(Reading)
  | unmarked

pub data Suspicion { reading: Reading, doubt: Doubt }

spec fn is_too_thick(reading: Reading, against: Reading) -> Bool {
  against.date <= reading.date and reading.thousandths > against.thousandths + 5
}

// Says that `mark` laid the pipe that the last replacement took out, 1 to 179 days later.
spec fn is_soon_replaced(place: Spot, mark: Reading) -> Bool {
  mark.replaced
    and not place.is_void(mark)
    and place.replaced_on() is some(laid)
    and 1 <= laid.day_number() - mark.date.day_number() < 180
    and every other in place.readings {
      if other.replaced and not place.is_void(other) {
        other.date <= mark.date or other.date == laid
      }
    }
}

// Says that a reading counted for the pipe that `mark` laid, and doesn't now.
spec fn is_dropped(place: Spot, mark: Reading, reading: Reading) -> Bool {
  not place.is_void(reading)
    and reading.is_of_pipe_laid(mark.date)
    and not place.is_current(reading)
}

// Returns the suspicious readings of the pipe that's there now, by date, after any unmarked ones
// that may be of it.
pub fn find(place: Spot) -> List<Suspicion> {
  // No apparent thickening goes unreported, and none is made up.
  spec pipe = place.current_pipe()
  claim every reading in pipe {
    every other in pipe {
      if is_too_thick(reading, other) {
        any one in result { one.reading == reading }
      }
    }
  }

  claim every one in result {
    if one.doubt is :thickening(other) | :same_day_mismatch(other) {
      pipe.has(one.reading) and pipe.has(other) and is_too_thick(one.reading, other)
    }
  }

  // From the day of a replacement on, no reading is passed over in silence, unless one from its day
  // counts that's about as thin.
  claim every reading in place.readings {
    if not place.is_void(reading) and place.replaced_on() is some(laid) and reading.date >= laid {
      any one in result { one.reading == reading } or any other in pipe {
        other.date == reading.date and other.thousandths <= reading.thousandths + 5
      }
    }
  }

  // A second mark in under 180 days drops no reading without naming one that's as thin.
  claim every mark in place.readings {
    every reading in place.readings {
      if is_soon_replaced(place, mark) and is_dropped(place, mark, reading) {
        any one in result {
          one.reading == pipe.first()
            and one.doubt is :second_replacement(named)
            and named.thousandths <= reading.thousandths
        }
      }
    }
  }

  var found = List<Suspicion>()
  readings = place.current_pipe()
  first = readings.first() else return found
  for reading in thinner_unmarked(place, first) {
    found.push(Suspicion { reading, doubt: :unmarked })
  }

  if doubtful_mark(place, first) is some(doubt) { found.push(Suspicion { reading: first, doubt }) }

  var thinnest = first, days_thinnest = first, measured_on = first.date
  prove every j in 0..readings.size {
    every i in 0..j {
      (readings[i].date, readings[i].thousandths) <= (readings[j].date, readings[j].thousandths)
    }
  }

  for at, reading in readings[1..] {
    invariant readings[..at + 1].has(thinnest) and readings[..at + 1].has(days_thinnest)
    invariant days_thinnest.date == readings[at].date
    invariant every i in 0..at + 1 { thinnest.thousandths <= readings[i].thousandths }
    invariant every j in 0..at + 1 {
      every i in 0..j {
        if is_too_thick(readings[j], readings[i]) {
          any one in found { one.reading == readings[j] }
        }
      }
    }

    is_days_first = reading.date != days_thinnest.date
    if is_days_first { days_thinnest = reading }

    if is_thickening(days_thinnest.thousandths, reading.thousandths) {
      found.push(Suspicion { reading, doubt: :same_day_mismatch(days_thinnest) })
    } else if is_thickening(thinnest.thousandths, reading.thousandths) {
      found.push(Suspicion { reading, doubt: :thickening(thinnest) })
    }

    if not is_days_first { continue }

    if is_sudden_loss(first, thinnest, measured_on, reading) {
      found.push(Suspicion { reading, doubt: :sudden_loss(thinnest) })
    }

    if reading.thousandths <= thinnest.thousandths { thinnest = reading }
    if not is_thickening(thinnest.thousandths, reading.thousandths) { measured_on = reading.date }
  }

  found
}

// Returns the suspicious readings from the day of the spot's last reading.
pub fn latest(place: Spot) -> List<Suspicion> {
  last_read = place.current_pipe().last()?.date
  find(place).filter(one => one.reading.date == last_read)
}

// `first` is the thinnest reading of the pipe's first day. So any from that day that's thinner, and
// isn't void, was left out for want of a mark.
fn thinner_unmarked(place: Spot, first: Reading) -> List<Reading> {
  place.readings
    .filter(
      reading => reading.date == first.date
        and is_thickening(reading.thousandths, first.thousandths)
        and not place.is_void(reading)
    )
    .sorted_by(reading => reading.thousandths)
}

// Sets `first`, the thinnest reading of the pipe's first day, beside the pipe that it replaced.
fn doubtful_mark(place: Spot, first: Reading) -> Doubt? {
  proved require if place.replaced_on() is some(laid) { first.date == laid }

  claim if result is some(doubt) {
    doubt is :second_replacement(_) | :no_thicker_than_old_pipe(_)
  }

  claim every mark in place.readings {
    every reading in place.readings {
      if is_soon_replaced(place, mark) and is_dropped(place, mark, reading) {
        result is some(:second_replacement(named)) and named.thousandths <= reading.thousandths
      }
    }
  }

  old_pipe = replaced_pipe(place)
  second_replacement(first, old_pipe) else no_thicker_than_old_pipe(first, old_pipe)
}

// Returns the readings that counted for the pipe which the last replacement took out, in any order.
fn replaced_pipe(place: Spot) -> List<Reading> {
  claim every mark in place.readings {
    if is_soon_replaced(place, mark) {
      spot.last_marked_on(result) == mark.date and every reading in place.readings {
        if is_dropped(place, mark, reading) { result.has(reading) }
      }
    }
  }

  replaced_on = place.replaced_on() else return []
  older = place.unvoided().filter(reading => not reading.is_of_pipe_laid(replaced_on))
  prove every reading in place.readings {
    if not place.is_void(reading) and not place.is_current(reading) { older.has(reading) }
  }

  laid = spot.last_marked_on(older)
  prove every mark in place.readings {
    if is_soon_replaced(place, mark) { mark.date == laid }
  }

  older.filter(reading => reading.is_of_pipe_laid(laid))
}

fn second_replacement(first: Reading, old_pipe: [Reading]) -> Doubt? {
  laid = try spot.last_marked_on(old_pipe)
  if first.date.day_number() - laid.day_number() >= shortest_life_days { return none }
  :second_replacement(last_thinnest(old_pipe))
}

// Judges the old pipe by the last day that it was measured.
fn no_thicker_than_old_pipe(first: Reading, old_pipe: [Reading]) -> Doubt? {
  last_read = try old_pipe.map(reading => reading.date).max()
  worn = last_thinnest(old_pipe.filter(reading => reading.date == last_read))
  if is_thickening(worn.thousandths, first.thousandths) { return none }
  :no_thicker_than_old_pipe(worn)
}

// Returns the thinnest reading, and the latest of any that tie.
fn last_thinnest(readings: [Reading]) -> Reading {
  require readings.size > 0

  claim every reading in readings { result.thousandths <= reading.thousandths }

  least = readings.map(reading => reading.thousandths).min()
  tied = readings.filter(reading => reading.thousandths == least)
  tied.max_by(reading => reading.date) else panic("one is the thinnest")
}

// A loss is sudden if, beyond the gauge's noise, it's over twice what the long-term rate foretold
// since the Measured date. With no rate, an established history shows that it's zero. In a short
// one, a loss is sudden if it takes over a tenth of the wall.
fn is_sudden_loss(first: Reading, thinnest: Reading, measured_on: Date, reading: Reading) -> Bool {
  loss = thinnest.thousandths - reading.thousandths
  rate = thinning.credible_rate(first.point(), thinnest.point()) else {
    is_established = thinning.is_established(first.date.day_number(), measured_on.day_number())
    return if is_established { loss > gauge_noise } else { loss * 10 > thinnest.thousandths }
  }

  days = reading.date.day_number() - measured_on.day_number()
  (loss - gauge_noise) * rate.days > 2 * rate.loss * days
}
