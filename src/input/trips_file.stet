// Reads the list of the crews' trips.
import time
import ../itinerary { Trip }
import ./csv_file
import ./csv_row { BadRow, Row }

const max_trip_days = 366

// Returns the trips by their first days, and then by name.
pub fn read_trips(text: Str) -> List<Trip> {
  claim if succeeds {
    every at in 1..result.size {
      (result[at - 1].first, result[at - 1].name) <= (result[at].first, result[at].name)
    }
  }

  var listed = Set<Text>(), trips = List<Trip>()
  csv_file.each_row(text, :trips, ["trip", "first", "last"], [], row => {
    name = row.name("trip")
    if not listed.add(name) { fail BadRow { why: "{name} is listed twice" } }
    trips.push(trip_in(row, name))
  })

  trips.sorted_by(trip => (trip.first, trip.name))
}

fn trip_in(row: Row, name: Str) -> Trip {
  (first, last) = (row.date("first"), row.date("last"))
  if last < first {
    fail row.bad_cell("last", "no earlier than the first day, {first}")
  }

  days = time.days_between(first, last) + 1
  if days > max_trip_days {
    fail BadRow { why: "{name} lasts {days.with_commas()} days, but the most is {max_trip_days}" }
  }

  Trip { name, first: first.day_number(), last: last.day_number() }
}
