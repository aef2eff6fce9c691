// Gathers a pipeline's spots by the trip that each one goes on.
import time { DayNumber }
import ./itinerary { Slot, Trip }
import ./survey { Entry }

pub data Stop { entry: read Entry, slot: Slot }

// Each spot is a stop on some trip, has no trip, or is counted among those that wait.
pub data Roster { stops: List<Stop>, without_trip: List<read Entry>, waiting: Int }

// Keeps the entries in their order.
pub fn Roster.of(entries: [Entry], trips: [Trip], today: DayNumber, until: DayNumber) -> Roster {
  proved require every entry in entries { entry.plan == entry.place.plan(today) }

  claim result.lacks_trip()
    == any entry in entries { itinerary.lacks_trip(entry.place, trips, today, until) }

  var stops = List<Stop>(), without_trip = List<read Entry>(), waiting = 0
  for entry in entries {
    match itinerary.assign(entry.place, entry.plan, trips, today, until) {
      :on_trip(slot) => stops.push(Stop { entry, slot })
      :no_trip => without_trip.push(entry)
      :waits => waiting += 1
    }
  }

  Roster { stops, without_trip, waiting }
}

// Says whether some spot needs a trip, and none fits.
pub fn Roster.lacks_trip(self) -> Bool { not @without_trip.is_empty() }

// Returns the spots that go on the trip at this position.
pub fn Roster.stops_on(self, trip: Int) -> List<Stop> {
  @stops.filter(stop => stop.slot.trip == trip)
}
