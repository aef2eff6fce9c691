// What a command that has worked prints, and whether its exit code asks for attention.
import time { DayNumber }
import ./crew_sheet
import ./history { History }
import ./itinerary { Trip }
import ./report { Report }
import ./roster { Roster }
import ./survey { Survey }

pub type Printout = report(Report) | sheet(Text)

pub data Outcome { printout: Printout, needs_attention: Bool }

// Every command but `trips` prints a report, and needs attention if that flags a spot.
pub fn Outcome.of(take printed: Report) -> Outcome {
  needs_attention = not printed.flags.is_empty()
  Outcome { printout: :report(printed), needs_attention }
}

// Puts each spot that's due by `until` on one of the trips. `sheet_for` is the position of a trip
// whose crew's sheet is wanted in place of the report.
pub fn Outcome.of_trips(
  pipeline: History,
  trips: [Trip],
  today: DayNumber,
  until: DayNumber,
  sheet_for: Int?,
) -> Outcome {
  claim (result.printout is :sheet(_)) == (sheet_for is not none)
  claim result.is_exact_for_trips(pipeline, trips, today, until)

  surveyed = Survey.of(pipeline, today)
  placed = Roster.of(surveyed.active, trips, today, until)
  Outcome {
    printout: match sheet_for {
      some(trip) => :sheet(crew_sheet.write(placed.stops_on(trip)))
      none => :report(report.trip_plan(surveyed, placed, trips, today, until))
    },
    needs_attention: not surveyed.flags.is_empty() or placed.lacks_trip(),
  }
}

// Says that attention is needed just if a spot is flagged, or one that isn't retired has no trip,
// and that a report has just the flagged spots.
pub spec fn Outcome.is_exact_for_trips(
  self,
  pipeline: History,
  trips: [Trip],
  today: DayNumber,
  until: DayNumber,
) -> Bool {
  lacks_trip = any _, place in pipeline.spots {
    place.retired is none and itinerary.lacks_trip(place, trips, today, until)
  }

  @needs_attention == (survey.has_flagged_spot(pipeline, today) or lacks_trip)
    and if @printout is :report(printed) { printed.flags_exactly(pipeline, today) }
}

pub fn Outcome.text(self) -> Text {
  claim match @printout {
    :report(printed) => result == printed.text()
    :sheet(sheet) => result == sheet
  }

  match @printout {
    :report(printed) => printed.text()
    :sheet(sheet) => sheet
  }
}
