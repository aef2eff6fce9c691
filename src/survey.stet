// Plans every spot of a pipeline, and decides which of them need attention.
import time { DayNumber }
import ./history { History }
import ./schedule { Alert }
import ./spot { Plan, Spot }
import ./wording

// A spot, with its plan for today.
pub data Entry { name: Str, place: read Spot, plan: Plan }

// A spot that needs attention.
pub data Flag { name: Text, alert: Alert, why: Text }

// What a report on the whole pipeline starts from. A spot is active unless it's retired.
pub data Survey { all: List<Entry>, active: List<Entry>, flags: List<Flag> }

// Says that a spot needs attention for this reason. A retired one only does for a thin wall.
spec fn is_flagged(place: Spot, alert: Alert, today: DayNumber) -> Bool {
  place.plan(today).action == :attend(alert)
    and (place.retired is none or alert is :at_minimum | :inside_margin)
}

pub spec fn has_flagged_spot(pipeline: History, today: DayNumber) -> Bool {
  any _, place in pipeline.spots {
    place.plan(today).action is :attend(alert) and is_flagged(place, alert, today)
  }
}

// Says that the flags have each spot that's flagged today, with its alert, and no others.
pub spec fn are_exact(flags: [Flag], pipeline: History, today: DayNumber) -> Bool {
  every name, place in pipeline.spots {
    if place.plan(today).action is :attend(alert) and is_flagged(place, alert, today) {
      any flag in flags { flag.name == name and flag.alert == alert }
    }
  }
    and every flag in flags {
      pipeline.spots.get(flag.name) is some(place) and is_flagged(place, flag.alert, today)
    }
}

pub fn Survey.of(pipeline: History, today: DayNumber) -> Survey {
  claim are_exact(result.flags, pipeline, today)

  // Retiring a spot can't hide a reading that was too thin.
  claim every name, place in pipeline.spots {
    every reading in place.readings {
      if place.is_current(reading)
          and reading.thousandths <= place.limits.minimum + place.limits.margin {
        any flag in result.flags { flag.name == name }
      }
    }
  }

  // Each spot that isn't retired is there, with its own plan, and no others are.
  claim every name, place in pipeline.spots {
    if place.retired is none {
      any entry in result.active { entry.name == name and entry.place == place }
    }
  }

  claim every entry in result.active {
    pipeline.spots.get(entry.name) is some(place) and entry.place == place and place.retired is none
  }

  claim every entry in result.active { entry.plan == entry.place.plan(today) }

  all = entries_of(pipeline, today)
  active = all.filter(entry => not entry.place.is_retired())
  flags = all.filter_map(entry => entry.pipeline_flag())
  Survey { all, active, flags }
}

// Flagged spots come first, with the most urgent at the top, and then the rest by date.
fn entries_of(pipeline: History, today: DayNumber) -> List<Entry> {
  claim every name, place in pipeline.spots {
    any entry in result {
      entry.name == name and entry.place == place and entry.plan == place.plan(today)
    }
  }

  claim every entry in result {
    pipeline.spots.get(entry.name) is some(place)
      and entry.place == place
      and entry.plan == place.plan(today)
  }

  var entries = List<Entry>()
  for name, place in pipeline.spots { entries.push(Entry { name, place, plan: place.plan(today) }) }
  entries.sort_by(entry => match entry.plan.action {
    :attend(alert) => (0, Int(alert), entry.name)
    :visit(day) => (1, day, entry.name)
  })

  entries
}

// Returns the flag that the spot's plan gives it, whether or not it's retired.
pub fn Entry.own_flag(self) -> Flag? {
  claim match @plan.action {
    :attend(alert) => result is some(flag) and flag.name == @name and flag.alert == alert
    :visit(_) => result is none
  }

  :attend(alert) = @plan.action else return none
  Flag { name: @name, alert, why: wording.reason(@place, @plan) }
}

// Returns the spot's flag in a report on the whole pipeline. A retired spot can't miss a visit, but
// a wall that's too thin is always flagged.
fn Entry.pipeline_flag(self) -> Flag? {
  is_too_thin = @plan.action is :attend(:at_minimum | :inside_margin)
  if @place.is_retired() and not is_too_thin { return none }

  var flag = try @own_flag()
  flag.why.add(wording.crew_note(@place))
  flag
}
