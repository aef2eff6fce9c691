// Compares a history with what it was before a command changed it.
import time { DayNumber }
import ./history { History }
import ./schedule { Action, Limits }
import ./spot { Spot }
import ./survey { Entry }
import ./suspicion { Suspicion }

// `before` is the visit or flag that the entry's own has replaced.
pub data DateChange { entry: read Entry, before: Action, is_new_pipe: Bool }

pub data LimitChange { name: Str, was: Limits, now: Limits }

// A spot that the history didn't have is compared with one that has never been measured.
pub fn of_dates(was: History, entries: [Entry], today: DayNumber) -> List<DateChange> {
  proved require every entry in entries { entry.plan == entry.place.plan(today) }

  entries.filter_map(entry => match was.spots.get(entry.name) {
    some(known) => date_change(known, entry, today)
    none => date_change(Spot.new(entry.place.limits), entry, today)
  })
}

fn date_change(was: Spot, entry: Entry, today: DayNumber) -> DateChange? {
  from entry
  proved require entry.plan == entry.place.plan(today)

  claim if was.plan(today).action != entry.plan.action { result is not none }

  before = try replaced_action(was, entry.place, entry.plan.action, today)
  is_new_pipe = entry.place.replaced_on() is some(laid)
    and not (was.replaced_on() is some(known) and known >= laid)
  DateChange { entry, before, is_new_pipe }
}

// Returns what was set for the spot when it was last measured, even if that date has gone by.
fn first_planned(place: Spot) -> Action { place.plan(schedule.first_day).action }

// Returns the visit or flag that a change has replaced, or none if the spot's is as it was.
// `action` is today's, for `now`.
fn replaced_action(was: Spot, now: Spot, action: Action, today: DayNumber) -> Action? {
  proved require action == now.plan(today).action

  // No change to what `status` shows goes unreported, and time alone changes nothing.
  claim if was.plan(today).action != action { result is not none }
  claim if was == now { result is none }
  claim result != action

  before = first_planned(was)
  if before != first_planned(now) {
    if before != action { return before }
  } else if action is :visit(_) {
    return none
  }

  // Once a visit has been missed, the deadline alone says which flag the spot has.
  flag = was.plan(today).action
  if flag == action { none } else { flag }
}

// Leaves out the spots that are new.
pub fn of_limits(was: History, now: History) -> List<LimitChange> {
  claim every name, place in now.spots {
    if was.spots.get(name) is some(known) and known.limits != place.limits {
      any change in result {
        change.name == name and change.was == known.limits and change.now == place.limits
      }
    }
  }

  var changed = List<LimitChange>()
  for name, place in now.spots {
    if was.spots.get(name) is some(known) and known.limits != place.limits {
      changed.push(LimitChange { name, was: known.limits, now: place.limits })
    }
  }

  changed
}

// Returns the spot's readings that have just become suspicious, or are now so for another reason.
pub fn new_suspicions(was: History, entry: Entry) -> List<Suspicion> {
  known = Set.of(was.spots.get(entry.name).map(place => suspicion.find(place)) else [])
  suspicion.find(entry.place).filter(one => not known.has(one))
}
