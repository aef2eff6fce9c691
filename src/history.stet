// A pipeline's spots and their readings, as they're saved in a history file.
import json { Json }
import ./schedule { Limits }
import ./spot { Reading, Spot }

pub type History { pub readonly spots: Map<Text, Spot> }
  claim every method { @keeps_readings_of(old self) }

// Says that no spot has been removed, and no reading removed or altered.
pub spec fn History.keeps_readings_of(self, earlier: History) -> Bool {
  every name, was in earlier.spots {
    @spots.get(name) is some(now)
      and now.readings.size >= was.readings.size
      and now.readings[..was.readings.size] == was.readings
  }
}

// Says that each spot has just the voids that it had.
pub spec fn History.keeps_voids_of(self, earlier: History) -> Bool {
  every name, was in earlier.spots { @spots.get(name) is some(now) and now.voids == was.voids }
}

// Says that no spot has been retired or resumed, or given another reason.
pub spec fn History.keeps_retirements_of(self, earlier: History) -> Bool {
  every name, was in earlier.spots { @spots.get(name) is some(now) and now.retired == was.retired }
}

// Says that nothing has changed, except whether this spot is retired.
pub spec fn History.keeps_all_but_retirement(self, earlier: History, name: Str) -> Bool {
  earlier.spots.get(name) is some(was)
    and @spots.get(name) is some(now)
    and now.is_like(was)
    and every other: Text {
      other == name or @spots.get(other) == earlier.spots.get(other)
    }
}

History is Json { is_saved = true }

pub data UnknownSpot { name: Text }

pub UnknownSpot is Shown {
  fn text(self) -> Text { "there's no spot named {@name} in the history" }
}

pub fn History.new() -> History { History { spots: Map() } }

pub fn History.decode(saved: [u8]) -> History { json.decode_saved<History>(saved) }

pub fn History.encode(self) -> Text { json.pretty(json.encode(self)) + "\n" }

// Adds a spot, or changes its limits and keeps its readings.
pub fn History.set_limits(edit self, name: Str, limits: Limits) {
  claim @keeps_voids_of(old self) and @keeps_retirements_of(old self)

  @spots.get_or_insert(name, Spot.new(limits)).limits = limits
}

// Returns how many of the readings weren't already there.
pub fn History.add(edit self, name: Str, batch: [Reading]) -> Int {
  claim @keeps_voids_of(old self) and @keeps_retirements_of(old self)
  claim succeeds == (old @spots).has(name)
  claim if succeeds {
    @spots.get(name) is some(now) and every reading in batch { now.readings.has(reading) }
  }

  edit found = @spots.get(name) else fail UnknownSpot { name }
  found.add(batch)
}

pub fn History.void(edit self, name: Str, reading: Reading, reason: Str) {
  claim @keeps_retirements_of(old self)

  edit found = @spots.get(name) else fail UnknownSpot { name }
  found.void(reading, reason)
}

pub fn History.restore(edit self, name: Str, reading: Reading) {
  claim @keeps_retirements_of(old self)

  edit found = @spots.get(name) else fail UnknownSpot { name }
  found.restore(reading)
}

pub fn History.retire(edit self, name: Str, reason: Str) {
  claim succeeds == ((old @spots).get(name) is some(was) and was.retired is none)
  claim if succeeds {
    @keeps_all_but_retirement(old self, name) and @spots[name].retired == reason
  }

  edit found = @spots.get(name) else fail UnknownSpot { name }
  found.retire(reason)
}

pub fn History.resume(edit self, name: Str) {
  claim succeeds == ((old @spots).get(name) is some(was) and was.retired is not none)
  claim if succeeds {
    @keeps_all_but_retirement(old self, name) and @spots[name].retired is none
  }

  edit found = @spots.get(name) else fail UnknownSpot { name }
  found.resume()
}
