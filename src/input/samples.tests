// Shorthand that the tests of the input files share.
import ../helpers { date, spots_header }
import ../history { History }
import ../spot { Reading }
import ./readings_file { add_readings }
import ./spots_file { set_spots }

pub type Few = Int where 0 <= it <= 2

pub fn with_spots(rows: Str) -> History {
  var pipeline = History.new()
  _ = set_spots(edit pipeline, spots_header + rows)
  pipeline
}

pub fn readings_from(text: Str) -> List<Reading> {
  var pipeline = with_spots("A,0.250,0.050,60,,\n")
  _ = add_readings(edit pipeline, text, date("2027-01-07"))
  pipeline.spots.get("A")?.readings else []
}
