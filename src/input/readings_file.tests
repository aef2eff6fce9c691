import ../helpers { date }
import ./csv_file { Refused }
import ./samples { Few, readings_from, with_spots }

test "a repeated reading is counted, and not added" {
  var pipeline = with_spots("A,0.250,0.050,60,,\n")
  text = "spot,date,thickness\nA,2026-01-01,0.5\nA,2026-01-01,0.500\nA,2026-01-01,0.499\n"
  expect add_readings(edit pipeline, text, date("2027-01-07")) == Added { new: 2, repeated: 1 }
}

test "every mistake in the readings is reported" {
  text = """
    spot,date,thickness,replaced
    a,2026-01-01,0.375,
    A,2027-01-08,0.375,
    A,1/2/2026,0.375,
    A,2026-01-01,375,
    A,2026-01-01,0.375,maybe
    A,2026-01-01,0,375,
    """
  expect readings_from(text) fails Refused {
    problems: [
      `line 2: there's no spot named a in the history`,
      `line 3: date is "2027-01-08", but must be no later than today, 2027-01-07`,
      `line 4: date is "1/2/2026", but must be a date, such as 2027-01-31`,
      `line 5: thickness is "375", but must be inches, under 10 and in whole thousandths, such as 0.375`,
      `line 6: replaced is "maybe", but must be yes, no or blank`,
      `line 7: a row has a different number of cells than the header`,
    ],
  }
}

test "a reading is added just if it's dated from 1950 up to today" (drawn: Date, today: Date) {
  taken = each(drawn, today, date("1949-12-31"), date("1950-01-01"))
  var pipeline = with_spots("A,0.250,0.050,60,,\n")
  text = "spot,date,thickness,replaced\nA,{taken},0.375,{each("no", "yes")}\n"
  added = add_readings(edit pipeline, text, today) catch Refused(_) { Added {} }
  expect added.new == if taken.year >= 1950 and taken <= today { 1 } else { 0 }
}

test "a blank row needs a known spot, no mark, and both of its cells blank" {
  text = """
    spot,date,thickness,replaced
    A,,,
    A, ,\u{a0},No
    A,2026-01-01,,
    A,,0.375,
    A,,,Yes
    A,,,maybe
    B,,,
    ,,,no
    """
  expect readings_from(text) fails Refused {
    problems: [
      `line 4: thickness is "", but must be inches, under 10 and in whole thousandths, such as 0.375`,
      `line 5: date is "", but must be a date, such as 2027-01-31`,
      `line 6: replaced is "Yes", but must be no or blank in a row with no reading`,
      `line 7: replaced is "maybe", but must be yes, no or blank`,
      `line 8: there's no spot named B in the history`,
      `line 9: spot is "", but must be a name, on one line`,
    ],
  }
}

// Each row has a spot, and a reading or none. The first of the readings is already stored.
test "blank rows store nothing, and name the spots that have no other" (rows: List<(Few, Few?)>) {
  today = date("2027-01-07")
  header = "spot,date,thickness\n"
  var pipeline = with_spots("S0,0.250,0.050,60,,\nS1,0.250,0.050,60,,\nS2,0.250,0.050,60,,\n")
  _ = add_readings(edit pipeline, "{header}S0,2026-01-01,0.300\n", today)

  lines = rows.map(((at, found)) => match found {
    some(mils) => "S{at},2026-01-01,0.30{mils}\n"
    none => "S{at},,\n"
  })

  var without_blanks = copy pipeline
  filled = lines.filter(line => not line.contains(",,"))
  expected = add_readings(edit without_blanks, header + filled.join(""), today)
  missed = rows.filter(row => rows.all(other => other.0 != row.0 or other.1 is none))
  expect add_readings(edit pipeline, header + lines.join(""), today)
    == Added { ..expected, not_measured: Set.of(missed.map(row => "S{row.0}")) }
  expect pipeline == without_blanks
}
