import ../helpers { between, roadside }
import ./csv_file { Refused }
import ./samples { with_spots }

test "spots are read with their limits, and no season means all year" {
  pipeline = with_spots("A,0.250,0.050,60,,\nB,.25,.05,60,12-01,03-31\n")
  expect pipeline.spots.get("A")?.limits == roadside
  expect pipeline.spots.get("B")?.limits == Limits { ..roadside, season: between("12-01", "03-31") }
}

test "every mistake in a list of spots is reported" {
  rows = "A,0.25,0.05,0,,\nA,0.25,0.05,6,,\nB,0.25,0.05,6,12-01,\nC,0.25,,6,,\n,0.25,0.05,6,,\n"
  expect with_spots(rows) fails Refused {
    problems: [
      `line 2: interval_months is "0", but must be a whole number, 1 or more`,
      `line 3: A is listed twice`,
      `line 4: closes is "", but must be a month and day, such as 12-01`,
      `line 5: margin is "", but must be inches, under 10 and in whole thousandths, such as 0.375`,
      `line 6: spot is "", but must be a name, on one line`,
    ],
  }
}

test "a misspelled season column isn't taken to mean all year" {
  var pipeline = History.new()
  expect set_spots(
    edit pipeline,
    "spot,minimum,margin,interval_months,open,close\n",
  ) fails Refused { problems: ["the header lacks these columns: opens, closes"] }
}
