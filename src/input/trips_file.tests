import ../helpers { day }
import ./csv_file { Refused }

test "trips are read from any layout, and put in order of first day and then name" {
  text = """
    Last,crew, TRIP ,first
    2027-12-05,B,b,2027-12-03
    ,,,
    2027-12-09,B, a ,2027-12-03
    2027-12-05,A,contract,2026-12-05
    2027-12-03,A,B,2027-12-03
    """
  expect read_trips(text) == [
    Trip { name: "contract", first: day("2026-12-05"), last: day("2027-12-05") },
    Trip { name: "B", first: day("2027-12-03"), last: day("2027-12-03") },
    Trip { name: "a", first: day("2027-12-03"), last: day("2027-12-09") },
    Trip { name: "b", first: day("2027-12-03"), last: day("2027-12-05") },
  ]

  expect read_trips("trip,first,last\n") == []
}

test "every mistake in a list of trips is reported" {
  text = """
    trip,first,last
    feb,2027-02-01,2028-02-02
    feb,2027-02-01,2027-02-20
    ,2027-02-01,2027-02-20
    a\tb,2027-02-01,2027-02-20
    leap,2027-02-29,2027-03-20
    open,2027-02-01,
    back,2027-02-01,2027-01-31
    """
  expect read_trips(text) fails Refused {
    problems: [
      "line 2: feb lasts 367 days, but the most is 366",
      "line 3: feb is listed twice",
      `line 4: trip is "", but must be a name, on one line`,
      "line 5: trip is \"a\tb\", but must be a name, on one line",
      `line 6: first is "2027-02-29", but must be a date, such as 2027-01-31`,
      `line 7: last is "", but must be a date, such as 2027-01-31`,
      `line 8: last is "2027-01-31", but must be no earlier than the first day, 2027-02-01`,
    ],
  }

  expect read_trips("trip,start,last\n") fails Refused {
    problems: ["the header lacks these columns: first"],
  }
}
