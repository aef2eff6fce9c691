import ../helpers { reading, spots_header }
import ./csv_file { Refused }
import ./samples { Few, readings_from }
import ./spots_file { set_spots }
import ./trips_file { read_trips }

test "a note may span lines, or have a row's worth of commas, but not both" (columns_more: Few) {
  header = "spot,date,thickness,notes{",more".repeat(columns_more)}\n"
  (commas, line_break) = (each(0..8), each("", "\n", "\r\n", "\r"))
  note = "{"wind,".repeat(commas)}{line_break}dark"
  text = "{header}\nA,2026-01-01,0.375,\"{note}\"{",".repeat(columns_more)}\n"
  if line_break == "" or commas < 3 + columns_more {
    expect readings_from(text) == [reading("2026-01-01", 375)]
  } else {
    expect readings_from(text) fails Refused { problems: ["line 3: {problem}"] }
  }
}

test "a row's commas are counted over all its cells, and other mistakes are still reported" {
  text = """
    spot,date,thickness,notes,crew
    A,2026-01-01,0.375,"wind,
    dark, cold","Lee, Kim, Ash"
    A,2026-01-02,0.375,"
    A,2026-01-03,0.375,,"
    B,2026-01-04,0.375,,
    """
  expect readings_from(text) fails Refused {
    problems: [
      "line 2: {problem}",
      "line 4: {problem}",
      "line 6: there's no spot named B in the history",
    ],
  }
}

test "a header that swallows a row is refused, even if it takes the row's cells as columns" {
  text = each(
    "spot,date,thickness,\"notes\nA,2026-01-01,0.240,\"\nA,2026-01-02,0.375,\n",
    "spot,date,thickness,\"notes\nA,2026-01-01,0.240\",dry\n",
    "crew,spot,date,thickness,\"notes\n\",A,2026-01-01,0.240,dry\n",
  )

  expect readings_from(text) fails Refused { problems: ["line 1: {problem}"] }
}

test "a header that swallows a blank row is refused, since a later row could then hide a reading" {
  text = """
    spot,date,thickness,"notes
    A",,,
    A,2026-01-01,0.375,"
    A",2026-01-02,0.240,
    """
  expect readings_from(text) fails Refused { problems: ["line 1: {problem}"] }
}

test "inches under the other file's column show that a header has swallowed a row" {
  expect readings_from("spot,date,thickness,minimum,\"notes\nB\",,,0.250,\n") fails Refused {
    problems: ["line 1: {problem}"],
  }

  var pipeline = History.new()
  text = "{spots_header.trim()},thickness,\"notes\nB\",,,,,,0.375,\n"
  expect set_spots(edit pipeline, text) fails Refused { problems: ["line 1: {problem}"] }
}

test "a heading may span lines" {
  others = each(
    "\"notes,\nif any\",a,b,c",
    "\"notes\n(free text)\",a,b,c",
    "\"probe\n2\",a,b,c",
    "\"notes\n(free text)\",,,",
  )
  expect readings_from("spot,date,thickness,{others}\nA,2026-01-01,0.375,,,,\n")
    == [reading("2026-01-01", 375)]
}

// A file with one row to a line, and commas only between columns. Notes may go on either side.
data PlainFile { more_rows: Few, notes_before: Few, notes_after: Few, ending: Ending }

table Ending | text: Str {
  lf         | "\n"
  crlf       | "\r\n"
  cr         | "\r"
}

fn PlainFile.text(self, header: Str, row: fn(Int) -> Text) -> Text {
  var text = "{"crew,".repeat(@notes_before)}{header}{",notes".repeat(@notes_after)}{@ending.text}"
  for at in 0..=@more_rows {
    text.add("{",".repeat(@notes_before)}{row(at)}{",".repeat(@notes_after)}{@ending.text}")
  }

  text
}

// Tries the text with a quote at every two edges of its cells, and perhaps two more anywhere.
fn with_stray_quotes(text: Str, more: (u8, u8)?, try_file: fn(Str)) {
  breaks = ascii_set(",\r\n")
  var edges: List<Int> = [0]
  for at in 1..text.size {
    if breaks.has(text[at - 1]) or breaks.has(text[at]) { edges.push(at) }
  }

  for at, first in edges {
    for second in edges[at..] {
      var typed: Text = text, places: List<Int> = [first, second]
      if more is some((third, fourth)) {
        places += [Int(third) % text.size, Int(fourth) % text.size]
      }

      for place in places.sorted().reversed() { typed.insert(place, "\"") }
      try_file(typed)
    }
  }
}

test "no stray quote loses a reading" (file: PlainFile, more: (u8, u8)?) {
  text = file.text("spot,date,thickness", at => "A,2026-01-01,0.{300 + at}")
  written = List.filled_by(file.more_rows + 1, at => reading("2026-01-01", 300 + at))
  if file.ending != :cr { expect readings_from(text) == written }
  with_stray_quotes(text, more, typed => {
    read = readings_from(typed) catch Refused(_) { return }
    expect (typed, read) == (typed, written)
  })
}

test "no stray quote loses a reading among blank rows" (
  file: PlainFile,
  blank: Few,
  more: (u8, u8)?,
) {
  text = file.text("spot,date,thickness", at => if at == blank {
    "A,,"
  } else {
    "A,2026-01-01,0.{300 + at}"
  })

  written = List
    .filled_by(file.more_rows + 1, at => reading("2026-01-01", 300 + at))
    .filter(one => one.thousandths != 300 + blank)
  with_stray_quotes(text, more, typed => {
    read = readings_from(typed) catch Refused(_) { return }
    expect (typed, read) == (typed, written)
  })
}

test "no stray quote loses a spot's limits" (file: PlainFile, more: (u8, u8)?) {
  text = file.text(spots_header.trim(), at => "S{at},0.250,0.050,60,,")
  with_stray_quotes(text, more, typed => {
    var pipeline = History.new()
    listed = set_spots(edit pipeline, typed) catch Refused(_) { return }
    expect (typed, listed) == (typed, file.more_rows + 1)
  })
}

test "no stray quote loses a trip" (file: PlainFile, more: (u8, u8)?) {
  text = file.text("trip,first,last", at => "T{at},2027-02-01,2027-02-20")
  with_stray_quotes(text, more, typed => {
    listed = read_trips(typed) catch Refused(_) { return }
    expect (typed, listed.size) == (typed, file.more_rows + 1)
  })
}
