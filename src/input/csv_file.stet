// Goes through the rows of a CSV file that has a header, and gathers their mistakes.
import csv
import ./csv_row { BadRow, Row, heading }
import ./stray_quotes { Contents }

// Every mistake in a file, so that they can all be mended at once. The history may hold some of the
// file's other rows by then, and mustn't be saved.
pub data Refused { problems: List<Text> }

// Passes `handle` each row that isn't blank. `required` and `optional` name the columns that it
// reads.
pub fn each_row(
  text: Str,
  contents: Contents,
  required: [Str],
  optional: [Str],
  handle: fn(Row) fails BadRow,
) {
  var problems = List<Text>()
  {
    // `csv.named_reader` would refuse two columns of the same name, even if both are ignored.
    var reader = csv.reader(text, ',')
    header = if reader.next() { reader.row.map(heading) } else { [] }
    if stray_quotes.header_may_hide_a_row(reader.row, contents) {
      fail Refused { problems: ["line {reader.line}: {stray_quotes.problem}"] }
    }

    check_header(header, required, optional)

    while reader.next() {
      if stray_quotes.may_hide_a_row(reader.row, header.size) {
        problems.push("line {reader.line}: {stray_quotes.problem}")
        continue
      }

      if reader.row.size != header.size {
        fail csv.ParseError { line: reader.line, kind: :wrong_cell_count }
      }

      // Spreadsheets leave these.
      if reader.row.all(cell => cell.is_blank()) { continue }
      handle(Row { header, cells: reader.row }) catch e {
        problems.push("line {reader.line}: {e.why}")
      }
    }
  } catch csv.ParseError(e) {
    problems.push("line {e.line}: {e.kind.message()}")
  }

  if not problems.is_empty() { fail Refused { problems } }
}

fn check_header(header: [Text], required: [Str], optional: [Str]) {
  missing = required.filter(column => not header.any(name => name == column))
  if not missing.is_empty() {
    fail Refused { problems: ["the header lacks these columns: {missing.join(", ")}"] }
  }

  repeated = (required + optional).filter(column => header.count(name => name == column) > 1)
  if not repeated.is_empty() {
    fail Refused { problems: ["the header repeats these columns: {repeated.join(", ")}"] }
  }
}
