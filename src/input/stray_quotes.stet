// Finds where a CSV file may have lost a row. Two stray quotes, such as ditto marks, make one cell
// of all that's between them, and the file still reads as CSV.
import time { Date }
import ../history { History }
import ../thickness
import ./csv_row { Row, heading }

pub const problem = "a row spans lines and may have swallowed another, so look for a stray quote"

const line_breaks = ascii_set("\r\n")

// What a file lists. Readings come with the history that has their spots.
pub type Contents = spots | readings(read History) | trips

// A row may hide another if it spans lines, and its cells hold a whole row's commas.
pub fn may_hide_a_row(cells: [Text], columns: Int) -> Bool {
  cells.any(text => text.find_in(line_breaks) is not none)
    and cells.sum(text => text.count(",")) >= columns - 1
}

// A header that swallows a row can also take its cells as more columns, and then the commas aren't
// in any cell. So this reads its lines without quotes, and looks for a row under the first of them.
pub fn header_may_hide_a_row(header: [Text], contents: Contents) -> Bool {
  if may_hide_a_row(header, header.size) { return true }

  unquoted = header.join(",").replace("\"", "")
  lines = unquoted.split_in(line_breaks).map(line => line.split(',').map(text => "{text}"))
  first = lines[0].map(heading)
  lines[1..].any(
    cells => cells.size == first.size and reads_as_row(Row { header: first, cells }, contents)
  )
}

// A heading may span lines too, so this looks for something that a row has and a heading wouldn't.
fn reads_as_row(line: Row, contents: Contents) -> Bool {
  // A spot's row has inches under `minimum`, and a reading's under `thickness`. Either file may
  // have the other's column as an extra, and inches there aren't the rest of a heading either.
  has_inches =
    ["minimum", "thickness"].any(column => thickness.parse_inches(line.cell(column)) is not none)

  match contents {
    :spots => has_inches
    :readings(pipeline) => {
      // The blank row of a spot that wasn't measured can only be told by its name.
      is_blank = line.is_blank("date") and line.is_blank("thickness")
      has_inches or (is_blank and pipeline.spots.has(line.cell("spot")))
    }
    :trips => Date.parse(line.cell("first")) is not none
  }
}
