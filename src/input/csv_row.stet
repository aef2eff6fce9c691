// Reads the cells of one row of a CSV file, by the names of their columns.
import time { Date }
import unicode
import ../thickness { Mils }

pub data Row { header: [Text], cells: [Text] } where cells.size == header.size

pub data BadRow { why: Text }

// Returns the name of the column that has this text in the header.
pub fn heading(text: Str) -> Text { unicode.trim(text).lower_ascii() }

// A column that may be left out reads as blank.
pub fn Row.cell(self, column: Str) -> Str {
  at = @header.find_where(name => name == column) else return ""
  unicode.trim(@cells[at])
}

pub fn Row.is_blank(self, column: Str) -> Bool { @cell(column).is_empty() }

pub fn Row.bad_cell(self, column: Str, expected: Str) -> BadRow {
  BadRow { why: "{column} is \"{@cell(column)}\", but must be {expected}" }
}

pub fn Row.name(self, column: Str) -> Text {
  name = @cell(column)
  if name.is_empty() or name.chars.any(char => char.is_unsafe_to_print() or char is '\n' | '\t') {
    fail @bad_cell(column, "a name, on one line")
  }

  name
}

pub fn Row.mils(self, column: Str) -> Mils {
  thickness.parse_inches(@cell(column)) else fail @bad_cell(column, thickness.expected)
}

pub fn Row.date(self, column: Str) -> Date {
  Date.parse(@cell(column)) else fail @bad_cell(column, "a date, such as 2027-01-31")
}
