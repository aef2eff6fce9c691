// Wall thicknesses. People write them in inches, and the program keeps whole thousandths of an
// inch.

// No pipe wall is 10 inches thick, so a larger number was written in the wrong unit.
pub type Mils = Int where 0 <= it <= 9_999

type Inches = Decimal(3)

// What a message says that a thickness must be.
pub const expected = "inches, under 10 and in whole thousandths, such as 0.375"

// Reads a number of inches, such as 0.375. Returns none if it would have to be rounded.
pub fn parse_inches(text: Str) -> Mils? {
  number = try Inches.read(text)
  Mils.of(number.units)
}

pub fn inches(mils: Int) -> Text { Inches.units(mils).text() }

expect parse_inches("0.375") == 375
expect parse_inches(".5") == 500
expect parse_inches("1") == 1000
expect parse_inches("0.3750") == 375
expect inches(7) == "0.007"

test "a thickness that's inexact, negative or in the wrong unit is refused" {
  expect parse_inches(each("0.3755", "-0.001", "10", "375", "0,375", "", "thin")) is none
}

test "every thickness reads back exactly" {
  for mils in 0..=9_999 { expect parse_inches(inches(mils)) == mils }
}
