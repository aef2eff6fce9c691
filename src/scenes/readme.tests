// Checks that the examples in README.md do what it says.
import server/scenarios { run_command, write_file }
import ../helpers { day, new_pipe, reading, spot_with }
import ../main { with_machine }
import ../schedule { Action }
import ../spot { Reading }
import ../suspicion

const readme: [u8] = embed "../../README.md"
const example = embed "../../example/"

const prompt = "    tmp/pipewall "

// Returns the output that's shown in the indented paragraphs straight after this line, if any are.
fn shown_after(command_line: Str) -> Text? {
  page = readme.utf8_lossy()
  rest = try page.cut_text("{command_line}\n\n").1
  paragraphs = rest.split_text("\n\n").list()
  end = try paragraphs.find_where(paragraph => not paragraph.starts_with("    "))
  if end == 0 { return none }
  paragraphs[..end].join("\n\n").lines().map(line => "{line.trim_prefix("    ")}\n").join("")
}

test "README.md's example runs as shown" with scenarios {
  with_machine(() => {
    for (name, contents) in example { write_file(name, contents) }
    page = readme.utf8_lossy()
    lines = page.lines().filter(line => line.starts_with(prompt))
    expect lines.size == 12 and lines.count(line => shown_after(line) is not none) == 6
    for line in lines {
      outcome = run_command(line.trim_prefix(prompt).replace("tmp/", "").replace("example/", ""))
      expect outcome.stderr == ""
      if shown_after(line) is some(shown) { expect outcome.stdout == shown }
    }
  })
}

// The rest are examples from "Limits".
fn action_after(readings: [Reading]) -> Action {
  spot_with(readings).plan(day("2027-01-01")).action
}

fn doubted(readings: [Reading]) -> List<Reading> {
  suspicion.find(spot_with(readings)).map(found => found.reading)
}

test "a level reading restarts the whole interval, even near the margin" {
  (thin, level) = (reading("2026-01-05", 305), reading("2026-12-20", 310))
  expect action_after([thin]) == :visit(day("2027-01-05"))
  expect action_after([thin, level]) == :visit(day("2031-12-20"))
  expect doubted([thin, level]) == []
}

test "an old low reading slows the long-term rate" {
  worn: List<Reading> = [
    reading("2020-01-05", 450),
    reading("2026-01-05", 330),
    reading("2027-01-05", 329),
  ]
  low = reading("2000-01-05", 335)
  expect action_after(worn) == :visit(day("2028-09-08"))
  expect action_after(worn + [low]) == :visit(day("2032-01-05"))
  expect doubted(worn + [low]) == [reading("2020-01-05", 450)]
}

test "a reading that's too thick can put off a visit, by displacing a thicker one" {
  iced: List<Reading> = [
    reading("2025-01-05", 345),
    reading("2026-01-05", 400),
    reading("2027-01-05", 348),
  ]
  thick = reading("2026-01-05", 360)
  expect action_after(iced) == :visit(day("2027-11-16"))
  expect action_after(iced + [thick]) == :visit(day("2030-10-04"))
  expect doubted(iced + [thick]).has(thick)
}

test "a mistaken mark can clear a flag with no warning" {
  (thin, marked) = (reading("2026-01-05", 298), new_pipe("2027-01-05", 304))
  expect action_after([thin]) == :attend(:inside_margin)
  expect action_after([thin, marked]) == :visit(day("2028-01-05"))
  expect doubted([thin, marked]) == []
}
