import ./helpers { new_pipe, reading, roadside }

test "changing a spot's limits keeps its readings" {
  var pipeline = History.new()
  pipeline.set_limits("A", roadside)
  expect pipeline.add("A", [reading("2026-01-01", 375)]) == 1
  pipeline.set_limits("A", Limits { ..roadside, margin: 60 })
  expect pipeline.spots.get("A")?.limits.margin == 60
  expect pipeline.add("A", [reading("2026-01-01", 375)]) == 0
}

test "a reading needs a known spot" {
  var pipeline = History.new()
  expect pipeline.add("A", [reading("2026-01-01", 375)]) fails UnknownSpot { name: "A" }
}

test "readings are saved as whole thousandths" {
  var pipeline = History.new()
  pipeline.set_limits("A", roadside)
  expect pipeline.add("A", [new_pipe("2026-01-01", 375)]) == 1
  expect json.encode(pipeline).contains(`{"date":"2026-01-01","thousandths":375,"replaced":true}`)
}

test "a history reads back as it was saved" (pipeline: History) {
  expect History.decode(pipeline.encode()) == pipeline
}

test "a damaged history, or a newer version's, isn't read" {
  expect History.decode(
    each("", `{}`, `{"spots":{"A":`, `{"spots":{},"newer":1}`)
  ) fails json.Error { .. }
}
