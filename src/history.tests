import ./helpers { new_pipe, reading, roadside }

test "changing a spot's limits keeps its readings" {
  var pipeline = History.new()
  pipeline.set_limits("A", roadside)
  expect pipeline.add("A", [reading("2026-01-01", 375)]) == 1
  pipeline.set_limits("A", Limits { ..roadside, margin: 60 })
  expect pipeline.spots.get("A")?.limits.margin == 60
  expect pipeline.add("A", [reading("2026-01-01", 375)]) == 0
}

test "a reading needs a known spot" {
  var pipeline = History.new()
  expect pipeline.add("A", [reading("2026-01-01", 375)]) fails UnknownSpot { name: "A" }
}

test "a spot stays retired, for its first reason, until it's resumed" {
  var pipeline = History.new()
  pipeline.set_limits("A", roadside)
  expect pipeline.resume("A") fails spot.RetireError.not_retired
  pipeline.retire("A", "dropped")
  expect pipeline.retire("A", "again") fails spot.RetireError.already_retired

  late = reading("2026-01-01", 375)
  pipeline.set_limits("A", Limits { ..roadside, margin: 60 })
  expect pipeline.add("A", [late]) == 1
  pipeline.void("A", late, "ice")
  pipeline.restore("A", late)
  expect pipeline.spots["A"].retired == "dropped"

  pipeline.resume("A")
  expect not pipeline.spots["A"].is_retired()
  expect pipeline.spots["A"].readings == [late]
}

test "a history from before spots could be retired has none, and is saved as it was" {
  saved = `{"spots":{"A":{"limits":{"minimum":250,"margin":50,"longest_interval":60,`
    + `"season":{"opens":"01-01","closes":"12-31"}},"readings":[],"voids":[]}}}`
  pipeline = History.decode(saved)
  expect not pipeline.spots["A"].is_retired()
  expect json.encode(pipeline) == saved
}

test "readings are saved as whole thousandths" {
  var pipeline = History.new()
  pipeline.set_limits("A", roadside)
  expect pipeline.add("A", [new_pipe("2026-01-01", 375)]) == 1
  expect json.encode(pipeline).contains(`{"date":"2026-01-01","thousandths":375,"replaced":true}`)
}

test "a history reads back as it was saved" (pipeline: History) {
  expect History.decode(pipeline.encode()) == pipeline
}

test "a damaged history, or a newer version's, isn't read" {
  expect History.decode(
    each("", `{}`, `{"spots":{"A":`, `{"spots":{},"newer":1}`)
  ) fails json.Error { .. }
}
