import ./state { Run }

// No route can give a log this many runs any more, so a scene can't try it.
test "a log from before the limit loses its oldest runs, up to 100 at a time, until it has 100" {
  (count, left) = each((99, 99), (100, 100), (101, 100), (200, 100), (201, 101), (10_000, 9900))
  run = Private("red", Run { schema_version: 1, engineer: "ann", requested_at: Moment.epoch() })
  var state = State {}
  for log in ["a", "b", "c"] {
    for i in 0..count { state.runs.put(("red", log, i.zero_pad(5)), run) }
  }

  remove_extra_runs(edit state, "red", "b")
  expect ["a", "b", "c"].map(log => state.runs.count_under(("red", log))) == [count, left, count]
  expect state.runs.has(("red", "b", (count - left).zero_pad(5)))
    and state.runs.has(("red", "b", (count - 1).zero_pad(5)))
}
