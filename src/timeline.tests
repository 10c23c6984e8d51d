fn setting(offset: Offset) -> Frozen<Setting> {
  Frozen.of(Setting { offset, abbreviation: "X", is_daylight: false })
}

// Starts at offset 0. Each pair is a change's instant and its new offset.
fn timeline_of(changes: [(Int, Offset)]) -> Timeline {
  var timeline = Timeline(setting(0))
  for (at, offset) in changes { expect timeline.add(Change { at, setting: setting(offset) }) }
  timeline
}

fn summer() -> Timeline { timeline_of([(10_000, 3600), (50_000, 0)]) }

test "a change holds from its own second" {
  expect [9999, 10_000, 49_999, 50_000].map(at => summer().setting_at(at).offset)
    == [0, 3600, 3600, 0]
}

test "a change that isn't later than the last is refused" {
  var timeline = summer()
  expect not timeline.add(Change { at: each(50_000, 20_000), setting: setting(60) })
  expect timeline.changes.size == 2
}

fn next_instants(instant: Instant, count: Size) -> (List<Int>, Bool) {
  upcoming = summer().upcoming(instant, count)
  (upcoming.changes.map(change => change.at), upcoming.has_more)
}

test "upcoming changes begin strictly after the instant" {
  expect next_instants(9999, 0) == ([], true)
  expect next_instants(9999, 1) == ([10_000], true)
  expect next_instants(9999, 2) == ([10_000, 50_000], false)
  expect next_instants(10_000, 2) == ([50_000], false)
  expect next_instants(50_000, 2) == ([], false)
}
