import sim
import tasks
import ./helpers { setting, timeline_of }

fn summer() -> Timeline { timeline_of([(10_000, 3600), (50_000, 0)]) }

test "a change holds from its own second" {
  expect [9999, 10_000, 49_999, 50_000].map(at => summer().setting_at(at).offset)
    == [0, 3600, 3600, 0]
}

test "a change that isn't later than the last is never added, since its caller has a bug" {
  sim.allow_panics(1)
  change = Change { at: each(50_000, 20_000), setting: setting(60) }
  expect tasks.isolated(() => {
    var timeline = summer()
    timeline.add(change)
  }) fails tasks.StopReport { reason: :panic, .. }
}

fn next_instants(instant: Instant, count: Size) -> (List<Int>, Bool) {
  upcoming = summer().upcoming(instant, count)
  (upcoming.changes.map(change => change.at), upcoming.has_more)
}

test "upcoming changes begin strictly after the instant" {
  expect next_instants(9999, 0) == ([], true)
  expect next_instants(9999, 1) == ([10_000], true)
  expect next_instants(9999, 2) == ([10_000, 50_000], false)
  expect next_instants(10_000, 2) == ([50_000], false)
  expect next_instants(50_000, 2) == ([], false)
}

fn resolved(timeline: Timeline, seconds: Instant) -> Resolution {
  timeline.to_universal(LocalTime.at(seconds, 0) else panic("the tests stay near 1970"))
}

test "a skipped hour runs from its first second to its last" {
  gap = Gap { change: summer().changes[0], seconds: 3600 }
  expect resolved(summer(), 9999) == :occurs([9999])
  expect resolved(summer(), each(10_000, 13_599)) == :skipped(gap)
  expect resolved(summer(), 13_600) == :occurs([10_000])
}

test "a repeated hour gives both instants" {
  expect resolved(summer(), 49_999) == :occurs([46_399])
  expect resolved(summer(), 50_000) == :occurs([46_400, 50_000])
  expect resolved(summer(), 53_599) == :occurs([49_999, 53_599])
  expect resolved(summer(), 53_600) == :occurs([53_600])
}

test "a time that the clocks go back over twice gives all three instants" {
  expect resolved(timeline_of([(100, -60), (160, -120)]), 50) == :occurs([50, 110, 170])
}

test "a time that the clocks jump over and then go back to isn't skipped" {
  expect resolved(timeline_of([(100, 3600), (200, 0)]), 300) == :occurs([300])
}
