import ./days { Days }
import ./helpers { timeline_of }

const hour = 3600
const day = 86_400

fn schedule_of(
  days: Str,
  times: Str,
  if_skipped: IfSkipped = :jump,
  if_repeated: IfRepeated = :first,
) -> Schedule {
  timetable = Timetable {
    days: Days.parse(days) else panic("these days are well written"),
    times: timetable.parse_times(times) else panic("these times are well written"),
  }

  Schedule { timetable, if_skipped, if_repeated }
}

test "firings begin strictly after the instant, and a time that's given twice fires once" {
  schedule = schedule_of("daily", "02:00,01:00,02:00:00")
  expect schedule.due(timeline_of([]), hour - 1, 3).firings == [hour, 2 * hour, day + hour]
  expect schedule.due(timeline_of([]), hour, 1).firings == [2 * hour]
  expect schedule.due(timeline_of([]), hour, 0) == Due { firings: [], has_more: true }
}

test "a skipped hour fires from its first second to its last" {
  zone = timeline_of([(2 * hour, hour)])
  time = each("02:00", "02:59:59")
  expect schedule_of("1", time).due(zone, 0, 1).firings == [2 * hour]
  expect schedule_of("1", time).due(zone, 2 * hour, 1).firings[0] > 30 * day
  expect schedule_of("1", time, :drop).due(zone, 0, 1).firings[0] > 30 * day
  expect schedule_of("1", "01:59:59,03:00:01").due(zone, 0, 2).firings
    == [2 * hour - 1, 2 * hour + 1]
}

test "a time that occurs three times fires at its first instant, its last or all of them" {
  zone = timeline_of([(100, -60), (160, -120)])
  expect schedule_of("daily", "00:00:50", :jump, :first).due(zone, 0, 2).firings == [50, day + 170]
  expect schedule_of("daily", "00:00:50", :jump, :first).due(zone, 50, 1).firings == [day + 170]
  expect schedule_of("daily", "00:00:50", :jump, :last).due(zone, 0, 1).firings == [170]
  expect schedule_of("daily", "00:00:50", :jump, :both).due(zone, 0, 3).firings == [50, 110, 170]
}

// Newfoundland used to go back from 00:01 to 23:01.
test "clocks that go back over midnight fire for the earlier date after the later one" {
  zone = timeline_of([(day + 60, -hour)])
  expect schedule_of("daily", "00:00,23:30", :jump, :both).due(zone, 0, 4).firings
    == [day - 1800, day, day + 1800, day + hour]
  expect schedule_of("1", "23:30", :jump, :last).due(zone, day + 30, 1).firings == [day + 1800]
}

test "a time that the clocks jump over and then go back to fires only when it's shown" {
  expect schedule_of("daily", "00:05").due(timeline_of([(100, hour), (200, 0)]), 0, 1).firings
    == [300]
}

test "a time that the clocks jump over twice fires at the first jump" {
  zone = timeline_of([(100, hour), (200, 0), (250, hour)])
  expect schedule_of("daily", "00:05").due(zone, 0, 2).firings == [100, day + 300 - hour]
}

test "a jump out of 9999 doesn't fire, and nor does one over a time before 0000" {
  end = calendar.last_second + 1
  expect schedule_of("daily", "23:30").due(timeline_of([(end - hour, hour)]), end - 2 * day, 5)
    == Due { firings: [end - day - 1800], has_more: false }

  start = calendar.first_second
  zone = timeline_of([(start - hour, 2 * hour)])
  expect schedule_of("daily", "23:30").due(zone, start - day, 1).firings == [start + day - 9000]
  expect schedule_of("daily", "00:30").due(zone, start - day, 1).firings == [start - hour]
}

test "clocks that go back into 9999 fire again" {
  end = calendar.last_second + 1
  expect schedule_of("last", "23:30", :jump, :both)
      .due(timeline_of([(end + 60, -hour)]), end - day, 2)
    == Due { firings: [end - 1800, end + 1800], has_more: false }
}
