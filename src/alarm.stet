// When a caller's schedule fires in a zone. Here it's an Alarm, since a Schedule belongs to a rule.

import ./calendar { Instant, LocalTime }
import ./timeline { Timeline }
import ./timetable { Timetable }

pub type IfSkipped = jump | drop
pub type IfRepeated = first | last | both

pub data Alarm { timetable: Timetable, if_skipped: IfSkipped, if_repeated: IfRepeated }

// Whether a wanted local time fires at this instant.
fn Alarm.fires_for(self, zone: Timeline, local: LocalTime, instant: Instant) -> Bool {
  match zone.to_universal(local) {
    :skipped(gap) => @if_skipped is :jump and gap.change.at == instant
    :occurs(instants) => match @if_repeated {
      :first => instants.first() == instant
      :last => instants.last() == instant
      :both => instants.has(instant)
    }
  }
}

fn Alarm.fires_at(self, zone: Timeline, instant: Instant) -> Bool {
  shown = zone.to_local(instant) else return false

  // A second can fire for the time that it shows, or for one that the clocks have just jumped over.
  var from: Int = shown.seconds
  if @if_skipped is :jump {
    from = min(from, instant + zone.setting_at(instant - 1).offset)
  }

  while @timetable.first_in(from, shown.seconds + 1) is some(local) {
    if @fires_for(zone, local, instant) { return true }
    from = local.seconds + 1
  }

  false
}

// The next second that might fire: one that shows a wanted time, or else the next change. This goes
// by instants and not by dates, since clocks that go back can return to an earlier date.
fn Alarm.candidate_after(self, zone: Timeline, instant: Instant) -> Instant? {
  offset = zone.setting_at(instant).offset
  change_at = zone.upcoming(instant, 1).changes.first()?.at
  until = change_at else calendar.last_instant + 1
  local = @timetable.first_in(instant + 1 + offset, until + offset) else return change_at
  local.seconds - offset
}

fn Alarm.firing_after(self, zone: Timeline, after: Instant) -> Instant? {
  var instant = after
  loop {
    instant = try @candidate_after(zone, instant)
    if @fires_at(zone, instant) { return instant }
  }
}

pub data Due { firings: List<Instant>, has_more: Bool }

// Returns the next `count` firings after an instant, or as many as there are.
pub fn Alarm.due(self, zone: Timeline, after: Instant, count: Size) -> Due {
  var firings = List<Instant>(), latest = after
  while @firing_after(zone, latest) is some(instant) {
    if firings.size == count { return Due { firings, has_more: true } }
    firings.push(instant)
    latest = instant
  }

  Due { firings, has_more: false }
}
