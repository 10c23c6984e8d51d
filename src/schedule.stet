// A caller's schedule, and when it fires in a zone. This works out the answer to `next`.

import ./calendar { Instant, LocalTime }
import ./timeline { Resolution, Timeline }
import ./timetable { Timetable }

pub type IfSkipped = jump | drop
pub type IfRepeated = first | last | both

pub data Schedule { timetable: Timetable, if_skipped: IfSkipped, if_repeated: IfRepeated }

// Whether a local time would fire at an instant, given what `utc` says of it.
spec fn Schedule.chooses(self, resolution: Resolution, instant: Instant) -> Bool {
  match resolution {
    :skipped(gap) => @if_skipped is :jump and instant == gap.change.at
    :occurs(instants) => instants.has(instant)
      and (if @if_repeated is :first {
        every other in instants { instant <= other }
      })
      and (if @if_repeated is :last {
        every other in instants { other <= instant }
      })
  }
}

// This defines the firings, and has no place for when the caller asked.
pub spec fn Schedule.is_firing(self, zone: Timeline, instant: Instant) -> Bool {
  zone.to_local(instant) is not none and any local: LocalTime {
    @timetable.wants(local) and @chooses(zone.to_universal(local), instant)
  }
}

fn Schedule.fires_for(self, zone: Timeline, local: LocalTime, instant: Instant) -> Bool {
  claim result == @chooses(zone.to_universal(local), instant)

  match zone.to_universal(local) {
    :skipped(gap) => @if_skipped is :jump and gap.change.at == instant
    :occurs(instants) => match @if_repeated {
      :first => instants.first() == instant
      :last => instants.last() == instant
      :both => instants.has(instant)
    }
  }
}

fn Schedule.fires_at(self, zone: Timeline, instant: Instant) -> Bool {
  claim result == @is_firing(zone, instant)

  shown = zone.to_local(instant) else return false

  // A second can fire for the time that it shows, or for one that the clocks have just jumped over.
  var from: Int = shown.seconds
  if @if_skipped is :jump {
    from = min(from, instant + zone.setting_at(instant - 1).offset)
  }

  while @timetable.first_in(from, shown.seconds + 1) is some(local) {
    invariant every earlier: LocalTime {
      if earlier.seconds < from and @timetable.wants(earlier) {
        not @chooses(zone.to_universal(earlier), instant)
      }
    }

    decreases shown.seconds + 1 - from

    if @fires_for(zone, local, instant) { return true }
    from = local.seconds + 1
  }

  false
}

// The next second that might fire: one that shows a wanted time, or else the next change. This goes
// by instants and not by dates, since clocks that go back can return to an earlier date.
fn Schedule.candidate_after(self, zone: Timeline, instant: Instant) -> Instant? {
  claim if result is some(next) { next > instant }
  claim every later: Instant {
    if later > instant and @is_firing(zone, later) { result is some(next) and next <= later }
  }

  offset = zone.setting_at(instant).offset
  change_at = zone.upcoming(instant, 1).changes.first()?.at
  until = change_at else calendar.last_instant + 1
  local = @timetable.first_in(instant + 1 + offset, until + offset) else return change_at
  local.seconds - offset
}

fn Schedule.firing_after(self, zone: Timeline, after: Instant) -> Instant? {
  claim if result is some(next) { next > after and @is_firing(zone, next) }
  claim every later: Instant {
    if later > after and @is_firing(zone, later) { result is some(next) and next <= later }
  }

  var instant = after
  loop {
    invariant every passed: Instant {
      if after < passed <= instant { not @is_firing(zone, passed) }
    }

    decreases calendar.last_instant - instant

    instant = try @candidate_after(zone, instant)
    if @fires_at(zone, instant) { return instant }
  }
}

pub data Due { firings: List<Instant>, has_more: Bool }

// Returns the next `count` firings after an instant, or as many as there are.
pub fn Schedule.due(self, zone: Timeline, after: Instant, count: Size) -> Due {
  claim every i in 1..result.firings.size { result.firings[i - 1] < result.firings[i] }
  claim every instant in result.firings { instant > after and @is_firing(zone, instant) }
  claim if result.has_more { result.firings.size == count } else { result.firings.size <= count }

  // A firing is left out only if the caller is told that there are more, and it's past those
  // listed.
  claim every instant: Instant {
    if instant > after and @is_firing(zone, instant) and not result.firings.has(instant) {
      result.has_more and every listed in result.firings { listed < instant }
    }
  }

  claim if result.has_more {
    any instant: Instant {
      instant > after and @is_firing(zone, instant) and not result.firings.has(instant)
    }
  }

  var firings = List<Instant>(), latest = after
  while @firing_after(zone, latest) is some(instant) {
    invariant after <= latest and firings.size <= count
    invariant every each: Instant {
      firings.has(each) == (after < each <= latest and @is_firing(zone, each))
    }

    decreases count - firings.size

    if firings.size == count { return Due { firings, has_more: true } }
    firings.push(instant)
    latest = instant
  }

  Due { firings, has_more: false }
}

// Whenever two callers ask, each is told of every firing that the other is, if it's after the
// second that it asked from, unless it's told that there are more and this one is past its list.
pub proof fn firings_do_not_depend_on_when_you_ask(
  schedule: Schedule,
  zone: Timeline,
  asked: Instant,
  count: Size,
  asked_again: Instant,
  count_again: Size,
) {
  spec again = schedule.due(zone, asked_again, count_again)
  claim every instant in schedule.due(zone, asked, count).firings {
    if instant <= asked_again {
      not again.firings.has(instant)
    } else {
      again.firings.has(instant)
        or (again.has_more and every listed in again.firings { listed < instant })
    }
  }
}

// At each firing the clocks show a wanted time, or have just jumped over one.
pub proof fn nothing_fires_unasked(
  schedule: Schedule,
  zone: Timeline,
  asked: Instant,
  count: Size,
) {
  claim every instant in schedule.due(zone, asked, count).firings {
    before = instant - 1 + zone.setting_at(instant - 1).offset
    shown = instant + zone.setting_at(instant).offset
    any local: LocalTime {
      schedule.timetable.wants(local)
        and (local.seconds == shown
          or (schedule.if_skipped is :jump and before < local.seconds < shown))
    }
  }
}
