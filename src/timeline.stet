// A zone's whole history and future, as a list of changes. Every answer comes from here.

part proofs/years

import ./calendar { Instant, LocalTime, Offset, UnixSecond, seconds_per_day }

// The next two are the limits on a zone's changes, which `check_limits` enforces. Claims spell out
// their own numbers, so that a slip here can't change them too.

// A local time can recur once for each change within a day of it, and one reply lists them all.
const max_changes_in_two_days = 20

// Other callers wait while a schedule that never fires is tried at every change.
const max_changes_in_a_year = 48

pub const max_abbreviation_size = 16

// It's one word of a reply, and a short one.
pub type Abbreviation = Text
  where 1 <= it.size <= max_abbreviation_size
    and it.bytes.all(byte => byte.is_letter() or byte.is_digit() or byte is '+' | '-')

// How a zone's clocks are set for a while.
pub data Setting { offset: Offset, abbreviation: Abbreviation, is_daylight: Bool }

// A setting, and the first second in which it holds. Thousands of changes share each setting.
pub data Change { at: UnixSecond, setting: Frozen<Setting> }

// The changes divide time into periods. Period 0 has the first setting, and change i ends period i.
pub type Timeline { pub readonly first: Frozen<Setting>, pub readonly changes: List<Change> }
  claim is_in_order(@changes)

  // Each change alters something.
  claim every i, change in @changes {
    change.setting.value != if i == 0 { @first.value } else { @changes[i - 1].setting.value }
  }

  // None is over a day after the end of 9999, which limits the size of a reply's lines.
  claim every change in @changes { change.at <= 253_402_387_199 }

  // No two days have over 20 changes, which is `max_changes_in_two_days`.
  claim every i in 20..@changes.size { @changes[i].at - @changes[i - 20].at >= 2 * 86_400 }

  // No year has over 48, which is `max_changes_in_a_year`.
  claim every year: Int {
    @changes.count(change => calendar.is_in_year(change.at, year)) <= 48
  }

pub spec fn is_in_order(changes: [Change]) -> Bool {
  every i in 0..changes.size {
    every j in i + 1..changes.size { changes[i].at < changes[j].at }
  }
}

pub fn Timeline.new(take first: Frozen<Setting>) -> Timeline { Timeline { first, changes: [] } }

// Which limit a change would break, in words for whoever wrote the rules.
pub data TooManyChanges { message: Text }

// Fails if one more change, at this second, would break a limit.
fn Timeline.check_limits(self, at: UnixSecond) fails TooManyChanges {
  if @changes.get(@changes.size - max_changes_in_two_days) is some(earlier)
      and at - earlier.at < 2 * seconds_per_day {
    message = "the clocks change over {max_changes_in_two_days} times in two days"
    fail TooManyChanges { message }
  }

  // The world's rules have millions of changes, so years are worked out only if they might match.
  if @changes.get(@changes.size - max_changes_in_a_year) is some(earlier)
      and at - earlier.at < 366 * seconds_per_day {
    year = calendar.year_of(at)
    if calendar.year_of(earlier.at) == year {
      message = "the clocks change over {max_changes_in_a_year} times in the year {year}"
      fail TooManyChanges { message }
    }
  }
}

// The change has to be the latest, be in range and alter something.
pub fn Timeline.add(edit self, take change: Change) fails TooManyChanges {
  require if @changes.last() is some(last) { last.at < change.at }
  proved require change.at <= calendar.last_instant
  proved require change.setting.value != @setting_at(change.at)

  // It fails only if it would be the 21st change in two days, or the 49th in its year.
  spec before = old @changes
  claim fails
    == ((before.size >= 20 and change.at - before[before.size - 20].at < 2 * 86_400)
      or (before.size >= 48
        and calendar.is_in_year(before[before.size - 48].at, calendar.year_of(change.at))))
  claim @changes == if succeeds { before + [change] } else { before }
  claim @first == old @first

  @check_limits(change.at)
  prove every year: Int {
    (@changes + [change]).count(each => calendar.is_in_year(each.at, year)) <= max_changes_in_a_year
  } by {
    has_room_in_year(@changes, change, year)
  }

  @changes.push(change)
}

fn Timeline.period_at(self, instant: Int) -> Size {
  claim result <= @changes.size
  claim every i in 0..@changes.size { (@changes[i].at <= instant) == (i < result) }

  @changes.partition_point(change => change.at <= instant)
}

fn Timeline.setting_in(self, period: Size) -> read Setting {
  require period <= @changes.size

  if period == 0 { @first.value } else { @changes[period - 1].setting.value }
}

pub fn Timeline.setting_at(self, instant: Int) -> read Setting {
  // It's the setting of the latest change so far, or the first setting if there has been none.
  claim if every change in @changes { instant < change.at } { result == @first.value }
  claim every i in 0..@changes.size {
    if @changes[i].at <= instant and (i + 1 == @changes.size or instant < @changes[i + 1].at) {
      result == @changes[i].setting.value
    }
  }

  @setting_in(@period_at(instant))
}

// Returns none if the local year isn't from 0000 to 9999.
pub fn Timeline.to_local(self, instant: Instant) -> LocalTime? {
  // The bounds are 0000-01-01T00:00:00 and 9999-12-31T23:59:59.
  spec seconds = instant + @setting_at(instant).offset
  claim (result is not none) == (-62_167_219_200 <= seconds <= 253_402_300_799)
  claim if result is some(local) { local.seconds == seconds }

  LocalTime.at(instant, @setting_at(instant).offset)
}

pub data Upcoming { changes: List<Change>, has_more: Bool }

// Returns the next `count` changes after an instant, or as many as there are.
pub fn Timeline.upcoming(self, instant: Instant, count: Size) -> Upcoming {
  claim is_in_order(result.changes)
  claim every change in result.changes { change.at > instant and @changes.has(change) }
  claim if result.has_more { result.changes.size == count } else { result.changes.size <= count }

  // A change is left out only if the caller is told that there are more, and it's past those
  // listed.
  claim every change in @changes {
    if change.at > instant and not result.changes.has(change) {
      result.has_more and every listed in result.changes { listed.at < change.at }
    }
  }

  claim if result.has_more {
    any change in @changes { change.at > instant and not result.changes.has(change) }
  }

  later = @changes[@period_at(instant)..]
  Upcoming { changes: later.first_items(count), has_more: later.size > count }
}

// A display that keeps its setting until the next change that it was told of is never wrong.
pub proof fn nothing_changes_unannounced(timeline: Timeline, asked: Instant, later: Instant) {
  require asked <= later

  claim if every change in timeline.upcoming(asked, 1).changes { later < change.at } {
    timeline.setting_at(later) == timeline.setting_at(asked)
  }
}

// The changes that a caller is told of are the seconds in which the setting really becomes another.
pub proof fn upcoming_changes_are_the_real_ones(timeline: Timeline, asked: Instant, count: Size) {
  spec upcoming = timeline.upcoming(asked, count)
  claim every change in upcoming.changes {
    timeline.setting_at(change.at) == change.setting.value
      and timeline.setting_at(change.at - 1) != change.setting.value
  }

  claim every later: Instant {
    if asked < later and timeline.setting_at(later) != timeline.setting_at(later - 1) {
      (any change in upcoming.changes { change.at == later })
        or (upcoming.has_more and every change in upcoming.changes { change.at < later })
    }
  }
}

// The change by which the clocks jumped over a local time, and how far they jumped.
pub data Gap { change: Change, seconds: Int }

pub type Resolution = occurs(List<Instant>) | skipped(Gap)

// The instants at which the clocks show a local time, earliest first.
fn Timeline.instants_of(self, local: LocalTime) -> List<Instant> {
  claim every instant: Instant {
    result.has(instant) == (instant + @setting_at(instant).offset == local.seconds)
  }

  claim every i in 1..result.size { result[i - 1] < result[i] }

  // The 20 changes of `max_changes_in_two_days` divide those days into 21 periods.
  claim result.size <= 21

  // An offset is less than a day, so only the periods within a day can show this time.
  first = @period_at(local.seconds - seconds_per_day)
  last = @period_at(local.seconds + seconds_per_day)
  var instants = List<Instant>()
  for period in first..last + 1 {
    invariant every instant: Instant {
      instants.has(instant)
        == (@period_at(instant) < period and instant + @setting_at(instant).offset == local.seconds)
    }

    instant = local.seconds - @setting_in(period).offset
    if @period_at(instant) == period { instants.push(instant) }
  }

  instants
}

// Whether the clocks were short of a local time just before the gap, and past it just after.
pub spec fn Timeline.jumps_over(self, gap: Gap, local: LocalTime) -> Bool {
  any i in 0..@changes.size {
    @changes[i] == gap.change
      and gap.seconds == gap.change.setting.offset - @setting_in(i).offset
      and gap.change.at + @setting_in(i).offset <= local.seconds
      and local.seconds < gap.change.at + gap.change.setting.offset
  }
}

fn Timeline.gap_over(self, local: LocalTime) -> Gap {
  proved require every instant: Instant { instant + @setting_at(instant).offset != local.seconds }
  claim @jumps_over(result, local)
  claim never panics
  claim terminates

  // Look for the first period that begins after the local time, by its own clocks.
  var period = @period_at(local.seconds - seconds_per_day)
  loop {
    invariant period == 0 or @changes[period - 1].at <= local.seconds - @setting_in(period).offset
    decreases @changes.size - period

    offset_before = @setting_in(period).offset
    prove @period_at(local.seconds - offset_before) != period
    change = @changes[period]
    if change.at > local.seconds - change.setting.offset {
      return Gap { change, seconds: change.setting.offset - offset_before }
    }

    period += 1
  }
}

pub fn Timeline.to_universal(self, local: LocalTime) -> Resolution {
  // 21 is one more than `max_changes_in_two_days`.
  claim if result is :occurs(instants) {
    1 <= instants.size <= 21
      and (every i in 1..instants.size { instants[i - 1] < instants[i] })
      and every instant: Instant { instants.has(instant) == (@to_local(instant) == some(local)) }
  }

  claim if result is :skipped(gap) {
    @jumps_over(gap, local) and every instant: Instant { @to_local(instant) != some(local) }
  }

  instants = @instants_of(local)
  if instants.is_empty() { :skipped(@gap_over(local)) } else { :occurs(instants) }
}

pub proof fn a_round_trip_keeps_the_second(timeline: Timeline, instant: Instant) {
  claim if timeline.to_local(instant) is some(local) {
    timeline.to_universal(local) is :occurs(instants) and instants.has(instant)
  }
}
