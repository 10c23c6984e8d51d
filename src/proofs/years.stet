// Why `check_limits` can count a year's changes by looking `max_changes_in_a_year` changes back.

part of timeline

proof fn has_room_in_year(changes: [Change], next: Change, year: Int) {
  spec earlier = changes.size - max_changes_in_a_year

  require is_in_order(changes) and every change in changes { change.at < next.at }

  claim if calendar.is_in_year(next.at, year)
      and (earlier < 0 or not calendar.is_in_year(changes[earlier].at, year)) {
    changes.count(change => calendar.is_in_year(change.at, year)) < max_changes_in_a_year
  }

  if earlier >= 0 {
    prove changes.count(change => calendar.is_in_year(change.at, year))
      == changes[..earlier + 1].count(change => calendar.is_in_year(change.at, year))
        + changes[earlier + 1..].count(change => calendar.is_in_year(change.at, year))
  }
}
