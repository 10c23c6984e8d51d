// Why looking 48 changes back is enough to count a year's changes.

part of timeline

proof fn has_room_in_year(changes: [Change], next: Change, year: Int) {
  require is_in_order(changes) and every change in changes { change.at < next.at }
  claim if calendar.is_in_year(next.at, year)
      and (changes.size < 48 or not calendar.is_in_year(changes[changes.size - 48].at, year)) {
    changes.count(change => calendar.is_in_year(change.at, year)) < 48
  }

  if changes.size >= 48 {
    prove changes.count(change => calendar.is_in_year(change.at, year))
      == changes[..changes.size - 47].count(change => calendar.is_in_year(change.at, year))
        + changes[changes.size - 47..].count(change => calendar.is_in_year(change.at, year))
  }
}
