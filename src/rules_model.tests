// Compares the server's replies with a clock that ticks through two years, an hour at a time, and
// obeys each rule when it reads that rule's time. It shares no code with the server.
import time
import ./compile
import ./helpers { ask }

type Hours = Int where -12 <= it <= 14
type WeekdayNumber = Int where 1 <= it <= 7
type Day = Int where 1 <= it <= 28
type When = on(Day) | last(WeekdayNumber) | from(WeekdayNumber, Day) | until(WeekdayNumber, Day)
type Basis = w | s | u
type Saved = Int where -1 <= it <= 2
data Rule { when: When, hour: time.Hour, basis: Basis, saved: Saved }

// Keeps the rules apart, so that they never clash.
const months = [2, 6, 10]

fn spelled(when: When) -> Text {
  names = ["Mon", "Tue", "Wed", "Thu", "Fri", "Sat", "Sun"]
  match when {
    :on(day) => "{day}"
    :last(weekday) => "last{names[weekday - 1]}"
    :from(weekday, day) => "{names[weekday - 1]}>={day}"
    :until(weekday, day) => "{names[weekday - 1]}<={day}"
  }
}

fn date_for(when: When, year: Int, month: Int) -> time.Date {
  (weekday, day, step) = match when {
    :on(day) => return time.Date { year, month, day }
    :last(weekday) => (weekday, time.days_in_month(year, month), -1)
    :from(weekday, day) => (weekday, day, 1)
    :until(weekday, day) => (weekday, day, -1)
  }

  var date = time.Date { year, month, day }
  while date.weekday() != weekday { date = date.plus_days(step) else panic("it's near 1970") }
  date
}

// The wall clock's offset in each hour of 1970 and 1971.
fn tick(standard: Hours, rules: [Rule; 3]) -> List<Int> {
  var due = List<(Int, Rule)>(), offsets = List<Int>(), saved = 0
  for year in [1970, 1971] {
    for i, rule in rules {
      due.push((date_for(rule.when, year, months[i]).day_number() * 24 + rule.hour, rule))
    }
  }

  for hour in 0..730 * 24 {
    if due.first() is some((reading, rule)) {
      ahead = match rule.basis {
        :w => standard + saved
        :s => standard
        :u => 0
      }

      if hour + ahead == reading {
        saved = rule.saved
        _ = due.remove(0)
      }
    }

    offsets.push(standard + saved)
  }

  offsets
}

fn wall(hour: Int) -> Text { time.format(Moment.from_seconds(hour * 3600))[..19] }

test "the server agrees with a ticking clock" (standard: Hours, rules: [Rule; 3]) {
  var text = "Zone Z {standard} R X\n"
  for i, rule in rules {
    month = time.month_names[months[i] - 1]
    text.add(
      "Rule R 1970 1971 - {month} {spelled(rule.when)} {rule.hour}{rule.basis.name} {rule.saved} -\n"
    )
  }

  zones = compile.compile(text)
  offsets = tick(standard, rules)
  settings = Map.of(
    [-1, 0, 1, 2],
    saved => (
      standard + saved,
      "{(standard + saved) * 3600} X {if saved == 0 { "std" } else { "dst" }}",
    ),
  )
  var changes = List<Int>()
  for hour in 1..offsets.size {
    if offsets[hour] != offsets[hour - 1] { changes.push(hour) }
  }

  expect ask(zones, "local Z 0 20")[1..]
    == changes.map(hour => "{hour * 3600} {settings[offsets[hour]]}") + ["end"]

  for change in changes {
    for hour in change - 4..change + 4 {
      expect ask(zones, "local Z {hour * 3600} 0")[0]
        == "ok {wall(hour + offsets[hour])} {settings[offsets[hour]]}"

      reading = hour + offsets[change - 1]
      hours = List.filled_by(48, i => hour - 24 + i).filter(each => each + offsets[each] == reading)
      heading = match hours.size {
        0 => "skipped {(offsets[change] - offsets[change - 1]) * 3600}"
        1 => "unique"
        else => "repeated"
      }

      listed: List<Int> = if hours.is_empty() { [change] } else { hours }
      expect ask(zones, "utc Z {wall(reading)}")
        == [heading] + listed.map(each => "{each * 3600} {settings[offsets[each]]}")
    }
  }
}
