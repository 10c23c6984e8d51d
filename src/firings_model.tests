// Compares `next` with a controller that does its own calendar sums, and asks `utc` about each day
// and time. Its zones change by up to two days at a time, several times within a few days.
import random
import time { Date }
import ./compile { Zones }
import ./helpers { ask }

const names: [Str; 7] = ["mon", "tue", "wed", "thu", "fri", "sat", "sun"]

// Every item of DAYS that picks a date.
fn items_picking(date: Date) -> List<Text> {
  name = names[date.weekday() - 1]
  month = date.with_day(1).through(date.with_day(31))
  alike = month.filter(each => each.weekday() == date.weekday())
  var items: List<Text> = ["daily", name, "{date.day}", "{alike.count(each => each <= date)}{name}"]
  if month.last() == date { items.push("last") }
  if alike.last() == date { items.push("last{name}") }
  for from in 0..7 {
    for to in from..from + 7 {
      if from <= date.weekday() - 1 <= to or date.weekday() + 6 <= to {
        items.push("{names[from]}-{names[to % 7]}")
      }
    }
  }

  items
}

// Returns none if the instant is out of range.
fn firing_line(zones: Zones, instant: Int) -> Text? {
  "{instant} {try ask(zones, "local Z {instant} 0")[0].strip_prefix("ok ")}"
}

data Plan { days: List<Text>, times: List<Text>, if_skipped: Text, if_repeated: Text }

fn firings_for(zones: Zones, plan: Plan, date: Date) -> List<Int> {
  var firings = List<Int>()
  if not items_picking(date).any(item => plan.days.has(item)) { return firings }
  for clock in plan.times {
    reply = ask(zones, "utc Z {date}T{clock}{if clock.size == 5 { ":00" } else { "" }}")
    instants = reply[1..].map(line => line.cut(' ').0.to_int() else panic("it lists instants"))
    match (reply[0].cut(' ').0, plan.if_skipped[..], plan.if_repeated[..]) {
      ("skipped", "drop", _) => {}
      ("repeated", _, "first") => firings.extend(instants.first_items(1))
      ("repeated", _, "last") => firings.extend(instants.last_items(1))
      else => firings.extend(instants)
    }
  }

  firings.filter(instant => firing_line(zones, instant) is not none)
}

fn one_of(edit rng: random.Rng, words: [Str]) -> Text { words[rng.below(words.size)] }

// Up to six changes on the hour, from a day before a date to two days after its end.
fn draw_zone(edit rng: random.Rng, date: Date) -> Zones {
  widest = [1, 3, 23][rng.below(3)]
  var hours = List.filled_by(rng.below(7), _ => rng.below(96) - 24).sorted(), text = "Zone Z "
  hours.dedup()
  for i, hour in hours {
    until = "{date.year} {time.month_names[date.month - 1]} {date.day} {hour}u"
    text.add("{rng.below(2 * widest + 1) - widest} - X{i} {until}\n")
  }

  compile.compile(text + "{rng.below(2 * widest + 1) - widest} - Y\n")
}

fn draw_plan(edit rng: random.Rng, near: [Date]) -> Plan {
  days = List.filled_by(1 + rng.below(3), _ => {
    items = items_picking(near[rng.below(near.size)])
    items[rng.below(if rng.below(3) == 0 { items.size } else { 6 })]
  })

  times = List.filled_by(1 + rng.below(8), _ => {
    "{rng.below(24).zero_pad(2)}:{one_of(edit rng, ["00", "00:00", "00:01", "30", "59:59"])}"
  })

  Plan {
    days,
    times,
    if_skipped: one_of(edit rng, ["jump", "drop"]),
    if_repeated: one_of(edit rng, ["first", "last", "both"]),
  }
}

test "from any second, a schedule has the firings that asking about each time gives" (seed: u64) {
  date = Date.parse(each("0000-01-01", "1969-12-31", "2028-02-28", "9999-12-31"))
    else panic("it's a date")
  var rng = random.new(seed)
  zones = draw_zone(edit rng, date)
  near = List.filled_by(8, i => i - 3).filter_map(days => date.plus_days(days))
  plan = draw_plan(edit rng, near)

  // Go on until there's a firing that's later than any that will be listed.
  midnight = date.day_number() * 86_400
  count = rng.below(5)
  var firings = List<Int>(), upcoming: Date? = near[0]
  while upcoming is some(day) and firings.count(at => at > midnight + 5 * 86_400) <= count {
    for instant in firings_for(zones, plan, day) { firings.push_unique(instant) }
    upcoming = day.plus_days(1)
  }

  firings.sort()
  schedule = "{plan.days.join(",")} {plan.times.join(",")}"
  close = firings.filter(at => (at - midnight).abs() < 2 * 86_400)
  for after in List.filled_by(16, i => midnight + (i - 4) * 21_600)
      + close
      + close.map(at => at - 1) {
    reply = ask(zones, "next Z {after} {schedule} {count} {plan.if_skipped} {plan.if_repeated}")
    if firing_line(zones, after) is none {
      expect reply == ["error out-of-range"]
      continue
    }

    later = firings.filter(at => at > after)
    expect reply[0] == "due" and reply.last() == if later.size > count { "more" } else { "end" }
    expect reply[1..reply.size - 1]
      == later.first_items(count).filter_map(at => firing_line(zones, at))
  }
}
