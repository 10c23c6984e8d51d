// Compares the server with a clock that ticks through a zone of several lines. The rules and the
// lines' ends are drawn from a few ticks, so they often meet, and the clock also says which files
// have to be refused. It shares no code with the server.
import random
import time
import ./compile
import ./helpers { ask }

// Tick 0 is this midnight, universal time.
table Epoch | date: Str     | instant: Int {
  unix      | "1970 Jan 1"  | 0
  leap_day  | "2028 Feb 29" | 1_835_395_200
  first_day | "0 Jan 1"     | -62_167_219_200
  last_day  | "9999 Dec 31" | 253_402_214_400
}

// A tick is this many seconds. With the longest, offsets come within seconds of a whole day.
const paces = [1, 900, 3600, 3671, 14_399]

// No clock is set to do anything outside these ticks.
const first_tick = -16
const last_tick = 40

// Every time and offset here is in ticks.
type Basis = w | s | u
data Reading { ticks: Int, basis: Basis }
data Rule { when: Reading, saved: Int, letter: Text }
data Line { standard: Int, fixed_saving: Int?, name: Text, until: Reading? }
data World { epoch: Epoch, pace: Int, rules: List<Rule>, lines: List<Line> }

fn draw_world(seed: u64) -> World {
  var rng = random.new(seed), rules = List<Rule>(), lines = List<Line>(), end = -8
  for i in 0..rng.between(1, 4) {
    rules.push(Rule {
      when: Reading { ticks: rng.between(-8, 24), basis: Basis.all[rng.below(3)] },
      saved: if i == 0 { 0 } else { rng.between(-1, 2) },  // Its letter names standard time.
      letter: ["A", "B"][rng.below(2)],
    })
  }

  rng.shuffle(edit rules)
  for left in reverse 0..rng.between(1, 4) {
    end += if end > -6 and rng.below(8) == 0 { rng.between(-1, 1) } else { rng.between(2, 12) }
    lines.push(Line {
      standard: rng.between(-4, 4),
      fixed_saving: if rng.below(4) == 0 { rng.between(-1, 2) } else { none },
      name: ["X", "Y"][rng.below(2)],
      until: if left == 0 { none } else { Reading { ticks: end, basis: Basis.all[rng.below(3)] } },
    })
  }

  // Rules that no line follows are a fault, so they're usually left out.
  if lines.all(line => line.fixed_saving is not none) and rng.below(8) != 0 { rules.clear() }
  World { epoch: Epoch.all[rng.below(4)], pace: paces[rng.below(paces.size)], rules, lines }
}

fn World.amount(self, ticks: Int) -> Text {
  seconds = ticks.abs() * @pace
  "{if ticks < 0 { "-" } else { "" }}{seconds / 3600}:{seconds / 60 % 60}:{seconds % 60}"
}

fn World.file(self) -> Text {
  var text = "Zone Z "
  for line in @lines {
    text.add("{@amount(line.standard)} ")
    text.add(
      if line.fixed_saving is some(saved) {
        "{@amount(saved)} {line.name}A"
      } else {
        "R {line.name}%s"
      }
    )
    if line.until is some(until) {
      text.add(" {@epoch.date} {@amount(until.ticks)}{until.basis.name}")
    }

    text.add("\n")
  }

  (year, day) = @epoch.date.cut(' ')
  for rule in @rules {
    at = "{@amount(rule.when.ticks)}{rule.when.basis.name}"
    text.add("Rule R {year} only - {day else ""} {at} {@amount(rule.saved)} {rule.letter}\n")
  }

  text
}

table Fault   | words: Str {
  unused      | "no zone uses the rules named R"
  clash       | "this rule clashes with"
  skipped_end | "this line ends at a time that its rules skip"
  backward    | "this line ends before it begins"
  unordered   | "this line's UNTIL isn't later than the one before"
}

data Face { ahead: Int, abbreviation: Text, is_daylight: Bool }

fn Line.face(self, saved: Int, letter: Str) -> Face {
  Face { ahead: @standard + saved, abbreviation: "{@name}{letter}", is_daylight: saved != 0 }
}

// How many ticks a line's clock has gone past a reading.
fn Line.past(self, reading: Reading, tick: Int, saved: Int) -> Int {
  match reading.basis {
    :w => tick + @standard + saved - reading.ticks
    :s => tick + @standard - reading.ticks
    :u => tick - reading.ticks
  }
}

// The letter with which a line's clock first goes onto standard time, even if the line has ended by
// then. Rules may clash after that end, and then the clock obeys the most overdue, w before s and
// u.
fn World.first_letter(self, line: Line) -> Text {
  var due: List<Rule> = @rules.sorted_by(rule => Int(rule.when.basis)), saved = 0
  for tick in first_tick..=last_tick {
    while due.find_min_by(rule => -line.past(rule.when, tick, saved)) is some(position)
        and line.past(due[position].when, tick, saved) >= 0 {
      rule = due.remove(position)
      if rule.saved == 0 { return rule.letter }
      saved = rule.saved
    }
  }

  panic("every world has a rule for standard time")
}

// What a line's clock shows in each tick until the line ends, as if it had always been in force.
fn World.run(self, line: Line) -> List<Face> fails Fault {
  var due: List<Rule> = if line.fixed_saving is none { @rules } else { [] }
  var saved = line.fixed_saving else 0, faces = List<Face>()
  var letter: Text = if line.fixed_saving is none { @first_letter(line) } else { "A" }
  for tick in first_tick..=last_tick {
    if line.until is some(until) and line.past(until, tick, saved) == 0 { break }
    if due.find_where(rule => line.past(rule.when, tick, saved) == 0) is some(position) {
      rule = due.remove(position)
      if due.any(other => line.past(other.when, tick, max(saved, rule.saved)) >= 0) { fail :clash }
      saved = rule.saved
      letter = rule.letter
      if line.until is some(until) {
        if line.past(until, tick, saved) > 0 { fail :skipped_end }
        if line.past(until, tick, saved) == 0 { break }
      }
    }

    faces.push(line.face(saved, letter))
  }

  faces
}

// What the zone's clock shows in each tick, from the first.
fn World.faces(self) -> List<Face> fails Fault {
  if not @rules.is_empty() and not @lines.any(line => line.fixed_saving is none) { fail :unused }
  var shown = List<Face>()
  for row, line in @lines {
    own = @run(line)
    start = shown.size
    if own.size <= start { fail :backward }
    if line.until is some(until)
        and @lines[..row].any(earlier => earlier.until is some(end) and end.ticks >= until.ticks) {
      fail :unordered
    }

    // A line that sets the clock back obeys at once the rules whose times the clock had reached.
    var caught_up = start
    if shown.last() is some(before) {
      reached = start + before.ahead
      while caught_up + 1 < own.size and caught_up + 1 + own[caught_up].ahead <= reached {
        caught_up += 1
      }
    }

    for i in start..own.size { shown.push(own[max(i, caught_up)]) }
  }

  shown
}

// The ticking clock's record, in seconds and in the protocol's words.
data Diary { start: Int, pace: Int, faces: List<Face> }

fn Diary.instant(self, i: Int) -> Int { @start + i * @pace }

fn Diary.setting(self, i: Int) -> Text {
  face = @faces[i]
  "{face.ahead * @pace} {face.abbreviation} {if face.is_daylight { "dst" } else { "std" }}"
}

// Changes are listed up to a day after the end of 9999.
fn Diary.changes_after(self, now: Int) -> List<Text> {
  var lines = List<Text>()
  for i in now + 1..@faces.size {
    if @faces[i] != @faces[i - 1] and @instant(i) < 253_402_300_800 + 86_400 {
      lines.push("{@instant(i)} {@setting(i)}")
    }
  }

  lines
}

// Returns none outside the years 0000 to 9999.
fn written(seconds: Int) -> Text? {
  if not -62_167_219_200 <= seconds < 253_402_300_800 { return none }
  time.format(Moment.from_seconds(seconds))[..19]
}

fn Diary.local_reply(self, now: Int, second: Int) -> List<Text> {
  local = written(@instant(now + @faces[now].ahead) + second) else return ["error out-of-range"]
  heading: List<Text> = ["ok {local} {@setting(now)}"]
  heading + @changes_after(now) + ["end"]
}

// A reading is numbered like the tick in which a universal clock shows it.
fn Diary.utc_reply(self, reading: Int, second: Int) -> List<Text> {
  var lines = List<Text>()
  for i, face in @faces {
    if i + face.ahead == reading { lines.push("{@instant(i) + second} {@setting(i)}") }
  }

  if lines.is_empty() {
    var i = 0
    while i + @faces[i].ahead < reading { i += 1 }
    jump = (@faces[i].ahead - @faces[i - 1].ahead) * @pace
    return ["skipped {jump}", "{@instant(i)} {@setting(i)}"]
  }

  lines.insert(0, if lines.size == 1 { "unique" } else { "repeated" })
  lines
}

fn World.diary(self) -> Diary fails Fault {
  Diary { start: @epoch.instant + first_tick * @pace, pace: @pace, faces: @faces() }
}

test "each tick's first and last second convert both ways as the clock says" (seed: u64) {
  world = draw_world(seed)
  diary = world.diary() catch _ { return }
  zones = compile.compile(world.file())
  for i in 6..diary.faces.size - 6 {
    for second in [0, world.pace - 1] {
      at = diary.instant(i) + second
      expect ask(zones, "local Z {at} 20") == diary.local_reply(i, second)
      if written(at) is some(local) {
        expect ask(zones, "utc Z {local}") == diary.utc_reply(i, second)
      }
    }
  }
}

// Lines and rules meet in many ways, and some are rare, so this tries many more zones.
test "a zone has the clock's changes, or is refused for the clock's reason" {
  set_time_limit(120s)
  var accepted = 0, faults = Set<Fault>()
  for seed in 0..5000 {
    world = draw_world(u64(seed))
    file = world.file()
    diary = world.diary() catch fault {
      faults.add(fault)
      _ = compile.compile(file) catch e {
        expect (file, e.message.first_bytes(fault.words.size)) == (file, fault.words)
        continue
      }

      panic("this should be refused: {file}")
    }

    zones = compile.compile(file)
    changes = zones["Z"].changes.map(change => {
      kind = if change.setting.is_daylight { "dst" } else { "std" }
      "{change.at} {change.setting.offset} {change.setting.abbreviation} {kind}"
    })

    expect (file, changes) == (file, diary.changes_after(0))
    accepted += 1
  }

  expect accepted > 2500 and faults.size == Fault.all.size
}
