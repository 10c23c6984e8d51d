// Reads the lines of a rules file. Each is checked by itself here, and compile.stet joins them up.

import ./calendar { Offset, UnixSecond }
import ./fields { Problem, Saving }
import ./timing { Timing, Year, final_year }

// A longer name might not fit in a request.
const max_name_size = 255

// As in `man zic`. Str.words wouldn't split at a vertical tab.
const white_space = ascii_set(" \t\r\u{b}\u{c}")

// Why a file is refused. Lines are numbered from 1.
pub data Mistake { line: Int, message: Text }

// In each of these years, the timing says when the saving changes. The letters go in the
// abbreviation.
pub data Rule { line: Int, from: Year, to: Year, timing: Timing, saving: Saving, letters: Text }

pub data Until { year: Year, timing: Timing }

// An era ends by its own clocks, so that depends on the saving that's in force by then.
pub fn Until.instant(self, standard: Offset, saving: Offset) -> UnixSecond {
  @timing.instant_in(@year, standard, saving)
}

// Compares the dates and times that they name, whichever clocks they're read on.
pub fn Until.is_after(self, other: Until) -> Bool { @instant(0, 0) > other.instant(0, 0) }

// An era either has one saving throughout, or follows the rules with this name.
pub type Savings = fixed(Saving) | ruled(Text)

// One line of a zone, which holds from the end of the line before it. Only the last has no end.
pub data Era { line: Int, standard: Offset, savings: Savings, format: Text, until: Until? }

// Another name for a zone, or for another link.
pub data Link { line: Int, target: Text }

pub data Source {
  rule_sets: Map<Text, List<Rule>> = Map(),
  zones: Map<Text, List<Era>> = Map(),
  links: Map<Text, Link> = Map(),
}

// Whether each rule, era and link has a line number up to `last_line`.
pub spec fn Source.is_within(self, last_line: Int) -> Bool {
  (every _, rules in @rule_sets {
    every rule in rules { 1 <= rule.line <= last_line }
  })
    and (every _, eras in @zones {
      every era in eras { 1 <= era.line <= last_line }
    })
    and every _, link in @links { 1 <= link.line <= last_line }
}

// Whether there are eras, and each has an end but the last, which has one if the zone is open.
pub spec fn is_chained(eras: [Era], is_open: Bool) -> Bool {
  eras.size > 0
    and every i, era in eras { (era.until is not none) == (is_open or i < eras.size - 1) }
}

// Whether no set is empty, no name is defined twice, and only `open_zone` is waiting for another
// line.
pub spec fn Source.is_whole_but(self, open_zone: Text?) -> Bool {
  (every _, rules in @rule_sets { rules.size > 0 })
    and (if open_zone is some(name) { @zones.has(name) })
    and every name, eras in @zones {
      is_chained(eras, open_zone == some(name)) and not @links.has(name)
    }
}

// Whether a line of some zone names this set of rules.
pub spec fn Source.is_used(self, name: Text) -> Bool {
  any _, eras in @zones {
    any era in eras { era.savings == :ruled(name) }
  }
}

fn problem(message: Str) -> Problem { Problem { message } }

fn check_exists(timing: Timing, year: Year) {
  if not timing.exists_in(year) { fail problem("{year} has no February 29") }
}

fn read_last_year(word: Str, first: Year) -> Year {
  match fields.find_name(word, ["only", "maximum"]) {
    some(0) => first
    some(_) => final_year
    none => fields.read_year(word)
  }
}

// Returns the rule, and the name of its set.
fn read_rule(line: Int, words: [Str]) -> (Text, Rule) {
  [_, name, first, last, "-", month, day, at, saving, letters] =
    words else fail problem("expected Rule NAME FROM TO - IN ON AT SAVE LETTERS")
  if is_amount(name) {
    fail problem("a rule's name can't begin with a digit or a sign")
  }

  from = fields.read_year(first)
  to = read_last_year(last, from)
  if to < from { fail problem("this rule ends before it begins") }
  timing = fields.read_timing(month, day, at)
  for year in from..=to { check_exists(timing, year) }
  rule = Rule {
    line,
    from,
    to,
    timing,
    saving: fields.read_saving(saving),
    letters: if letters == "-" { "" } else { letters },
  }

  (name, rule)
}

// Reads `YEAR [MONTH [DAY [TIME]]]`.
fn read_until(words: [Str]) -> Until? {
  year = fields.read_year(try words.first())
  timing = fields.read_timing(words.get(1) else "Jan", words.get(2) else "1", words.get(3) else "0")
  check_exists(timing, year)
  Until { year, timing }
}

fn is_amount(word: Str) -> Bool { word.bytes.first() is some('0'..='9' | '-' | '+') }

fn read_savings(word: Str) -> Savings {
  if is_amount(word) { :fixed(fields.read_saving(word)) } else { :ruled(word) }
}

fn read_era(line: Int, words: [Str]) -> Era {
  if not 3 <= words.size <= 7 { fail problem("expected STDOFF RULES FORMAT [UNTIL]") }
  Era {
    line,
    standard: fields.read_offset(words[0]),
    savings: read_savings(words[1]),
    format: words[2],
    until: read_until(words[3..]),
  }
}

fn Source.check_new_name(self, name: Str) {
  if name.size > max_name_size { fail problem("a zone's name can have {max_name_size} bytes") }
  if @zones.has(name) or @links.has(name) { fail problem("{name} is already defined") }
}

// Returns the zone's name if the era ends, since the next line then has to continue that zone.
fn Source.add_era(edit self, name: Str, take era: Era) -> Text? {
  ends = era.until is not none
  @zones.get_or_insert(name, []).push(era)
  if ends { name } else { none }
}

type Keyword = rule | zone | link

// Returns the name of the zone that the next line has to continue, if any.
fn Source.add_line(edit self, line: Int, words: [Str], open_zone: Text?) -> Text? {
  proved require words.size > 0 and line >= 1
  proved require @is_whole_but(open_zone) and @is_within(line - 1)
  claim if succeeds { @is_whole_but(result) and @is_within(line) }
  claim never panics

  if words.any(word => word.has('"')) { fail problem("quoted fields aren't supported") }
  if open_zone is some(name) { return @add_era(name, read_era(line, words)) }

  keyword = fields.find_name(words[0], Keyword.all.map(keyword => keyword.name))
    else fail problem("expected Rule, Zone or Link")
  match Keyword.all[keyword] {
    :rule => {
      (name, rule) = read_rule(line, words)
      @rule_sets.get_or_insert(name, []).push(rule)
      none
    }
    :zone => {
      [_, name, ..] = words else fail problem("expected Zone NAME STDOFF RULES FORMAT [UNTIL]")
      @check_new_name(name)
      @add_era(name, read_era(line, words[2..]))
    }
    :link => {
      [_, target, name] = words else fail problem("expected Link TARGET NAME")
      @check_new_name(name)
      @links[name] = Link { line, target }
      none
    }
  }
}

// The zone that a name stands for, if it's found by looking at no more than `steps` names.
pub spec fn Source.destination(self, name: Text, steps: Int) -> Text? {
  claim if result is some(zone) { @zones.has(zone) }

  if steps <= 0 { return none }
  if @zones.has(name) { name } else { @destination((try @links.get(name)).target, steps - 1) }
}

pub proof fn more_steps_lead_to_the_same_zone(source: Source, name: Text, steps: Int) {
  claim if source.destination(name, steps) is some(zone) {
    source.destination(name, steps + 1) == some(zone)
  }
}

// The name of the zone that a link leads to. If there's none, a later link may be the one at fault.
pub fn Source.follow(self, link: Link) -> Text fails Mistake {
  claim if succeeds { @destination(link.target, @links.size) == some(result) }
  claim if fails mistake {
    mistake.line == link.line or any _, later in @links { later.line == mistake.line }
  }

  var name = link.target, line = link.line
  for step in 0..@links.size {
    invariant @destination(name, @links.size - step) == @destination(link.target, @links.size)

    if @zones.has(name) { return name }
    next = @links.get(name) else fail Mistake { line, message: "no zone is named {name}" }
    name = next.target
    line = next.line
  }

  // After that many steps, the latest link is in the circle itself.
  fail Mistake { line, message: "this link leads in a circle" }
}

// Refuses a set of rules that's missing or unused, since either is what a misspelled name leaves.
// One in a zone's line can leave both, so missing sets come first.
pub fn Source.check_set_names(self) fails Mistake {
  proved require @is_whole_but(none)
  claim succeeds == every name: Text { @is_used(name) == @rule_sets.has(name) }
  claim if fails mistake {
    (any _, eras in @zones { eras.any(era => era.line == mistake.line) })
      or any _, rules in @rule_sets { rules[0].line == mistake.line }
  }

  var used = Set<Text>()
  for _, eras in @zones {
    invariant every name in used { @is_used(name) and @rule_sets.has(name) }
    invariant every each, done in @zones {
      _rest.has(each) or every era in done {
        if era.savings is :ruled(name) { used.has(name) }
      }
    }

    for era in eras {
      invariant every name in used { @is_used(name) and @rule_sets.has(name) }

      :ruled(name) = era.savings else continue
      if not @rule_sets.has(name) {
        fail Mistake { line: era.line, message: "no rule is named {name}" }
      }

      used.add(name)
    }
  }

  for name, rules in @rule_sets {
    if not used.has(name) {
      fail Mistake { line: rules[0].line, message: "no zone uses the rules named {name}" }
    }
  }
}

fn mistake_at(file: [u8], position: Size, message: Str) -> Mistake {
  Mistake { line: 1 + file[..position].count(byte => byte == '\n'), message }
}

// Refuses a file that shows signs of a failed copy or a crash. What's left of it might still parse.
pub fn intact_text(file: [u8]) -> Str fails Mistake {
  claim succeeds
    == ((file.size == 0 or file[file.size - 1] == '\n')
      and not file.has(0)
      and file.utf8() is not none)
  claim if succeeds { result.bytes == file }
  claim never panics

  if file.find(0) is some(position) { fail mistake_at(file, position, "this line has a zero byte") }
  if file.last() is some(last) and last != '\n' {
    fail mistake_at(file, file.size, "this line has no line feed, so the file may be cut off")
  }

  if file.find_invalid_utf8() is some(position) {
    fail mistake_at(file, position, "this line isn't UTF-8")
  }

  file.utf8() else panic("it has no invalid byte")
}

pub fn parse(text: Str) -> Source fails Mistake {
  spec last_line = max(text.lines().size, 1)
  claim if succeeds { result.is_whole_but(none) and result.is_within(last_line) }
  claim if fails mistake { 1 <= mistake.line <= last_line }
  claim never panics
  claim terminates

  var source = Source {}, open_zone: Text? = none
  for index, content in text.lines() {
    words = content.cut('#').0.split_in(white_space).filter(word => not word.is_empty())
    if words.is_empty() { continue }
    line = index + 1
    open_zone = source.add_line(line, words, open_zone) catch Problem(e) {
      fail Mistake { line, message: e.message }
    }
  }

  if open_zone is some(name) {
    eras = source.zones[name]
    fail Mistake {
      line: eras[eras.size - 1].line,
      message: "{name} needs a last line with no UNTIL",
    }
  }

  if source.zones.is_empty() { fail Mistake { line: 1, message: "the file has no zones" } }
  source
}
