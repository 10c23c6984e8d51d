// Reads a rules file's Rule, Zone and Link lines. It checks how each is written, that no name is
// defined twice and that each zone is finished. compile.stet lists the other checks, in order.

import ./calendar { Offset, UnixSecond }
import ./fields { Problem, Saving }
import ./timing { Timing, Year, final_year }

// A longer name might not fit in a request.
const max_name_size = 255

// As in `man zic`. Str.words wouldn't split at a vertical tab.
const white_space = ascii_set(" \t\r\u{b}\u{c}")

// Why a file is refused. Lines are numbered from 1.
pub data Mistake { line: Int, message: Text }

// In each of these years, the timing says when the saving changes. The letters go in the
// abbreviation.
pub data Rule { line: Int, from: Year, to: Year, timing: Timing, saving: Saving, letters: Text }

pub data Until { year: Year, timing: Timing }

// An era ends by its own clocks, so that depends on the saving that's in force by then.
pub fn Until.instant(self, standard: Offset, saving: Offset) -> UnixSecond {
  @timing.instant_in(@year, standard, saving)
}

// Compares the dates and times that they name, whichever clocks they're read on.
pub fn Until.is_after(self, other: Until) -> Bool { @instant(0, 0) > other.instant(0, 0) }

// An era either has one saving throughout, or follows the rules with this name.
pub type Savings = fixed(Saving) | ruled(Text)

// One line of a zone, which holds from the end of the line before it. Only the last has no end.
pub data Era { line: Int, standard: Offset, savings: Savings, format: Text, until: Until? }

// Another name for a zone, or for another link.
pub data Link { line: Int, target: Text }

pub data Source {
  rule_sets: Map<Text, List<Rule>> = Map(),
  zones: Map<Text, List<Era>> = Map(),
  links: Map<Text, Link> = Map(),
}

// Stops at the first line with a mistake.
pub fn parse(text: Str) -> Source fails Mistake {
  spec last_line = max(text.lines().size, 1)
  claim if succeeds { result.is_whole_but(none) and result.is_within(last_line) }
  claim if fails mistake { 1 <= mistake.line <= last_line }
  claim never panics
  claim terminates

  var source = Source {}, open_zone: Text? = none
  for index, content in text.lines() {
    words = content.cut('#').0.split_in(white_space).filter(word => not word.is_empty())
    if words.is_empty() { continue }
    line = index + 1
    open_zone = source.add_line(line, words, open_zone) catch Problem(e) {
      fail Mistake { line, message: e.message }
    }
  }

  if open_zone is some(name) {
    eras = source.zones[name]
    fail Mistake {
      line: eras[eras.size - 1].line,
      message: "{name} needs a last line with no UNTIL",
    }
  }

  if source.zones.is_empty() { fail Mistake { line: 1, message: "the file has no zones" } }
  source
}

type Keyword = rule | zone | link

// Returns the name of the zone that the next line has to continue, if any.
fn Source.add_line(edit self, line: Int, words: [Str], open_zone: Text?) -> Text? {
  proved require words.size > 0 and line >= 1
  proved require @is_whole_but(open_zone) and @is_within(line - 1)
  claim if succeeds { @is_whole_but(result) and @is_within(line) }
  claim never panics

  if words.any(word => word.has('"')) { fail problem("quoted fields aren't supported") }
  if open_zone is some(name) { return @add_era(name, read_era(line, words)) }

  keyword = fields.find_name(words[0], Keyword.all.map(keyword => keyword.name))
    else fail problem("expected Rule, Zone or Link")
  match Keyword.all[keyword] {
    :rule => {
      (name, rule) = read_rule(line, words)
      @rule_sets.get_or_insert(name, []).push(rule)
      none
    }
    :zone => {
      [_, name, ..] = words else fail problem("expected Zone NAME STDOFF RULES FORMAT [UNTIL]")
      @check_new_name(name)
      @add_era(name, read_era(line, words[2..]))
    }
    :link => {
      [_, target, name] = words else fail problem("expected Link TARGET NAME")
      @check_new_name(name)
      @links[name] = Link { line, target }
      none
    }
  }
}

fn Source.check_new_name(self, name: Str) {
  if name.size > max_name_size { fail problem("a zone's name can have {max_name_size} bytes") }
  if @zones.has(name) or @links.has(name) { fail problem("{name} is already defined") }
}

// Returns the zone's name if the era ends, since the next line then has to continue that zone.
fn Source.add_era(edit self, name: Str, take era: Era) -> Text? {
  ends = era.until is not none
  @zones.get_or_insert(name, []).push(era)
  if ends { name } else { none }
}

fn problem(message: Str) -> Problem { Problem { message } }

fn check_exists(timing: Timing, year: Year) {
  if not timing.exists_in(year) { fail problem("{year} has no February 29") }
}

fn read_last_year(word: Str, first: Year) -> Year {
  match fields.find_name(word, ["only", "maximum"]) {
    some(0) => first
    some(_) => final_year
    none => fields.read_year(word)
  }
}

// Returns the rule, and the name of its set.
fn read_rule(line: Int, words: [Str]) -> (Text, Rule) {
  [_, name, first, last, "-", month, day, at, saving, letters] =
    words else fail problem("expected Rule NAME FROM TO - IN ON AT SAVE LETTERS")
  if is_amount(name) {
    fail problem("a rule's name can't begin with a digit or a sign")
  }

  from = fields.read_year(first)
  to = read_last_year(last, from)
  if to < from { fail problem("this rule ends before it begins") }
  timing = fields.read_timing(month, day, at)
  for year in from..=to { check_exists(timing, year) }
  rule = Rule {
    line,
    from,
    to,
    timing,
    saving: fields.read_saving(saving),
    letters: if letters == "-" { "" } else { letters },
  }

  (name, rule)
}

// Reads `YEAR [MONTH [DAY [TIME]]]`.
fn read_until(words: [Str]) -> Until? {
  year = fields.read_year(try words.first())
  timing = fields.read_timing(words.get(1) else "Jan", words.get(2) else "1", words.get(3) else "0")
  check_exists(timing, year)
  Until { year, timing }
}

fn is_amount(word: Str) -> Bool { word.bytes.first() is some('0'..='9' | '-' | '+') }

fn read_savings(word: Str) -> Savings {
  if is_amount(word) { :fixed(fields.read_saving(word)) } else { :ruled(word) }
}

fn read_era(line: Int, words: [Str]) -> Era {
  if not 3 <= words.size <= 7 { fail problem("expected STDOFF RULES FORMAT [UNTIL]") }
  Era {
    line,
    standard: fields.read_offset(words[0]),
    savings: read_savings(words[1]),
    format: words[2],
    until: read_until(words[3..]),
  }
}

// Whether each rule, era and link has a line number up to `last_line`.
pub spec fn Source.is_within(self, last_line: Int) -> Bool {
  (every _, rules in @rule_sets {
    every rule in rules { 1 <= rule.line <= last_line }
  })
    and (every _, eras in @zones {
      every era in eras { 1 <= era.line <= last_line }
    })
    and every _, link in @links { 1 <= link.line <= last_line }
}

// Whether there are eras, and each has an end but the last, which has one if the zone is open.
pub spec fn is_chained(eras: [Era], is_open: Bool) -> Bool {
  eras.size > 0
    and every i, era in eras { (era.until is not none) == (is_open or i < eras.size - 1) }
}

// Whether no set is empty, no name is defined twice, and only `open_zone` is waiting for another
// line.
pub spec fn Source.is_whole_but(self, open_zone: Text?) -> Bool {
  (every _, rules in @rule_sets { rules.size > 0 })
    and (if open_zone is some(name) { @zones.has(name) })
    and every name, eras in @zones {
      is_chained(eras, open_zone == some(name)) and not @links.has(name)
    }
}
