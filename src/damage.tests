// Feeds `compile` damaged and drawn files. Each has to be served whole, or refused with a line.
import ./compile

// It has every kind of line and of field.
const sample = """
  Rule US  1967 1973 - Oct lastSun 2:00  0     S
  Rule US  1967 1973 - Apr Sun>=24 2:00s 1:00  D
  Rule EU  9998 max  - Mar Sat<=30 1:00u 0:30d S
  Rule EU  1996 only - Feb 29      25:00 0     -
  Zone West -5:50:27 -    LMT   1885 Sep 18 12:00
            -6       US   C%sT  1969 Apr 27 2:00
            -5       1    %z    1971 Oct
            -6       US   C%sT
  Zone East 1        EU   CE%sT 1997
            2        EU   %z
  Link West Michigan
  Link Michigan Menominee
  """

// A file's words, line by line.
type Lines = List<List<Text>>

fn sample_lines() -> Lines {
  sample.lines().map(line => line.words().map(word => "{word}"))
}

fn file_of(lines: Lines) -> Text { lines.map(words => words.join(" ")).join("\n") }

fn refused_line(text: Str) -> Int? {
  _ = compile.compile(text) catch e { return e.line }
  none
}

fn expect_whole_or_refused(text: Str) {
  spaced = text.replace("\u{b}", " ")
  lines = spaced.lines().map(line => line.cut('#').0.words().list())
  zones = compile.compile(text) catch e {
    expect 1 <= e.line <= max(lines.size, 1) and not e.message.is_empty()
    expect e.message == "the file has no zones" or not lines[e.line - 1].is_empty()
    return
  }

  var names = Set<Text>()
  for words in lines {
    keyword = (words.first() else continue).lower_ascii()
    if "zone".starts_with(keyword) { expect names.add(words[1]) }
    if "link".starts_with(keyword) {
      expect names.add(words[2]) and zones[words[2]].changes == zones[words[1]].changes
    }
  }

  expect Set.of(zones.keys()) == names and not names.is_empty()
}

test "the sample is served" {
  expect compile.compile(sample).keys() == ["West", "East", "Michigan", "Menominee"]
}

// Whether a word names a zone, which can be anything, or gives letters that a zone puts to use.
fn is_free_text(words: [Text], place: Int) -> Bool {
  (words[0], place) is ("Rule", 9) | ("Zone", 1) | ("Link", 2)
}

test "nonsense in any field is refused with its own line" {
  for row, words in sample_lines() {
    for place in 0..words.size {
      if is_free_text(words, place) { continue }
      for nonsense in ["?", "{words[place]}?", "?{words[place]}", "{words[place]}é"] {
        var lines = sample_lines()
        lines[row][place] = nonsense
        text = file_of(lines)
        expect (text, refused_line("# A comment\n\n{text}")) == (text, some(row + 3))
      }
    }
  }
}

test "a word too many is refused with its own line" {
  for row in 0..sample_lines().size {
    var lines = sample_lines()
    lines[row].push("X")
    expect refused_line(file_of(lines)) == row + 1
  }
}

test "a file that's cut off anywhere is served whole or refused" {
  for size in 0..=sample.size { expect_whole_or_refused(sample[..size]) }
}

// Line i + 1 defines the link Li. L4 is a zone, and L5 is missing.
test "any four links are served, or refused at one that has no target or is part of a circle" {
  for choice in 0..6.pow(4) {
    targets = List.filled_by(4, i => choice / 6.pow(i) % 6)
    var text = "", faulty = List<Int>()
    for link, target in targets {
      text.add("Link L{target} L{link}\n")
      var reached = target
      for _ in 0..4 {
        if reached < 4 and reached != link { reached = targets[reached] }
      }

      if target == 5 or reached == link { faulty.push(link + 1) }
    }

    is_right = match refused_line("{text}Zone L4 0 - X") {
      some(line) => faulty.has(line)
      none => faulty.is_empty()
    }

    expect (text, is_right) == (text, true)
  }
}

// As in tzdata.zi, the sample's rules come before its zones.
test "a file that's cut off anywhere and taken as intact serves no zone wrongly" {
  file = "{sample}\n"
  whole = compile.compile(file)
  var served = 0
  for size in 0..=file.size {
    zones = compile.load(file[..size]) catch _ { continue }
    expect zones.all((name, zone) => whole.get(name)?.changes == zone.changes)
    served += 1
  }

  expect served == 3  // It was cut just after East or a link. A cut after West leaves EU unused.
}

// Words that are right in some field, most of them at the edge of what it allows.
const edge_words: List<Str> = """
  Rule Zone Link US EU West East Michigan - # " 0 1 9999 10000 only max Jan Feb Dec 28 29 31 lastSat
  Sun>=29 Sun<=1 23:59:59 -23:59:59 24 999:59:59 -999:59:59u 2s 0d -1 %s %z A/B / %z%z%z
  9223372036854775807 -9223372036854775808
  """.words()
  .list()

test "a file with an edge word in any field is served whole or refused" {
  set_time_limit(120s)
  for row, words in sample_lines() {
    for place in 0..words.size {
      for word in edge_words {
        var lines = sample_lines()
        lines[row][place] = word
        expect_whole_or_refused(file_of(lines))
      }
    }
  }
}

// Each number is a line, a place in it or an edge word, and wraps around.
type Damage =
  | replace(u8, u8, u8)
  | insert(u8, u8, u8)
  | cut_line_short(u8, u8)
  | drop_line(u8)
  | repeat_line(u8, u8)
  | swap_lines(u8, u8)

fn apply(edit lines: Lines, damage: Damage) {
  rows = lines.size
  match damage {
    :replace(row, place, word) | :insert(row, place, word) => {
      edit words = lines[Int(row) % rows]
      at = Int(place) % (words.size + 1)
      if damage is :replace(_, _, _) and at < words.size { _ = words.remove(at) }
      words.insert(at, edge_words[Int(word) % edge_words.size])
    }
    :cut_line_short(row, size) => lines[Int(row) % rows].truncate(Int(size) % 10)
    :drop_line(row) => lines[Int(row) % rows].clear()
    :repeat_line(row, to) => lines.insert(Int(to) % rows, lines[Int(row) % rows])
    :swap_lines(row, other) => lines.swap(Int(row) % rows, Int(other) % rows)
  }
}

test "a file is served whole or refused after each of many damages" (damages: List<Damage>) {
  var lines = sample_lines()
  for damage in damages {
    apply(edit lines, damage)
    expect_whole_or_refused(file_of(lines))
  }
}

test "any text is served whole or refused, alone or after a good file" (text: Text) {
  expect_whole_or_refused(each("", "{sample}\n") + text)
}
