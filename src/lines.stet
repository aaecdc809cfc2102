// Finds the whole lines of earlier notes that could be written again at the cursor.
import unicode
import ./words

// Stands for the line above the first of a note.
const no_line = ""

// The versions of one line have the same key.
type Line { text: Text, key: Text }
  claim @key == key_of(@text)

// `age` is its note's place among the latest. That note has this version `copies` times, and
// `in_all` versions of its line.
data Version { line: Line, age: Size, copies: Int, in_all: Int }

// How often a line came straight after each other line, and how often in all, by their keys.
data Usage { after: Map<Text, Int> = Map(), total: Int = 0 }

// The latest notes before the open day.
pub type History {
  // Kept so that the claims can say where each version comes from.
  notes: List<List<Line>?>,
  // Those that may be offered: a later note's first, and each note's in their order there.
  versions: List<Version>,
  usages: Map<Text, Usage>,
}
  claim every version in @versions { is_latest(@notes, version) }

// Its note has it just so, as often as it says, and no later note could have changed its numbers.
spec fn is_latest(notes: [List<Line>?], version: Version) -> Bool {
  some(some(lines)) = notes.get(version.age) else return false
  is_version_in(lines, version)
    and every age in 0..version.age { not may_have(notes[age], version.line) }
}

spec fn is_version_in(lines: [Line], version: Version) -> Bool {
  lines.has(version.line)
    and version.copies == lines.count(line => line.text == version.line.text)
    and version.in_all == lines.count(line => line.key == version.line.key)
}

spec fn may_have(note: List<Line>?, wanted: Line) -> Bool {
  if note is some(lines) { lines.any(line => line.key == wanted.key) } else { wanted.key.has('0') }
}

// Takes the notes with the latest first, and none for one that couldn't be read.
pub fn History.new(texts: [Text?] = []) -> History {
  notes = texts.map(text => text.map(read => lines_of(read)))
  History { versions: latest_versions(notes), usages: count_uses(notes), notes }
}

fn count_uses(notes: [List<Line>?]) -> Map<Text, Usage> {
  var usages = Map<Text, Usage>()
  for note in notes {
    lines = note else continue
    for at, line in lines {
      edit usage = usages.get_or_insert_by(line.key, () => Usage {})
      usage.after.increment(last_key(lines[..at]))
      usage.total += 1
    }
  }

  usages
}

fn last_key(lines: [Line]) -> Text { lines.last()?.key else no_line }

fn latest_versions(notes: [List<Line>?]) -> List<Version> {
  claim every version in result { is_latest(notes, version) }

  var found = List<Version>(), later_keys = Set<Text>(), is_later_unreadable = false
  for age, note in notes {
    invariant every version in found { is_latest(notes, version) }
    invariant every later in 0..age {
      if notes[later] is some(lines) {
        every line in lines { later_keys.has(line.key) }
      } else {
        is_later_unreadable
      }
    }

    lines = note else {
      is_later_unreadable = true
      continue
    }

    for version in versions_in(lines, age) {
      // A note that couldn't be read may have changed any number.
      may_be_stale = is_later_unreadable and has_number(version.line)
      if not later_keys.has(version.line.key) and not may_be_stale { found.push(version) }
    }

    later_keys.extend(lines.map(line => line.key))
  }

  found
}

// Returns each version once, where it first comes.
fn versions_in(lines: [Line], age: Size) -> List<Version> {
  claim every version in result { version.age == age and is_version_in(lines, version) }

  tally = Tally.of(lines)
  Set.of(lines)
    .keys()
    .map(line => Version { age, copies: tally.copies(line), in_all: tally.in_all(line), line })
}

// Returns the lines that could be written at the cursor of the open note, the likeliest first.
pub fn History.offers(self, note: [Char], cursor: Size) -> List<Text> {
  require cursor <= note.size

  // No offer has an old dose, or is one more than its note had.
  spec open = lines_of(words.text_of(note))
  claim every offer in result {
    any version in @versions {
      version.line.text == offer
        and is_latest(@notes, version)
        and open.count(line => line.text == offer) < version.copies
        and open.count(line => line.key == version.line.key) < version.in_all
    }
  }

  typed = note[words.indent_end(note[..cursor])..cursor]
  line_end = cursor + (note[cursor..].find('\n') else note.size - cursor)
  if not typed.is_empty() and note[cursor..line_end].any(char => not char.is_space()) { return [] }

  written = Tally.of(lines_of(words.text_of(note)))
  start = unicode.fold_simple(words.text_of(typed))
  var fitting = @versions.filter(version => {
    version.is_due(written) and unicode.fold_simple(version.line.text).starts_with(start)
  })

  // The sort is stable, so ties stay in the order of `versions`.
  above = last_key(lines_of(words.text_of(note[..words.line_start(note[..cursor])])))
  fitting.sort_by(version => @rank(version.line, above))
  fitting.map(version => version.line.text)
}

// The lowest comes first.
fn History.rank(self, line: Line, above: Str) -> (Int, Int) {
  usage = @usages.get(line.key) else panic("every line of the notes is counted")
  (-(usage.after.get(above) else 0), -usage.total)
}

// Offering it once the open note has had its share could double a dose.
fn Version.is_due(self, written: Tally) -> Bool {
  written.copies(@line) < @copies and written.in_all(@line) < @in_all
}

// How often a note has each version, and each line in any version.
type Tally { by_text: Map<Text, Int> = Map(), by_key: Map<Text, Int> = Map() }

fn Tally.of(lines: [Line]) -> Tally {
  claim every text: Text {
    (result.by_text.get(text) else 0) == lines.count(line => line.text == text)
  }

  claim every key: Text {
    (result.by_key.get(key) else 0) == lines.count(line => line.key == key)
  }

  var tally = Tally {}
  for line in lines {
    tally.by_text.increment(line.text)
    tally.by_key.increment(line.key)
  }

  tally
}

fn Tally.copies(self, line: Line) -> Int { @by_text.get(line.text) else 0 }

fn Tally.in_all(self, line: Line) -> Int { @by_key.get(line.key) else 0 }

fn lines_of(text: Str) -> List<Line> {
  trimmed = text.split('\n').map(line => unicode.trim(line)).filter(line => not line.is_empty())
  trimmed.map(line => Line { text: line, key: key_of(line) })
}

// Every number becomes 0, which nothing but a number can be mistaken for.
fn key_of(line: Str) -> Text {
  chars = line.char_list()
  var key = ""
  for at, char in chars {
    if words.splits_number(chars, at) { continue }
    key.push_char(if char.is_digit() { '0' } else { unicode.fold_char(char) })
  }

  key
}

fn has_number(line: Line) -> Bool { line.key.has('0') }
