// Counts which word the writer uses after which, and ranks words by those counts.
import unicode
import ./words { Span }

pub const max_offers = 5

// Stands for the previous word at the start of a sentence.
const no_word = ""

// How often a word came after each other word, and how often it had each spelling.
data Usage { after: Map<Text, Size> = Map(), total: Size = 0, spellings: Map<Text, Size> = Map() }

// Words are filed under `key_of`, so capitals make no difference to a count.
pub type Counts { usages: Map<Text, Usage> = Map() }

pub fn Counts.new() -> Counts { Counts {} }

// Counts every word of a note, apart from one that overlaps `unfinished`.
pub fn Counts.learn(edit self, text: [Char], unfinished: Span = Span { start: 0, end: 0 }) {
  var previous = Text(no_word), gap_start = 0
  for span in words.spans(text) {
    if words.has_sentence_end(text[gap_start..span.start]) { previous = no_word }
    spelling = words.text_of(text[span.start..span.end])
    if span.end <= unfinished.start or span.start >= unfinished.end { @count(previous, spelling) }
    (previous, gap_start) = (key_of(spelling), span.end)
  }
}

fn Counts.count(edit self, previous: Str, spelling: Str) {
  edit usage = @usages.get_or_insert_by(key_of(spelling), () => Usage {})
  usage.after.get_or_insert(previous, 0) += 1
  usage.total += 1
  if previous != no_word or has_own_capitals(spelling) {
    usage.spellings.get_or_insert(spelling, 0) += 1
  }
}

// Returns the likeliest words to write at the cursor, the best first. It reads nothing but the
// other notes and the text as it now stands, so a choice that was undone can leave no trace.
pub fn predict(other_notes: Counts, text: [Char], cursor: Size) -> List<Text> {
  require cursor <= text.size

  start = words.unfinished_start(text[..cursor])
  var this_note = Counts {}
  this_note.learn(text, Span { start, end: cursor })

  typed = key_of(words.text_of(text[start..cursor]))
  best = rank(other_notes, this_note, previous_word(text[..start]), typed)
  best.map(word => usual_spelling(other_notes, this_note, word))
}

// Ties go to the word that's used more anywhere, and then by the alphabet.
fn rank(others: Counts, current: Counts, previous: Str, typed: Str) -> List<Text> {
  claim result.size <= max_offers
  claim every word in result { is_match(others, current, typed, word) }
  claim every at in 1..result.size {
    pair_count(others, current, previous, result[at - 1])
      >= pair_count(others, current, previous, result[at])
  }

  // A word is left out only if the row is full of words that were used at least as often.
  claim every word: Text {
    if is_match(others, current, typed, word) and not result.has(word) {
      result.size == max_offers and every offer in result {
        pair_count(others, current, previous, offer) >= pair_count(others, current, previous, word)
      }
    }
  }

  var known = others.usages.keys().filter(word => word.starts_with(typed))
  known += current.usages.keys()
    .filter(word => word.starts_with(typed) and not others.usages.has(word))

  var candidates = known.map(word => Candidate {
    uses_after: others.uses_after(previous, word) + current.uses_after(previous, word),
    uses: others.uses(word) + current.uses(word),
    word,
  })

  prove every word: Text {
    if is_match(others, current, typed, word) { known.has(word) }
  }

  prove every word in known {
    any each in candidates { each.word == word }
  }

  candidates.sort_by(each => (-each.uses_after, -each.uses, each.word[..]))

  prove every each in candidates {
    each.uses_after == pair_count(others, current, previous, each.word)
  }

  prove every i in 0..candidates.size {
    every j in i..candidates.size { candidates[i].uses_after >= candidates[j].uses_after }
  }

  best = candidates.first_items(max_offers).map(each => each.word)
  prove every i in 0..candidates.size {
    best.has(candidates[i].word)
      or (best.size == max_offers and every offer in best {
        pair_count(others, current, previous, offer) >= candidates[i].uses_after
      })
  }

  best
}

spec fn is_match(others: Counts, current: Counts, typed: Str, word: Str) -> Bool {
  (others.usages.has(word) or current.usages.has(word)) and word.starts_with(typed)
}

spec fn pair_count(others: Counts, current: Counts, previous: Str, word: Str) -> Int {
  (others.usages.get(word)?.after.get(previous) else 0)
    + (current.usages.get(word)?.after.get(previous) else 0)
}

data Candidate { word: Text, uses_after: Int, uses: Int }

fn Counts.uses_after(self, previous: Str, word: Str) -> Size {
  usage = @usages.get(word) else return 0
  usage.after.get(previous) else 0
}

fn Counts.uses(self, word: Str) -> Size { @usages.get(word)?.total else 0 }

fn previous_word(before: [Char]) -> Text {
  last = words.spans(before).last() else return no_word
  if words.has_sentence_end(before[last.end..]) { return no_word }
  key_of(words.text_of(before[last.start..last.end]))
}

fn key_of(spelling: Str) -> Text { unicode.lower(spelling).replace("’", "'") }

// The capital that starts a sentence says nothing about a word, but those in GP and I'm do.
fn has_own_capitals(spelling: Str) -> Bool {
  spelling == "I"
    or spelling.starts_with("I'")
    or spelling.starts_with("I’")
    or spelling.char_list()[1..].any(char => unicode.is_upper(char))
}

fn usual_spelling(others: Counts, current: Counts, word: Str) -> Text {
  var totals = Map<Text, Int>()
  for usage in [others.usages.get(word), current.usages.get(word)] {
    found = usage else continue
    for spelling, count in found.spellings { totals.get_or_insert(spelling, 0) += count }
  }

  totals.entry_list().max_by(entry => entry.value)?.key else word
}
