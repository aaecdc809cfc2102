// Counts which word the writer uses after which, and ranks words by those counts.
import unicode
import ./words { Span }

pub const max_offers = 5

// Stands for the previous word at the start of a sentence.
const no_word = ""

// How often a word came after each other word, and how often it had each spelling.
data Usage { after: Map<Text, Size> = Map(), total: Size = 0, spellings: Map<Text, Size> = Map() }

// Words are filed under `key_of`, so capitals make no difference to a count.
pub type Counts { usages: Map<Text, Usage> = Map() }
  // Only a word that's been used is known.
  claim every _, usage in @usages { usage.total > 0 }

pub fn Counts.new() -> Counts { Counts {} }

// Counts every word of a note, apart from one that overlaps `unfinished`.
pub fn Counts.learn(edit self, text: [Char], unfinished: Span = Span { start: 0, end: 0 }) {
  spec all = words.spans(text)
  claim every word: Text {
    @uses(word) == (old self).uses(word) + times_used(text, all, unfinished, all.size, word)
  }

  claim every word: Text {
    every other: Text {
      @uses_after(other, word)
        == (old self).uses_after(other, word)
          + times_after(text, all, unfinished, all.size, other, word)
    }
  }

  spans = words.spans(text)
  var previous = Text(no_word), gap_start = 0
  for at, span in spans {
    // The words so far have been counted.
    invariant every word: Text {
      @uses(word) == (old self).uses(word) + times_used(text, spans, unfinished, at, word)
    }

    invariant every word: Text {
      every other: Text {
        @uses_after(other, word)
          == (old self).uses_after(other, word)
            + times_after(text, spans, unfinished, at, other, word)
      }
    }

    // The loop carries the last word, and where it ended.
    invariant if at == 0 {
      previous == no_word
    } else {
      key_at(text, spans[at - 1]) == previous and gap_start == spans[at - 1].end
    }

    if words.has_sentence_end(text[gap_start..span.start]) { previous = no_word }
    spelling = words.text_of(text[span.start..span.end])
    key = key_of(spelling)
    prove key_at(text, span) == key
    prove every other: Text { follows(text, spans, at, other) == (other == previous) }
    prove every word: Text {
      is_use(text, spans, unfinished, at, word)
        == (word == key and (span.end <= unfinished.start or span.start >= unfinished.end))
    }

    if span.end <= unfinished.start or span.start >= unfinished.end {
      @count(previous, key, spelling)
    }

    (previous, gap_start) = (key, span.end)
  }
}

fn Counts.count(edit self, previous: Str, key: Str, spelling: Str) {
  claim every word: Text {
    @uses(word) == (old self).uses(word) + if word == key { 1 } else { 0 }
  }

  claim every word: Text {
    every other: Text {
      @uses_after(other, word)
        == (old self).uses_after(other, word)
          + if word == key and other == previous { 1 } else { 0 }
    }
  }

  edit usage = @usages.get_or_insert_by(key, () => Usage {})
  usage.after.get_or_insert(previous, 0) += 1
  usage.total += 1
  if previous != no_word or has_own_capitals(spelling) {
    usage.spellings.get_or_insert(spelling, 0) += 1
  }
}

// Returns the likeliest words to write at the cursor, the best first. It reads nothing but the
// other notes and the text as it now stands, so a choice that was undone can leave no trace.
pub fn predict(others: Counts, text: [Char], cursor: Size) -> List<Text> {
  require cursor <= text.size

  spec word_start = words.unfinished_start(text[..cursor])
  spec current = counts_of(text, Span { start: word_start, end: cursor })
  spec ranked = rank(
    others,
    current,
    previous_word(text[..word_start]),
    key_of(words.text_of(text[word_start..cursor])),
  )
  claim result.size == if words.splits_number(text, cursor) { 0 } else { ranked.size }
  claim every at, word in result { word == usual_spelling(others, current, ranked[at]) }

  // A word replaces only what's before the cursor, so here it would leave half a dose behind.
  if words.splits_number(text, cursor) { return [] }

  start = words.unfinished_start(text[..cursor])
  this_note = counts_of(text, Span { start, end: cursor })
  typed = key_of(words.text_of(text[start..cursor]))
  best = rank(others, this_note, previous_word(text[..start]), typed)
  best.map(word => usual_spelling(others, this_note, word))
}

fn counts_of(text: [Char], unfinished: Span) -> Counts {
  spec all = words.spans(text)
  claim every word: Text {
    result.uses(word) == times_used(text, all, unfinished, all.size, word)
  }

  claim every word: Text {
    every other: Text {
      result.uses_after(other, word) == times_after(text, all, unfinished, all.size, other, word)
    }
  }

  var counts = Counts {}
  counts.learn(text, unfinished)
  counts
}

fn rank(others: Counts, current: Counts, previous: Str, typed: Str) -> List<Text> {
  claim result.size <= max_offers
  claim every word in result { is_match(others, current, typed, word) }
  claim every at in 1..result.size {
    outranks(others, current, previous, result[at - 1], result[at])
  }

  // A word is left out only if the row is full of words that outrank it.
  claim every word: Text {
    if is_match(others, current, typed, word) and not result.has(word) {
      result.size == max_offers
        and every offer in result { outranks(others, current, previous, offer, word) }
    }
  }

  var known = others.usages.keys().filter(word => word.starts_with(typed))
  known += current.usages.keys()
    .filter(word => word.starts_with(typed) and not others.usages.has(word))

  var candidates = known.map(word => Candidate {
    uses_after: others.uses_after(previous, word) + current.uses_after(previous, word),
    uses: others.uses(word) + current.uses(word),
    word,
  })

  prove every word: Text {
    if is_match(others, current, typed, word) { known.has(word) }
  }

  prove every word in known {
    any each in candidates { each.word == word }
  }

  prove known.all_distinct(word => word)
  prove candidates.all_distinct(each => each.word)

  candidates.sort_by(each => (-each.uses_after, -each.uses, each.word[..]))

  prove candidates.all_distinct(each => each.word)
  prove every each in candidates {
    each.uses_after == pair_count(others, current, previous, each.word)
      and each.uses == others.uses(each.word) + current.uses(each.word)
  }

  prove every i in 0..candidates.size {
    every j in i + 1..candidates.size {
      outranks(others, current, previous, candidates[i].word, candidates[j].word)
    }
  }

  best = candidates.first_items(max_offers).map(each => each.word)
  prove every i in 0..candidates.size {
    best.has(candidates[i].word)
      or (best.size == max_offers and every offer in best {
        outranks(others, current, previous, offer, candidates[i].word)
      })
  }

  best
}

// Ties go to the word that's used more anywhere, and then by the alphabet.
spec fn outranks(others: Counts, current: Counts, previous: Str, word: Str, rival: Str) -> Bool {
  lead = pair_count(others, current, previous, word) - pair_count(others, current, previous, rival)
  lead_anywhere = others.uses(word) + current.uses(word) - others.uses(rival) - current.uses(rival)
  lead > 0 or (lead == 0 and (lead_anywhere > 0 or (lead_anywhere == 0 and word < rival)))
}

spec fn is_match(others: Counts, current: Counts, typed: Str, word: Str) -> Bool {
  (others.usages.has(word) or current.usages.has(word)) and word.starts_with(typed)
}

spec fn pair_count(others: Counts, current: Counts, previous: Str, word: Str) -> Int {
  (others.usages.get(word)?.after.get(previous) else 0)
    + (current.usages.get(word)?.after.get(previous) else 0)
}

data Candidate { word: Text, uses_after: Int, uses: Int }

fn Counts.uses_after(self, previous: Str, word: Str) -> Size {
  usage = @usages.get(word) else return 0
  usage.after.get(previous) else 0
}

fn Counts.uses(self, word: Str) -> Size { @usages.get(word)?.total else 0 }

fn previous_word(before: [Char]) -> Text {
  claim key_before(before, words.spans(before).last(), before.size) == result

  last = words.spans(before).last() else return no_word
  if words.has_sentence_end(before[last.end..]) { return no_word }
  key_of(words.text_of(before[last.start..last.end]))
}

fn key_of(spelling: Str) -> Text { unicode.lower(spelling).replace("’", "'") }

// The capital that starts a sentence says nothing about a word, but those in GP and I'm do.
fn has_own_capitals(spelling: Str) -> Bool {
  spelling == "I"
    or spelling.starts_with("I'")
    or spelling.starts_with("I’")
    or spelling.char_list()[1..].any(char => unicode.is_upper(char))
}

fn usual_spelling(others: Counts, current: Counts, word: Str) -> Text {
  var totals = Map<Text, Int>()
  for usage in [others.usages.get(word), current.usages.get(word)] {
    found = usage else continue
    for spelling, count in found.spellings { totals.get_or_insert(spelling, 0) += count }
  }

  totals.entry_list().max_by(entry => entry.value)?.key else word
}

// How many of the first `done` words are `word`.
spec fn times_used(text: [Char], spans: [Span], unfinished: Span, done: Int, word: Text) -> Int {
  range_list(0, done).count(at => is_use(text, spans, unfinished, at, word))
}

// How many of those come after `previous`.
spec fn times_after(
  text: [Char],
  spans: [Span],
  unfinished: Span,
  done: Int,
  previous: Text,
  word: Text,
) -> Int {
  if done <= 0 { return 0 }
  is_pair =
    is_use(text, spans, unfinished, done - 1, word) and follows(text, spans, done - 1, previous)
  times_after(text, spans, unfinished, done - 1, previous, word) + if is_pair { 1 } else { 0 }
}

spec fn is_use(text: [Char], spans: [Span], unfinished: Span, at: Int, word: Text) -> Bool {
  opaque
  span = spans.get(at) else return false
  key_at(text, span) == word and not (span.start < unfinished.end and unfinished.start < span.end)
}

spec fn follows(text: [Char], spans: [Span], at: Int, previous: Text) -> Bool {
  opaque
  spans.get(at) is some(span) and key_before(text, spans.get(at - 1), span.start) == previous
}

// What a word at `start` comes after, if `last` is the word before it.
spec fn key_before(text: [Char], last: Span?, start: Int) -> Text? {
  span = last else return Text(no_word)
  if not span.end <= start <= text.size { return none }
  ends_sentence = text[span.end..start].any(char => char is '.' | '?' | '!' | '\n')
  if ends_sentence { Text(no_word) } else { key_at(text, span) }
}

// Only claims call this. It's optional so that they needn't prove that it returns.
fn key_at(text: [Char], span: Span) -> Text? {
  if not span.start <= span.end <= text.size { return none }
  key_of(words.text_of(text[span.start..span.end]))
}
