// The predicted words on the board are compared with a plain model. Its notes are made of whole
// words and gaps, so it never has to find a word in a text, and shares no code with the predictor.
import ./predictor

// `says_spelling` is whether it shows how the word is spelled even at the start of a sentence.
table Word   | text: Str | key: Str | says_spelling: Bool {
  tea        | "tea"     | "tea"    | false
  tea_title  | "Tea"     | "tea"    | false
  tea_upper  | "TEA"     | "tea"    | true
  team       | "team"    | "team"   | false
  top_up     | "top-up"  | "top-up" | false
  zoe        | "Zoë"     | "zoë"    | false
  i_am       | "I'm"     | "i'm"    | true
  i_am_curly | "I’m"     | "i'm"    | true
  two        | "2"       | "2"      | false
  dose       | "2.5"     | "2.5"    | false
  time       | "2:30"    | "2:30"   | false
  thousands  | "2,000"   | "2,000"  | false
  fraction   | "2/3"     | "2/3"    | false
  range      | "2-2.5"   | "2-2.5"  | false
  room       | "T2.1"    | "t2.1"   | false
}

table Gap  | text: Str | ends_sentence: Bool {
  space    | " "       | false
  comma    | ", "      | false
  colon    | ": "      | false
  dash     | " - "     | false
  bracket  | " ("      | false
  stop     | ". "      | true
  question | "? "      | true
  shout    | "!"       | true
  line     | "\n"      | true
}

data Token { word: Word, gap: Gap }
type Tokens = List<Token> where it.size <= 24

// `previous` is none at the start of a sentence.
data Use { previous: Text?, word: Word }

fn written(tokens: [Token]) -> Text {
  tokens.map(token => "{token.word.text}{token.gap.text}").join("")
}

fn previous_key(tokens: [Token]) -> Text? {
  last = try tokens.last()
  if last.gap.ends_sentence { none } else { Text(last.word.key) }
}

fn uses_in(tokens: [Token]) -> List<Use> {
  List.filled_by(tokens.size, at => Use {
    previous: previous_key(tokens[..at]),
    word: tokens[at].word,
  })
}

fn plain_ranking(used: [Use], previous: Text?, typed: Str) -> List<Text> {
  keys = Set.of(used.map(use => Text(use.word.key))).keys().filter(key => key.starts_with(typed))
  ranked = keys.sorted_by(
    key => (
      -used.count(use => use.word.key == key and use.previous == previous),
      -used.count(use => use.word.key == key),
      key[..],
    )
  )
  copy ranked.first_items(5)
}

// No rule says which of two spellings wins a tie, so this returns both.
fn commonest_spellings(used: [Use], key: Str) -> List<Text> {
  seen = used
    .filter(use => use.word.key == key and (use.previous is not none or use.word.says_spelling))
    .map(use => Text(use.word.text))
  most = seen.map(text => seen.count(other => other == text)).max() else return [key]
  seen.filter(text => seen.count(other => other == text) == most)
}

fn first_chars(text: Str, count: Size) -> Text {
  text.char_list()[..count].map(char => "{char}").join("")
}

fn capitalized(word: Str) -> Text { "{word[..1].upper_ascii()}{word[1..]}" }

// Returns the words on the top row, with the cursor after so many characters.
fn offers(others: [Text], text: Str, cursor: Size) -> List<Text> {
  var counts = Counts.new(), current = Note.new(text)
  for other in others { counts.learn(other.char_list()) }
  while current.cursor > cursor { _ = current.apply(:move(:char_back)) }
  rows(:letters, current, counts)[0].filter_map(action => {
    if action is :change(:complete(word)) { some(copy word) } else { none }
  })
}

test "between words, the offers match a plain count" (
  first: Tokens,
  second: Tokens,
  before: Tokens,
  after: Tokens,
) {
  used = uses_in(first) + uses_in(second) + uses_in(before + after)
  previous = previous_key(before)
  wanted = plain_ranking(used, previous, "")

  others = [written(first), written(second)]
  found = offers(others, written(before + after), written(before).char_count())
  expect found.size == wanted.size
  for at, key in wanted {
    spellings = commonest_spellings(used, key)
    expect spellings.any(
      text => found[at] == if previous is none { capitalized(text) } else { text }
    )
  }
}

test "inside a word, the offers match a plain count that leaves it out" (
  other: Tokens,
  before: Tokens,
  current: Token,
  after: Tokens,
) {
  tokens = before + [current] + after
  var used = uses_in(tokens) + uses_in(other)
  _ = used.remove(before.size)
  for size in 1..=current.word.text.char_count() {
    typed = first_chars(current.word.key, size)
    wanted = plain_ranking(used, previous_key(before), typed)
    has_capital = current.word.text[0] is 'A'..='Z'

    found = offers([written(other)], written(tokens), written(before).char_count() + size)
    expect found.size == wanted.size
    for at, key in wanted {
      spellings = commonest_spellings(used, key)
      expect spellings.any(text => found[at] == if has_capital { capitalized(text) } else { text })
    }
  }
}
