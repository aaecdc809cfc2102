// The predicted words on the board are compared with a plain model. Its notes are made of whole
// words and gaps, so it never has to find a word in a text, and shares no code with the predictor.
import ./predictor

// `says_spelling` is whether it shows how the word is spelled even at the start of a sentence.
// `number_start` is where the number that ends it begins.
table Word   | text: Str | key: Str | says_spelling: Bool | number_start: Int? {
  tea        | "tea"     | "tea"    | false               | none
  tea_title  | "Tea"     | "tea"    | false               | none
  tea_upper  | "TEA"     | "tea"    | true                | none
  team       | "team"    | "team"   | false               | none
  top_up     | "top-up"  | "top-up" | false               | none
  zoe        | "Zoë"     | "zoë"    | false               | none
  i_am       | "I'm"     | "i'm"    | true                | none
  i_am_curly | "I’m"     | "i'm"    | true                | none
  two        | "2"       | "2"      | false               | 0
  dose       | "2.5"     | "2.5"    | false               | 0
  time       | "2:30"    | "2:30"   | false               | 0
  thousands  | "2,000"   | "2,000"  | false               | 0
  fraction   | "2/3"     | "2/3"    | false               | 0
  range      | "2-2.5"   | "2-2.5"  | false               | 0
  room       | "T2.1"    | "t2.1"   | false               | 1
}

table Gap  | text: Str | ends_sentence: Bool {
  space    | " "       | false
  comma    | ", "      | false
  colon    | ": "      | false
  dash     | " - "     | false
  bracket  | " ("      | false
  stop     | ". "      | true
  question | "? "      | true
  shout    | "!"       | true
  line     | "\n"      | true
}

data Token { word: Word, gap: Gap }
type Tokens = List<Token> where it.size <= 24

// `previous` is none at the start of a sentence.
data Use { previous: Text?, word: Word }

fn written(tokens: [Token]) -> Text {
  tokens.map(token => "{token.word.text}{token.gap.text}").join("")
}

fn previous_key(tokens: [Token]) -> Text? {
  last = try tokens.last()
  if last.gap.ends_sentence { none } else { Text(last.word.key) }
}

fn uses_in(tokens: [Token]) -> List<Use> {
  List.filled_by(tokens.size, at => Use {
    previous: previous_key(tokens[..at]),
    word: tokens[at].word,
  })
}

fn plain_ranking(used: [Use], previous: Text?, typed: Str) -> List<Text> {
  keys = Set.of(used.map(use => Text(use.word.key))).keys().filter(key => key.starts_with(typed))
  ranked = keys.sorted_by(
    key => (
      -used.count(use => use.word.key == key and use.previous == previous),
      -used.count(use => use.word.key == key),
      key[..],
    )
  )
  copy ranked.first_items(5)
}

// No rule says which of two spellings wins a tie, so this returns both.
fn commonest_spellings(used: [Use], key: Str) -> List<Text> {
  seen = used
    .filter(use => use.word.key == key and (use.previous is not none or use.word.says_spelling))
    .map(use => Text(use.word.text))
  most = seen.map(text => seen.count(other => other == text)).max() else return [key]
  seen.filter(text => seen.count(other => other == text) == most)
}

fn first_chars(text: Str, count: Size) -> Text {
  text.char_list()[..count].map(char => "{char}").join("")
}

fn capitalized(word: Str) -> Text { "{word[..1].upper_ascii()}{word[1..]}" }

// Returns the words on the top row, with the cursor after so many characters.
fn offers(others: [Text], text: Str, cursor: Size) -> List<Text> {
  var counts = Counts.new(), current = Note.new(text)
  for other in others { counts.learn(other.char_list()) }
  while current.cursor > cursor { _ = current.apply(:move(:char_back)) }
  Board { words: Frozen.of(counts) }.rows(current)[0].filter_map(action => {
    if action is :change(:complete(word)) { some(copy word) } else { none }
  })
}

test "between words, the offers match a plain count" (
  first: Tokens,
  second: Tokens,
  before: Tokens,
  after: Tokens,
) {
  used = uses_in(first) + uses_in(second) + uses_in(before + after)
  previous = previous_key(before)
  wanted = plain_ranking(used, previous, "")

  others = [written(first), written(second)]
  found = offers(others, written(before + after), written(before).char_count())
  expect found.size == wanted.size
  for at, key in wanted {
    spellings = commonest_spellings(used, key)
    expect spellings.any(
      text => found[at] == if previous is none { capitalized(text) } else { text }
    )
  }
}

test "inside a word, the offers match a plain count that leaves it out" (
  other: Tokens,
  before: Tokens,
  current: Token,
  after: Tokens,
) {
  tokens = before + [current] + after
  var used = uses_in(tokens) + uses_in(other)
  _ = used.remove(before.size)
  for size in 1..=current.word.text.char_count() {
    typed = first_chars(current.word.key, size)
    is_in_number =
      current.word.number_start is some(start) and start < size < current.word.text.size
    wanted = if is_in_number {
      List<Text>()
    } else {
      plain_ranking(used, previous_key(before), typed)
    }

    has_capital = current.word.text[0] is 'A'..='Z'

    found = offers([written(other)], written(tokens), written(before).char_count() + size)
    expect found.size == wanted.size
    for at, key in wanted {
      spellings = commonest_spellings(used, key)
      expect spellings.any(text => found[at] == if has_capital { capitalized(text) } else { text })
    }
  }
}

test "no word is offered between two characters of a number" {
  for cursor in 0..=12 {
    expect offers(["Give 2.5 ml, 2.75 ml or 2 ml"], "Give 2.75 ml", cursor).is_empty()
      == [6, 7, 8].has(cursor)
  }
}

test "a sign that isn't between two digits is no part of a number" {
  expect offers(["At 8:30"], each("At 8.", "At 8, 9", "At 8--9", "At 8am"), 4) == ["8:30"]
}
