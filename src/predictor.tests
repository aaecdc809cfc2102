fn offers(notes: [Str], text: Str) -> List<Text> {
  var counts = Counts.new()
  for note in notes { counts.learn(note.char_list()) }
  predict(counts, text.char_list(), text.char_count())
}

test "use after the previous word outranks use elsewhere" {
  notes = ["Cold milk. Cold water. Cold water. Tea, tea, tea, tea and more tea."]
  expect offers(notes, "Some cold ") == ["water", "milk", "tea", "cold", "and"]
}

test "typed letters narrow the words, whatever their case" {
  expect offers(["Warm water, then wash. Tea."], "Warm WA") == ["water", "warm", "wash"]
  expect offers(["Tea."], "x").is_empty() and offers([], "").is_empty()
}

test "a pair never spans two sentences, lines or notes" {
  notes = each<List<Str>>(["Aa. Zz"], ["Aa\nZz"], ["Aa", "Zz"])
  expect offers(notes, "Aa ") == ["aa", "zz"]
  expect offers(["Aa, zz"], "Aa ") == ["zz", "aa"]
}

test "a sentence starts with the words that have started one before" {
  expect offers(["Please wash, wash, wash."], "Wash. Please. ") == ["please", "wash"]
}

test "this note's words count once they're finished" {
  expect offers([], "Baclofen then ba") == ["baclofen"]
  expect offers([], "Baclo").is_empty()

  // The cursor is after "Ba".
  expect predict(Counts.new(), "Baclofen bath".char_list(), 2) == ["bath"]
}

test "a dose is offered whole" { expect offers(["Give 2.5 ml"], "Give ")[0] == "2.5" }

test "a fraction or a separate accent in an old note isn't cut off its word" {
  word = each("1½", "Rene\u{301}e")
  expect offers(["Give {word} tea"], "Give ")[0] == word
}

test "a word is offered as it's usually spelled" {
  expect offers(["Ask Maria. Ask Maria. Ask maria."], "m") == ["Maria"]
  expect offers(["GP first. I go. Then rest."], "So ") == ["first", "go", "GP", "I", "rest"]
  expect offers(["Don’t go"], "So don'") == ["don't"]
}

// With so few tokens, pairs repeat and counts tie.
table Token | text: Str {
  tea       | "tea"
  team      | "team"
  to        | "to"
  milk      | "milk"
  more      | "more"
  no        | "no"
  warm      | "warm"
  stop      | "."
}

// Counts straight from the tokens, as the spec puts it.
fn plain_offers(notes: [List<Token>], previous: Token, typed: Str) -> List<Text> {
  var pairs = List<(Token, Token)>()
  for note in notes {
    for at, token in note {
      pairs.push((if at == 0 { :stop } else { note[at - 1] }, token))
    }
  }

  used = Token.all.filter(token => token != :stop and pairs.any(pair => pair.1 == token))
  ranked = used
    .filter(token => token.text.starts_with(typed))
    .sorted_by(
      token => (
        -pairs.count(pair => pair == (previous, token)),
        -pairs.count(pair => pair.1 == token),
        token.text,
      )
    )
  ranked.first_items(5).map(token => Text(token.text))
}

fn written(tokens: [Token]) -> Text { tokens.map(token => "{token.text} ").join("") }

test "the offers match a plain count" (
  first: List<Token>,
  second: List<Token>,
  current: List<Token>,
) {
  typed = each("", "t", "tea", "m")
  expect offers([written(first), written(second)], written(current) + typed)
    == plain_offers([first, second, current], current.last() else :stop, typed)
}
