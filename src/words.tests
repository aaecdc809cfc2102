fn words_in(text: Str) -> List<Text> {
  chars = text.char_list()
  spans(chars).map(span => text_of(chars[span.start..span.end]))
}

fn unfinished(text: Str) -> Text {
  chars = text.char_list()
  text_of(chars[unfinished_start(chars)..])
}

test "doses, times and contractions are single words" {
  expect words_in("Give 2.5 ml at 8:30.") == ["Give", "2.5", "ml", "at", "8:30"]
  expect words_in("Don't call Zoë, check-up") == ["Don't", "call", "Zoë", "check-up"]
  expect words_in("- tea,milk: 'hot'.So") == ["tea", "milk", "hot", "So"]
  expect words_in("").is_empty() and words_in(" -- ").is_empty()
}

test "no number, and no letter in either of its Unicode forms, breaks a word" {
  for code in 0..0x20000 {
    char = Char.of(u32(code)) else continue
    if unicode.category(char).label[0] is not 'L' | 'N' { continue }
    for word in ["a{char}", unicode.nfd("a{char}")] { expect words_in(word) == [word] }
  }
}

test "a picture isn't a word" { expect words_in("❤\u{fe0f} 👍").is_empty() }

test "a word is unfinished until something ends it" {
  expect unfinished("cold wa") == "wa"
  expect unfinished("don'") == "don'" and unfinished("at 8:") == "8:"
  expect unfinished("at 8,") == "8," and unfinished("Give 2.") == "2."
  expect unfinished(each("", "cold ", "cold.", "at 8, ", "at 8..", "note:", "a -")) == ""
}

test "a sentence starts after a full stop or on a new line" {
  expect starts_sentence(each("", "Tea. ", "Tea?", "Tea\n", "Tea\n- ").char_list())
  expect not starts_sentence(each("Tea ", "Tea, ", "Give 2.5 ", "Lunch: ").char_list())
}
