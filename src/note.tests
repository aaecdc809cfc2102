// Returns the text, with a bar at the cursor.
fn Note.shown(self) -> Text {
  "{words.text_of(@before_cursor())}|{words.text_of(@after_cursor())}"
}

fn Note.write(edit self, text: Str) {
  for char in text.chars { _ = @apply(:write(char)) }
}

fn after(text: Str, edits: [Edit]) -> Text {
  var note = Note.new(text)
  for wanted in edits { _ = note.apply(wanted) }
  note.shown()
}

test "sentences and lines start with a capital" {
  var note = Note.new("")
  note.write("tea at 8 a.m please. no milk\nlunch")
  expect note.text() == "Tea at 8 a.m please. No milk\nLunch"
}

test "a sentence in brackets starts with a capital" {
  expect after("Tea. (", [:write('n')]) == "Tea. (N|"
  expect after("8 a.m.-", [:write('n')]) == "8 a.m.-n|"
}

test "whatever signs open a sentence, letters and offers agree on its capital" (picks: List<u8>) {
  signs = " (-'+/%,:)".char_list()
  (start, is_new) = each(("", true), ("Tea. ", true), ("Tea\n", true), ("Tea, ", false))
  var note = Note.new(start + words.text_of(picks.map(pick => signs[pick % signs.size])))
  is_flipped = each(false, true)
  if is_flipped { _ = note.apply(:flip_case) }

  wanted = if is_new != is_flipped { "N" } else { "n" }
  expect note.in_case("n") == wanted
  note.write("n")
  expect note.text().ends_with(wanted)
}

test "the case can be flipped for one letter, either way" {
  expect after("Call ", [:flip_case, :write('j'), :write('o')]) == "Call Jo|"
  expect after("e.g. ", [:flip_case, :write('t')]) == "e.g. t|"
  expect after("Call ", [:flip_case, :flip_case, :write('j')]) == "Call j|"
}

test "erasing takes a character or a word from before the cursor" {
  expect after("Zoë", [:erase]) == "Zo|"
  expect after("Cold water. ", [:erase_word]) == "Cold |"
  expect after("- ", [:erase_word]) == "|"
}

test "the cursor moves by characters, words and lines" {
  text = "Tea at 8:30.\n\nNo milk"
  expect after(text, [:move(:char_back)]) == "Tea at 8:30.\n\nNo mil|k"
  expect after(text, [:move(:top), :move(:char_on)]) == "T|ea at 8:30.\n\nNo milk"
  expect after(text, [Edit.move(:word_back); 3]) == "Tea at |8:30.\n\nNo milk"
  expect after(text, [:move(:top), :move(:word_on), :move(:word_on)]) == "Tea at| 8:30.\n\nNo milk"
  expect after(text, [Edit.move(:line_back); 2]) == "Tea at 8:30.\n|\nNo milk"
  expect after(text, [:move(:top), :move(:line_on)]) == "Tea at 8:30.|\n\nNo milk"
  expect after(text, [:move(:line_back), :move(:line_on)]) == "Tea at 8:30.\n\nNo milk|"
  expect after(text, [:move(:top), :move(:end)]) == "Tea at 8:30.\n\nNo milk|"
}

test "text is written and erased at the cursor" {
  expect after("At 8 sharp", [:move(:word_back), :move(:char_back), :erase, :write('9')])
    == "At 9| sharp"
}

test "a predicted word finishes the one that's being typed, with the spaces that it needs" {
  expect after("Ask ma", [:complete("Maria")]) == "Ask Maria |"
  expect after("Tea,", [:complete("milk")]) == "Tea, milk |"
  expect after("Tea", [:move(:top), :complete("Hot")]) == "Hot |Tea"
  expect after("No mi.", [:move(:char_back), :complete("milk")]) == "No milk|."
}

test "punctuation replaces a predicted space, but not one that was chosen" {
  expect after("", [:complete("Tea"), :write('.')]) == "Tea.|"
  expect after("Tea", [:write(' '), :write(':')]) == "Tea :|"
}

test "punctuation replaces a predicted space even if the whole word had been spelled" {
  closing = each('.', '\n', '\'')
  expect after("Tea", [:complete("Tea"), :write(closing)]) == "Tea{closing}|"
}

test "a predicted word has a capital if one is typed or due" {
  expect Note.new(each("", "Tea.", "Tea. ", "Cold W")).in_case("water") == "Water"
  expect Note.new(each("Cold ", "Cold w", "Tea. w")).in_case("water") == "water"
}

test "a prediction saves the presses that spelling would have taken, less its own two" {
  var note = Note.new("")
  note.write("wa")
  _ = note.apply(:complete("Water"))
  expect note.presses_saved() == 6

  // Spelling it out wouldn't have needed that space either.
  note.write(".")
  expect note.presses_saved() == 4
  _ = note.apply(:erase_word)
  expect note.presses_saved() == 0
}

test "erasing a prediction's first letter takes back what that letter saved" {
  var note = Note.new("")
  for wanted in [Edit.complete("Water"), :move(:top), :move(:char_on)] { _ = note.apply(wanted) }
  expect note.presses_saved() == 10
  _ = note.apply(:erase)
  expect note.text() == "ater " and note.presses_saved() == 8
}

test "a line replaces what's before the cursor on its own, and ends with a line end" {
  expect after("Tea.\n  tURN", [:write_line("Turn me.")]) == "Tea.\nTurn me.\n|"
  expect after("Turn me.", [:move(:top), :write_line("Tea.")]) == "Tea.\n|Turn me."
  expect after("T\nRest", [:move(:top), :move(:line_on), :write_line("Tea")]) == "Tea\n|\nRest"
}

test "a line keeps its case, and cancels Capital" {
  expect after("", [:write_line("e.g. tea")]) == "e.g. tea\n|"
  expect after("", [:flip_case, :write_line("Tea"), :write('n')]) == "Tea\nN|"
}

test "a line saves presses for the characters that it adds, until they're erased" {
  var note = Note.new(each("give 1", " give 1"))
  _ = note.apply(:write_line("Give 10 ml at 20:30."))
  expect note.presses_saved() == 28
  _ = note.apply(:erase)
  expect note.presses_saved() == 26
}

test "a word that was predicted at the start of a line keeps its own saving" {
  var note = Note.new("")
  for wanted in [Edit.complete("Call"), :write_line("Call Zoë.")] { _ = note.apply(wanted) }
  expect note.presses_saved() == 8 + 8
}

test "editing a chosen line loses none of its spaces" {
  sign = each('.', ',', '-', '/', '\'', '\n')
  start = each<List<Edit>>([], [:complete("Take"), :complete("2")])
  edits = [Edit.write_line("Take 2 5mg"), :move(:word_back), :write(sign)]
  expect after("", start + edits) == "Take 2 {sign}|5mg\n"
}

test "an edit that changes nothing leaves nothing to undo" {
  var note = Note.new("")
  expect not note.apply(each(Edit.erase, Edit.erase_word, Edit.move(:end))) and not note.undo()
}

test "undo goes back through every earlier state" (text: Text, steps: List<Edit?>) {
  var note = Note.new(text), earlier = List<Note>()
  for step in steps {
    if step is some(wanted) {
      before = copy note
      if note.apply(wanted) { earlier.push(before) } else { expect note == before }
    } else if earlier.pop() is some(before) {
      expect note.undo() and note == before
    }
  }

  while note.undo() {}
  expect note == Note.new(text)
}
