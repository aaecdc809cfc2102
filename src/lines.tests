// The notes are the latest first. A bar in the open note marks the cursor, or else it's at the end.
fn offers(notes: [Text?], open: Str = "") -> List<Text> {
  (before, after) = open.cut('|')
  History.new(notes).offers("{before}{after else ""}".char_list(), before.char_count())
}

test "a line is offered once, as it's written, without the spaces at its ends" {
  expect offers(["\n  Call  Zoë. \t\n \u{a0}\nCall  Zoë.\nrest"]) == ["Call  Zoë.", "rest"]
  expect offers([]).is_empty() and offers(["", " \n"]).is_empty()
}

test "only the latest note's versions of a line are offered" {
  number = each("2", "2.5", "1,000", "8:30", "1/2", "2-2.5")
  expect offers(["Give 5 ml.\nGive 7 ml.", "GIVE {number} mL."]) == ["Give 5 ml.", "Give 7 ml."]
  expect offers(["οδός", "ΟΔΌΣ"]) == ["οδός"]
}

test "lines that differ in anything else are different lines" {
  other =
    each("Give ml.", "Give 2..5 ml.", "Give 2 5 ml.", "Give -5 ml.", "Give # ml.", "Give 5 ml")
  expect offers(["Give 5 ml.", other]) == ["Give 5 ml.", other]
}

test "no number is offered from before a note that couldn't be read" {
  expect offers(["Wake at 8.", none, "Give 5 ml.\nTea."]) == ["Wake at 8.", "Tea."]
}

test "a version is left out once the open note has it as often" {
  day = "Give 5 ml.\nGive 10 ml.\nGive 5 ml."
  expect offers([day], "Give 10 ml. \n") == ["Give 5 ml."]
  expect offers([day], "Give 5 ml.\n") == ["Give 5 ml.", "Give 10 ml."]
  expect offers([day], "Give 5 ml.\n|Give 5 ml.") == ["Give 10 ml."]
}

test "a line is left out once the open note has as many versions of it" {
  expect offers(["Give 5 ml.\nGive 10 ml."], "give 6 ml.\n") == ["Give 5 ml.", "Give 10 ml."]
  expect offers(["Give 5 ml.\nGive 10 ml."], "give 6 ml.\nGive 7 ml.\n").is_empty()
}

test "what's before the cursor on its line narrows the lines, whatever its case" {
  day = "Give 1 tablet.\nGive 10 ml.\nÉtirements."
  expect offers([day], "Tea.\ngIVE 1") == ["Give 1 tablet.", "Give 10 ml."]
  expect offers([day], each("Give 1 ", "  Give 1 ")) == ["Give 1 tablet."]
  expect offers([day], "é") == ["Étirements."] and offers([day], "Give 2").is_empty()
}

test "no line is offered in the middle of another" {
  expect offers(["Turn me."], each("T|ea", "Turn| over")).is_empty()
  expect offers(["Turn me."], each("|Tea", " |Tea", "T|\nTea", "T| ")) == ["Turn me."]
}
