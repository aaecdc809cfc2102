// The notes are the latest first. A bar in the open note marks the cursor, or else it's at the end.
fn offers(notes: [Text?], open: Str = "") -> List<Text> {
  (before, after) = open.cut('|')
  History.new(notes).offers("{before}{after else ""}".char_list(), before.char_count())
}

test "a line is offered once, as it's written, without the spaces at its ends" {
  expect offers(["\n  Call  Zoë. \t\n \u{a0}\nCall  Zoë.\nrest"]) == ["Call  Zoë.", "rest"]
  expect offers([]).is_empty() and offers(["", " \n"]).is_empty()
}

test "only the latest note's versions of a line are offered" {
  number = each("2", "2.5", "1,000", "8:30", "1/2", "2-2.5")
  expect offers(["Give 5 ml.\nGive 7 ml.", "GIVE {number} mL."]) == ["Give 5 ml.", "Give 7 ml."]
  expect offers(["οδός", "ΟΔΌΣ"]) == ["οδός"]
}

test "lines that differ in anything else are different lines" {
  other =
    each("Give ml.", "Give 2..5 ml.", "Give 2 5 ml.", "Give -5 ml.", "Give # ml.", "Give 5 ml")
  expect offers(["Give 5 ml.", other]) == ["Give 5 ml.", other]
}

test "no number is offered from before a note that couldn't be read" {
  expect offers(["Wake at 8.", none, "Give 5 ml.\nTea."]) == ["Wake at 8.", "Tea."]
}

test "a version is left out once the open note has it as often" {
  day = "Give 5 ml.\nGive 10 ml.\nGive 5 ml."
  expect offers([day], "Give 10 ml. \n") == ["Give 5 ml."]
  expect offers([day], "Give 5 ml.\n") == ["Give 5 ml.", "Give 10 ml."]
  expect offers([day], "Give 5 ml.\n|Give 5 ml.") == ["Give 10 ml."]
}

test "a line is left out once the open note has as many versions of it" {
  expect offers(["Give 5 ml.\nGive 10 ml."], "give 6 ml.\n") == ["Give 5 ml.", "Give 10 ml."]
  expect offers(["Give 5 ml.\nGive 10 ml."], "give 6 ml.\nGive 7 ml.\n").is_empty()
}

test "what's before the cursor on its line narrows the lines, whatever its case" {
  day = "Give 1 tablet.\nGive 10 ml.\nÉtirements."
  expect offers([day], "Tea.\ngIVE 1") == ["Give 1 tablet.", "Give 10 ml."]
  expect offers([day], each("Give 1 ", "  Give 1 ")) == ["Give 1 tablet."]
  expect offers([day], "é") == ["Étirements."] and offers([day], "Give 2").is_empty()
}

test "no line is offered in the middle of another" {
  expect offers(["Turn me."], each("T|ea", "Turn| over")).is_empty()
  expect offers(["Turn me."], each("|Tea", " |Tea", "T|\nTea", "T| ")) == ["Turn me."]
}

test "the line that most often came after the one above is first" {
  notes: List<Text?> = ["Tea.\nTea.\nGive 5 ml.\n\nRest.", "give 2 ml.\nRest.\nGive 3 ml.\nWash."]
  expect offers(notes, each("GIVE 9 ML.\n", "Give 9 ml. \n\n \n")) == ["Rest.", "Wash.", "Tea."]
  expect offers(notes, each("", "\n")) == ["Give 5 ml.", "Tea.", "Rest.", "Wash."]
}

test "ties go to more use, then to the later note, and then to the first in it" {
  expect offers(["D\nC", "B\nA", "A"], "New\n") == ["A", "D", "C", "B"]
}

// The offers are compared with a plain model. It's told which lines are versions of one another, so
// it never has to find a number or a line in a text.
table Sample | text: Str             | family: Str {
  five       | "Give 5 ml at 8."     | "dose"
  five_small | "give 5 ml at 8."     | "dose"
  half       | "Give 2.5 ml at 8."   | "dose"
  ten        | "Give 10 ml at 8:30." | "dose"
  drops      | "Give 5 drops."       | "drops"
  range      | "Give 1-2 drops."     | "drops"
  turn       | "Turn me."            | "turn"
  turn_upper | "TURN ME."            | "turn"
  tea        | "Tea."                | "tea"
  soup       | "Soup."               | "soup"
  wash       | "Wash."               | "wash"
}

table Ending | text: Str {
  plain      | "\n"
  padded     | " \n\t"
  spaced     | "\n \n\n"
}

type Day = List<Sample> where it.size <= 8
type Days = List<Day> where it.size <= 6

fn written(day: [Sample], ending: Ending) -> Text {
  day.map(sample => "{sample.text}{ending.text}").join("")
}

fn kin(day: [Sample], sample: Sample) -> Int { day.count(other => other.family == sample.family) }

fn times_after(day: [Sample], above: Sample?, sample: Sample) -> Int {
  var times = 0
  for at, other in day {
    if other.family == sample.family and day.get(at - 1)?.family == above?.family { times += 1 }
  }

  times
}

fn plain_offers(days: [Day], open: [Sample], above: Sample?, typed: Str) -> List<Text> {
  var ranked = List<((Int, Int, Int, Int), Sample)>()
  for sample in Sample.all {
    age = days.find_where(day => kin(day, sample) > 0) else continue
    place = days[age].find(sample) else continue
    if open.count(other => other == sample) >= days[age].count(other => other == sample) {
      continue
    }

    if kin(open, sample) >= kin(days[age], sample) { continue }
    if not sample.text.lower_ascii().starts_with(typed.lower_ascii()) { continue }

    follows = days.sum(day => times_after(day, above, sample))
    ranked.push(((-follows, -days.sum(day => kin(day, sample)), age, place), sample))
  }

  ranked.sorted_by(entry => entry.0).map(entry => Text(entry.1.text))
}

test "the offers match a plain count" (days: Days, before: Day, after: Day, ending: Ending) {
  typed = each("", "t", "GIVE 5 ", "Give 1")
  (above, below) = (before.last_items(each(0, 1, 8)), after.first_items(each(0, 8)))
  open = "{written(above, ending)}{typed}|\n{written(below, ending)}"
  expect offers(days.map(day => some(written(day, ending))), open)
    == plain_offers(days, above + below, above.last(), typed)
}
