import ./board { Page }
import ./note { Edit, Motion }

const earlier = "Please open the window. Please warm the water, then open the curtains."

fn new_app(text: Str = "") -> App { app_for(Note.new(text)) }

fn app_for(opened: Note) -> App {
  app_knowing(opened, words_from: earlier, lines_from: [earlier])
}

// Returns an app that has learned the words of one note, and read the lines of others.
pub fn app_knowing(opened: Note, words_from: Str = "", lines_from: [Text?] = []) -> App {
  var counts = Counts.new()
  counts.learn(words_from.char_list())
  var state = App.new(opened, counts)
  state.offer_lines(History.new(lines_from))
  state
}

// From the start of a scan, waits for the action's row. From the start of that row, waits for the
// action.
pub fn wait_for(edit state: App, action: Action) {
  rows = state.scanner.rows
  steps = if state.scanner.highlight is :cell(row, _) {
    rows[row].find(action) else panic("it has moved")
  } else {
    rows.find_where(actions => actions.has(action)) else panic("it isn't on the board")
  }

  for _ in 0..steps { state.step() }
}

// Makes a choice as the writer would, by waiting and pressing.
fn App.pick(edit self, action: Action) -> Request? {
  if @scanner.highlight is :cell(_, _) { _ = @press(:back) }
  wait_for(edit self, action)
  _ = @press(:choose)
  wait_for(edit self, action)
  @press(:choose)
}

fn App.choices(self) -> List<Action> { @scanner.rows.flat_map(row => row) }

test "every action is on the first page, or on one that's chosen from it" {
  var found = new_app().choices()
  for page in Page.all.filter(page => page != :letters) {
    var state = new_app()
    _ = state.pick(:turn_to(page))
    found += state.choices()
    _ = state.press(:back)
    expect state.board.page == :letters
  }

  for char in "abcdefghijklmnopqrstuvwxyz0123456789 \n.,?!:-'/%()+".chars {
    expect found.has(:change(:write(char)))
  }

  expect Motion.all.all(motion => found.has(:change(:move(motion))))
  expect Request.all.all(request => found.has(:request(request)))
  expect [Edit.erase, Edit.erase_word, Edit.flip_case].all(wanted => found.has(:change(wanted)))
  expect found.has(:undo) and found.has(:slower) and found.has(:faster) and found.has(:more_lines)
}

test "after any edit and its undo, the note and the board are as they were" (picks: List<u8>) {
  var state = new_app("Please open ")
  for number in picks.first_items(30) {
    choices = state.choices()
    action = choices[number % choices.size]

    var tried = copy state
    _ = tried.pick(action)
    if action is :change(_) and tried.note != state.note {
      _ = tried.pick(:undo)
      expect tried.note == state.note and tried.scanner.rows == state.scanner.rows
    }

    _ = state.pick(action)
    if state.board.page is :days | :quitting { _ = state.press(:back) }
  }
}

type Event = step | press(Switch)

test "whatever has been pressed, the writer can get back to Save" (events: List<Event>) {
  var state = new_app()
  for event in events {
    match event {
      :step => state.step()
      :press(switch) => _ = state.press(switch)
    }
  }

  before = copy state.note
  for _ in 0..2 { _ = state.press(:back) }
  expect state.note == before and state.pick(:request(:save)) == :save
}

table Word | text: Str {
  the      | "the"
  then     | "then"
  window   | "window"
  water    | "water"
  tea      | "tea"
  a        | "a"
}

table Ending | text: Str {
  space      | " "
  comma      | ", "
  stop       | ". "
  line       | "\n"
  possessive | "'s "
}

// `patience` is how many letters of the word the writer spells before he looks at the predictions.
data Wish { word: Word, patience: u8, flips_case: Bool, ending: Ending }

// Writes with the switches, and returns how many presses that took.
fn App.write(edit self, wish: Wish, uses_prediction: Bool) -> Int {
  var choices = 0, is_predicted = false
  if wish.flips_case {
    _ = @pick(:change(:flip_case))
    choices += 1
  }

  word = wish.word.text
  shown = if @note.is_capital_next() { "{word[..1].upper_ascii()}{word[1..]}" } else { Text(word) }
  predicted = Action.change(:complete(shown))
  for at in 0..=word.size {
    is_predicted = uses_prediction and at >= wish.patience % 4 and @choices().has(predicted)
    if not is_predicted and at == word.size { break }
    _ = @pick(if is_predicted { predicted } else { :change(:write(Char(word[at]))) })

    // A prediction that leaves nothing in the note is a slip, and isn't counted against the rest.
    is_slip = is_predicted and at == word.size and wish.ending != :space
    if not is_slip { choices += 1 }
    if is_predicted { break }
  }

  if is_predicted and wish.ending == :space { return 2 * choices }
  for char in wish.ending.text.chars { _ = @pick(:change(:write(char))) }
  2 * (choices + wish.ending.text.size)
}

test "the presses saved are those for spelling the note, less those made" (wishes: List<Wish>) {
  rest = each("", "later", "\nLater")
  var start = Note.new("so {rest}")
  for _ in 0..rest.size { _ = start.apply(:move(:char_back)) }

  var speller = app_for(start), chooser = app_for(start), saved = 0, wanted = ""
  for wish in wishes.first_items(8) {
    saved += speller.write(wish, uses_prediction: false)
      - chooser.write(wish, uses_prediction: true)
    wanted += "{wish.word.text}{wish.ending.text}"
  }

  expect speller.note.text().lower_ascii() == "so {wanted}{rest.lower_ascii()}"
  expect chooser.note.text() == speller.note.text()
  expect chooser.note.presses_saved() == saved and speller.note.presses_saved() == 0
}

type Stroke = word(u8) | letter | space | comma | erase | erase_word | flip_case | move(Motion)

// Returns none for a word if there's none on offer.
fn App.action_for(edit self, stroke: Stroke) -> Action? {
  while @board.page != :letters { _ = @press(:back) }
  if stroke is :move(_) { _ = @pick(:turn_to(:moves)) }
  offers = @choices().filter(action => action is :change(:complete(_)))
  match stroke {
    :word(_) if offers.is_empty() => none
    :word(number) => offers[number % offers.size]
    :letter => :change(:write('t'))
    :space => :change(:write(' '))
    :comma => :change(:write(','))
    :erase => :change(:erase)
    :erase_word => :change(:erase_word)
    :flip_case => :change(:flip_case)
    :move(motion) => :change(:move(motion))
  }
}

test "after any erasing, the count is for the writing that's left" (strokes: List<Stroke>) {
  var state = new_app("Please open the window, then rest.")

  // For each character, the number of the choice that added it. This sees only the cursor and the
  // size of the note.
  var authors = List<Int?>.filled(state.note.cursor, none)
  for number, stroke in strokes.first_items(40) {
    action = state.action_for(stroke) else continue
    was_at = state.note.cursor
    _ = state.pick(action)
    is_at = state.note.cursor
    if stroke is :move(_) { continue }
    if is_at < was_at { authors.remove_range(is_at, was_at) }
    for at in was_at..is_at { authors.insert(at, number) }
    if stroke is :comma { authors[is_at - 1] = number }

    written = authors.filter_map(author => author)
    expect authors.size == state.note.chars().size
    expect state.note.presses_saved() == 2 * written.size - 2 * Set.of(written).size
  }
}

fn app_with_doses(text: Str) -> App {
  doses = "Give 2.5 ml.\n5 drops.\nWait 10 minutes.\nTake 1 tablet."
  app_knowing(Note.new(text), words_from: doses)
}

fn App.offers(self) -> List<Text> {
  @choices().filter_map(action => {
    if action is :change(:complete(word)) { some(copy word) } else { none }
  })
}

// Turns to the numbers for a character that the letters' page hasn't.
fn App.spell(edit self, text: Str) {
  for char in text.chars {
    if not @choices().has(:change(:write(char))) { _ = @pick(:turn_to(:numbers)) }
    _ = @pick(:change(:write(char)))
  }
}

fn App.text_and_count(self) -> (Text, Int) { (@note.text(), @note.presses_saved()) }

test "after a dose's point, the only offer completes the dose" {
  var state = app_with_doses("Give 2.")
  expect state.offers() == ["2.5"]
  _ = state.pick(:change(:complete("2.5")))
  expect state.text_and_count() == ("Give 2.5 ", 2)
  _ = state.pick(:undo)
  expect state.text_and_count() == ("Give 2.", 0) and state.offers() == ["2.5"]
}

test "a number that matches no word has no offers until it's ended" {
  expect app_with_doses(each("Give 7.", "Give 2,")).offers().is_empty()
  var state = app_with_doses("Give 7.")
  state.spell(each(" ", "\n"))
  expect state.offers() == ["Give", "5", "Take", "Wait", "1"]
}

// Digits with signs among them, such as 12.1-2. With so few digits, numbers often begin alike.
fn number_from(picks: [u8]) -> Text {
  signs = ["", ".", ",", ":", "/", "-"]
  "1" + picks.first_items(3).map(pick => "{signs[pick % 6]}{1 + pick / 6 % 2}").join("")
}

test "however much of a number is written, every offer carries it on to a known one" (
  first: List<u8>,
  others: List<List<u8>>,
) {
  number = number_from(first)
  known = [number] + others.first_items(6).map(picks => number_from(picks))
  start = "{known.join(" ml. ")} drops. {each("", "Give ", "Give (")}"
  for size in 1..=number.size {
    state = new_app(start + number[..size])
    expect not state.offers().is_empty()
    for offer in state.offers() {
      expect known.has(offer) and offer.starts_with(number[..size])
      var tried = copy state
      _ = tried.pick(:change(:complete(offer)))
      expect tried.note.text() == "{start}{offer} "
    }
  }
}

test "a fraction carries on from a predicted number" {
  var state = app_with_doses("Take ")
  _ = state.pick(:change(:complete("1")))
  state.spell("/2")
  expect state.text_and_count() == ("Take 1/2", 0)
}

test "a range carries on from a predicted number, and undo puts its space back" {
  var state = app_with_doses("Wait ")
  _ = state.pick(:change(:complete("10")))
  state.spell("-15")
  expect state.text_and_count() == ("Wait 10-15", 2)
  for _ in 0..3 { _ = state.pick(:undo) }
  expect state.text_and_count() == ("Wait 10 ", 4)
}

test "a dash leaves the space after any other word, and one that wasn't predicted" {
  var predicted = app_with_doses(""), opened = app_with_doses("Wait 10 ")
  _ = predicted.pick(:change(:complete("Give")))
  predicted.spell("-")
  opened.spell("-")
  expect predicted.note.text() == "Give -" and opened.note.text() == "Wait 10 -"
}

test "a number is whole if it's predicted up to any of its signs, and spelled from there" (
  picks: List<u8>,
) {
  number = number_from(picks)
  for size in 1..number.size {
    if number[size].is_digit() { continue }
    var state = new_app("{number[..size]} ml. Give ")
    _ = state.pick(:change(:complete(number[..size])))
    state.spell(number[size..])
    expect state.note.text() == "{number[..size]} ml. Give {number}"
  }
}

// The latest is first.
const three_days: List<Text?> = [
  "Open the curtains.\nGive 5 ml at 8.\nTurn me.\nGive 10 ml at 20:30.\nTurn me.\nBuy milk.",
  "Open the curtains.\nGive 2.5 ml at 8.\nTurn me.\nCall Tom.",
  "Open the curtains.\nGive 2.5 ml at 8.\nTurn me.\nSoup for lunch.",
]

const first_five =
  "Open the curtains. | Give 5 ml at 8. | Turn me. | Give 10 ml at 20:30. | Buy milk."

fn app_at_lines(text: Str = "", notes: [Text?] = three_days) -> App {
  var state = app_knowing(Note.new(text), lines_from: notes)
  _ = state.pick(:turn_to(:lines))
  state
}

fn App.lines(self) -> List<Text> {
  @choices().filter_map(action => {
    if action is :change(:write_line(line)) { some(copy line) } else { none }
  })
}

fn App.shows(self, lines: Str) -> Bool { @lines().join(" | ") == lines }

// Leaves this page, and makes a choice on another.
fn App.pick_on(edit self, page: Page, action: Action) {
  while @board.page != :letters { _ = @press(:back) }
  if page != :letters { _ = @pick(:turn_to(page)) }
  _ = @pick(action)
}

test "More lines shows the next five, and after the last, the first again" {
  var state = app_at_lines()
  expect state.shows(first_five)
  expect state.scanner.rows[5..] == [[:more_lines, :undo, :change(:write('\n'))]]
  _ = state.pick(:more_lines)
  expect state.shows("Call Tom. | Soup for lunch.")
  _ = state.pick(:more_lines)
  expect state.shows(first_five) and state.text_and_count() == ("", 0)
}

test "any other choice, or opening the page, starts at the first five" {
  var state = app_at_lines()
  _ = state.pick(:more_lines)

  // Leaving a row isn't a choice.
  for switch in [Switch.choose, :back] { _ = state.press(switch) }
  expect state.shows("Call Tom. | Soup for lunch.")

  action = each<Action>(:undo, :change(:write('\n')), :turn_to(:lines))
  if action is :turn_to(_) { _ = state.press(:back) }
  _ = state.pick(action)
  expect state.shows(first_five)
}

test "two presses a line write yesterday's note again, with its doses" {
  var state = app_at_lines()
  for count in [36, 66, 82, 122, 138] {
    for _ in 0..2 { _ = state.press(:choose) }
    expect state.note.presses_saved() == count
  }

  expect state.note.text()
    == "Open the curtains.\nGive 5 ml at 8.\nTurn me.\nGive 10 ml at 20:30.\nTurn me.\n"
  expect state.shows("Buy milk. | Call Tom. | Soup for lunch.")
  _ = state.pick(:undo)
  expect state.note.presses_saved() == 122
  expect state.shows("Turn me. | Buy milk. | Call Tom. | Soup for lunch.")
}

test "a line finishes what's been typed, and Undo gives that back" {
  var state = app_at_lines("give 1")
  expect state.shows("Give 10 ml at 20:30.")
  _ = state.pick(:change(:write_line("Give 10 ml at 20:30.")))
  expect state.text_and_count() == ("Give 10 ml at 20:30.\n", 28)
  state.pick_on(:letters, :change(:erase))
  expect state.note.presses_saved() == 26
  for _ in 0..2 { _ = state.pick(:undo) }
  expect state.text_and_count() == ("give 1", 0)
}

test "an old dose isn't offered even if it's begun" {
  var state = app_at_lines("Give 2")
  _ = state.pick(:more_lines)
  expect state.lines().is_empty()
  _ = state.pick(:change(:write('\n')))
  expect state.lines()[0] == "Give 5 ml at 8."
}

test "a line goes in front of another, but not inside it" {
  var state = app_at_lines("Turn me.")
  state.pick_on(:moves, :change(:move(:top)))
  state.pick_on(:lines, :change(:write_line("Open the curtains.")))
  expect state.note.text() == "Open the curtains.\nTurn me."
  expect state.note.after_cursor() == "Turn me.".char_list()
  state.pick_on(:moves, :change(:move(:char_on)))
  state.pick_on(:letters, :turn_to(:lines))
  expect state.lines().is_empty()
}

test "a chosen line teaches its words, unless it's undone" {
  var state = app_at_lines()
  _ = state.pick(:change(:write_line("Buy milk.")))
  _ = state.press(:back)
  expect state.offers() == ["Buy", "Milk"]
  _ = state.pick(:undo)
  expect state.offers().is_empty()
}

test "More lines comes to every line once, however many there are" {
  all = List.filled_by(each(1..=16), at => "a".repeat(at + 1))
  var state = app_at_lines(notes: [all.join("\n")])
  for _ in 0..2 {
    for five in all.chunks(5) {
      expect state.lines() == five
      _ = state.pick(:more_lines)
    }
  }
}
