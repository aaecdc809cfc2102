import ./note { Edit, Motion }

const earlier = "Please open the window. Please warm the water, then open the curtains."

fn new_app(text: Str = "") -> App {
  var counts = Counts.new()
  counts.learn(earlier.char_list())
  App.new(Note.new(text), counts)
}

// Makes a choice as the writer would, by waiting and pressing.
fn App.pick(edit self, action: Action) -> Request? {
  if @scanner.highlight is :cell(_, _) { _ = @press(:back) }
  row = @scanner.rows.find_where(actions => actions.has(action)) else panic("it isn't on the board")
  for _ in 0..row { @step() }
  _ = @press(:choose)
  for _ in 0..(@scanner.rows[row].find(action) else panic("it has moved")) { @step() }
  @press(:choose)
}

fn App.choices(self) -> List<Action> { @scanner.rows.flat_map(row => row) }

test "every action is on the first page, or on one that's chosen from it" {
  var found = new_app().choices()
  for page in Page.all.filter(page => page != :letters) {
    var state = new_app()
    _ = state.pick(:turn_to(page))
    found += state.choices()
    _ = state.press(:back)
    expect state.page == :letters
  }

  for char in "abcdefghijklmnopqrstuvwxyz0123456789 \n.,?!:-'/%()+".chars {
    expect found.has(:change(:write(char)))
  }

  expect Motion.all.all(motion => found.has(:change(:move(motion))))
  expect Request.all.all(request => found.has(:request(request)))
  expect [Edit.erase, Edit.erase_word, Edit.flip_case].all(wanted => found.has(:change(wanted)))
  expect found.has(:undo) and found.has(:slower) and found.has(:faster)
}

test "after any edit and its undo, the note and the board are as they were" (picks: List<u8>) {
  var state = new_app("Please open ")
  for number in picks.first_items(30) {
    choices = state.choices()
    action = choices[number % choices.size]

    var tried = copy state
    _ = tried.pick(action)
    if action is :change(_) and tried.note != state.note {
      _ = tried.pick(:undo)
      expect tried.note == state.note and tried.scanner.rows == state.scanner.rows
    }

    _ = state.pick(action)
    if state.page is :days | :quitting { _ = state.press(:back) }
  }
}

type Event = step | press(Switch)

test "whatever has been pressed, the writer can get back to Save" (events: List<Event>) {
  var state = new_app()
  for event in events {
    match event {
      :step => state.step()
      :press(switch) => _ = state.press(switch)
    }
  }

  before = copy state.note
  for _ in 0..2 { _ = state.press(:back) }
  expect state.note == before and state.pick(:request(:save)) == :save
}

table Word | text: Str {
  the      | "the"
  then     | "then"
  window   | "window"
  water    | "water"
  tea      | "tea"
  a        | "a"
}

// `patience` is how many letters of the word the writer spells before he looks at the predictions.
data Wish { word: Word, patience: u8, has_comma: Bool }

test "the presses saved are those for spelling the note, less those made" (wishes: List<Wish>) {
  var state = new_app("so "), presses = 0, wanted = ""
  for wish in wishes.first_items(8) {
    predicted = Action.change(:complete(wish.word.text))
    var is_predicted = false
    for at, char in wish.word.text.char_list() {
      is_predicted = at >= wish.patience % 4 and state.choices().has(predicted)
      _ = state.pick(if is_predicted { predicted } else { :change(:write(char)) })
      presses += 2
      if is_predicted { break }
    }

    ending = if wish.has_comma { ", " } else { " " }
    if wish.has_comma or not is_predicted {
      for char in ending.chars { _ = state.pick(:change(:write(char))) }
      presses += 2 * ending.size
    }

    wanted += "{wish.word.text}{ending}"
  }

  expect state.note.text() == "so {wanted}"
  expect state.note.presses_saved() == 2 * wanted.size - presses
}
