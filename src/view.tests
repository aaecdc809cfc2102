import ./predictor { Counts }

const keys = Keys { choose: tui.Keystroke { key: :char(' ') }, back: tui.Keystroke { key: :enter } }

fn app_with(text: Str, earlier: Str = "") -> App {
  var counts = Counts.new()
  counts.learn(earlier.char_list())
  App.new(Note.new(text), counts)
}

fn frame_of(state: App, size: (Int, Int) = (80, 24)) -> Frame {
  var session = ui.Session.new(size)
  session.render((edit provider) => with ui.View = edit provider { show(state, "Note", keys) })
}

fn highlighted_words(state: App) -> Text {
  ui.highlighted_text(frame_of(state)).words().list().join(" ")
}

test "the highlight covers a whole row, and then one choice" {
  var state = app_with("Cold ")
  expect highlighted_words(state) == "cold"
  state.step()
  state.step()
  expect highlighted_words(state) == "a o s d w v x"
  _ = state.press(:choose)
  state.step()
  expect highlighted_words(state) == "o"
  expect frame_of(state).text().contains("[space] o")
}

test "a screen of any size can be drawn" (text: Text, columns: u8, rows: u8) {
  _ = frame_of(app_with(text), (Int(columns), Int(rows)))
}

test "a long note scrolls to its cursor" {
  screen = frame_of(app_with("First\n" + "more\n".repeat(40) + "Last")).text()
  expect screen.contains("Last▏") and not screen.contains("First")
}

test "the letters are in the same place with predicted words and without" {
  with_words = frame_of(app_with("", earlier: "Tea")).text()
  without = frame_of(app_with("")).text()
  first = without.lines().find_where(line => line.contains("Space")) else panic("there's no board")
  expect with_words.lines()[first - 1].trim() == "Tea"
  expect with_words.lines()[first..] == without.lines()[first..]
}

test "a word that's too long for its cell is named in full before it's chosen" {
  var state = app_with(
    "Give h",
    earlier: "hydrochlorothiazide hydroxychloroquine hydroxycarbamide hydroxocobalamin hydrocortisone",
  )
  _ = state.press(:choose)
  expect frame_of(state).text().contains("[space] hydrochlorothiazide")
}

test "the cursor is drawn wherever it is, even inside an accented letter" (text: Text, steps: u8) {
  var note = Note.new(text + each("", "e\u{301}", "👩\u{200d}⚕\u{fe0f}", "a    \n\n"))
  for _ in 0..steps % 8 { _ = note.apply(:move(:char_back)) }
  expect frame_of(App.new(note, Counts.new())).text().contains("▏")
}
