import ./switches { Switch }

const keys = Keys { choose: tui.Keystroke { key: :char(' ') }, back: tui.Keystroke { key: :enter } }

const plain_title = Title { full: "Note", short: "Note" }

// README.md promises that this size is enough.
const smallest = (50, 14)

const short_lines = "Give 5 ml.\nTurn me.\nTea at 4.\nCall Zoë.\nRest.\nBuy milk."

fn app_with(text: Str, earlier: Str = "") -> App {
  app.app_knowing(Note.new(text), words_from: earlier, lines_from: [short_lines])
}

fn frame_of(state: App, size: (Int, Int) = (80, 24)) -> Frame {
  var session = ui.Session.new(size)
  session.render((edit provider) => with ui.View = edit provider { show(state, plain_title, keys) })
}

fn highlighted_words(state: App) -> Text {
  ui.highlighted_text(frame_of(state)).words().list().join(" ")
}

test "the highlight covers a whole row, and then one choice" {
  var state = app_with("Cold ")
  expect highlighted_words(state) == "cold"
  state.step()
  state.step()
  expect highlighted_words(state) == "a o s d w v x"
  _ = state.press(:choose)
  state.step()
  expect highlighted_words(state) == "o"
  expect frame_of(state).text().contains("[space] o")
}

test "a screen of any size can be drawn" (text: Text, columns: u8, rows: u8) {
  _ = frame_of(app_with(text), (Int(columns), Int(rows)))
}

test "a long note scrolls to its cursor" {
  screen = frame_of(app_with("First\n" + "more\n".repeat(40) + "Last")).text()
  expect screen.contains("Last▏") and not screen.contains("First")
}

test "the letters are in the same place with predicted words and without" {
  with_words = frame_of(app_with("", earlier: "Tea")).text()
  without = frame_of(app_with("")).text()
  first = without.lines().find_where(line => line.contains("Space")) else panic("there's no board")
  expect with_words.lines()[first - 1].trim() == "Tea"
  expect with_words.lines()[first..] == without.lines()[first..]
}

test "a word that's too long for its cell is named in full before it's chosen" {
  var state = app_with(
    "Give h",
    earlier: "hydrochlorothiazide hydroxychloroquine hydroxycarbamide hydroxocobalamin hydrocortisone",
  )
  _ = state.press(:choose)
  expect frame_of(state).text().contains("[space] hydrochlorothiazide")
}

test "the cursor is drawn wherever it is, even inside an accented letter" (text: Text, steps: u8) {
  var note = Note.new(text + each("", "e\u{301}", "👩\u{200d}⚕\u{fe0f}", "a    \n\n"))
  for _ in 0..steps % 8 { _ = note.apply(:move(:char_back)) }
  expect frame_of(app.app_knowing(note)).text().contains("▏")
}

const long_words = "medication medications physiotherapy hydrochlorothiazide hydroxychloroquine"

type Event = step | press(Switch) | tell(u8)

// Returns whether `shown` is the label, or at least its first seven characters and an ellipsis.
fn stands_for(shown: Str, label: Str) -> Bool {
  if shown == label { return true }
  start = shown.strip_suffix("…") else return false
  start.size >= 7 and label.starts_with(start)
}

test "from the smallest size up, the cursor and each choice can be seen" (events: List<Event>) {
  size = each(smallest, (51, 15), (50, 16), (64, 17), (80, 24))
  var state = app_with("Tea\n".repeat(30), earlier: long_words)
  for event in events.first_items(30) {
    match event {
      :step => state.step()
      :press(switch) => _ = state.press(switch)
      :tell(count) => state.tell("News. ".repeat(count % 40))
    }

    expect_usable(state, size)
  }
}

fn expect_usable(state: App, size: (Int, Int)) {
  frame = frame_of(state, size)
  screen = frame.text()
  lines = screen.lines()
  expect screen.contains("▏") and lines.size == size.1

  // Whatever the notice, the board ends on the same line.
  top = size.1 - state.scanner.rows.size - if size.1 < 16 { 1 } else { 2 }
  labels =
    state.scanner.rows.map(row => row.map(action => action.label(state.note.is_capital_next())))
  for at, row in labels {
    joined = row.join(" ")
    (shown, wanted) = (lines[top + at].words().list(), joined.words().list())
    expect shown.size == wanted.size
    for column, word in wanted { expect stands_for(shown[column], word) }
  }

  marked = ui.highlighted_text(frame)
  match state.scanner.highlight {
    :resting => expect marked.is_blank()
    :row(row) => expect marked.trim() == lines[top + row].trim()
    :cell(row, column) => {
      expect stands_for(marked.trim(), labels[row][column])
      expect lines[size.1 - 1].ends_with("[space] {labels[row][column]}")
    }
  }
}

// Highlights each choice in turn, on this page and on those that it leads to.
fn expect_all_usable(start: App) {
  for row, actions in start.scanner.rows {
    var state = copy start
    for _ in 0..row { state.step() }
    expect_usable(state, smallest)
    _ = state.press(:choose)
    for action in actions {
      expect_usable(state, smallest)
      if action is :turn_to(page) and page != :letters {
        var turned = copy state
        _ = turned.press(:choose)
        expect_all_usable(turned)
      }

      state.step()
    }
  }
}

test "every choice on every page can be seen at the smallest size" {
  expect_all_usable(app_with(each("", "Give "), earlier: long_words))
}

test "only the longest offers are cut short, and they stay apart" {
  state = app_with("", earlier: "medication medications physiotherapy tea hydrochlorothiazide")
  expect frame_of(state, smallest)
    .text()
    .contains("Medication Hydrochlo… Medicatio… Physiothe… Tea")
  expect frame_of(state, smallest).text().contains("Erase  Erase word  Small")
}

test "a notice that doesn't fit is shown a part at a time, again and again" {
  var state = app_with("Tea"), session = ui.Session.new(smallest)
  state.tell("One\nTwo\nThree")
  for part in [" One\n Two\n", " Three\n\n", " One\n Two\n"] {
    frame = session.render((edit provider) => with ui.View = edit provider {
      show(state, plain_title, keys)
    })

    expect frame.text().contains("╯\n{part}") and frame.text().contains("Tea▏")
    session.advance(5s)
  }
}

test "the cursor stays in sight at the edge of the smallest screen" {
  text = "a".repeat(each(43..49)) + each("", " ", "     ", "\t", "界")
  expect frame_of(app_with(text), smallest).text().contains("▏")
}

fn app_at_lines(earlier: Str) -> App {
  var state = app.app_knowing(Note.new(""), lines_from: [earlier])
  for _ in 0..2 {
    app.wait_for(edit state, :turn_to(:lines))
    _ = state.press(:choose)
  }

  state
}

// Returns the screen's words, with one space between them even where a row ends.
fn reading(state: App, size: (Int, Int) = smallest) -> Text {
  frame_of(state, size).text().words().list().join(" ")
}

test "the page of lines says if there's nothing to offer" {
  expect reading(app_at_lines("")).contains("There's nothing to offer. More lines Undo New line")
  expect not reading(app_at_lines("Tea.")).contains("nothing")
}

const heel = "Check the skin on my left heel before the socks go on, and tell me if it is red."

test "a wide line is cut, is shown whole while it's highlighted, and is written whole" {
  var state = app_at_lines(heel)
  expect ui.highlighted_text(frame_of(state, smallest)).trim() == "{heel[..48]}…"
  expect reading(state).contains(heel)

  var passed = copy state
  passed.step()
  expect not reading(passed).contains("red")

  _ = state.press(:choose)
  expect reading(state).contains(heel)
  expect reading(state).ends_with("[enter] leave the row [space] this line")
  _ = state.press(:choose)
  expect state.note.text() == "{heel}\n" and state.note.presses_saved() == 160
}

test "a line's end can be read at any width, whatever characters it has" {
  line = "A{each(" ", "\t", "\x1b", "界", "\u{2028}")}{"a".repeat(each(40..48))} 10"
  screen = reading(app_at_lines(line))
  expect screen.count("10") == 1

  // It's shown a second time just when its row is cut.
  expect screen.count("A") == if screen.contains("…") { 2 } else { 1 }
}

test "a long line takes all the room there is, and moves no choice" {
  size = each(smallest, (50, 16), (50, 24))
  (length, notice) = (each(2..16), each("", "News."))

  // Each of these words needs a row to itself.
  parts = List.filled_by(length, at => "{Char(u8('a' + at))}".repeat(30))
  var state = app_at_lines("{parts.join(" ")}\n{short_lines}")
  state.tell(notice)
  screen = frame_of(state, size).text()
  state.step()
  without = frame_of(state, size).text()

  top = size.1 - 6 - if size.1 < 16 { 1 } else { 2 }
  room = top - 3 - notice.lines().size
  shown = screen.lines()[top - min(length, room)..top]
  expect shown.map(row => Text(row[1..31])) == parts.first_items(room)
  expect shown[shown.size - 1].ends_with("…") == (length > room)
  expect screen.contains("▏") and screen.contains(notice)
  expect screen.lines()[top..] == without.lines()[top..]
}

test "the page of lines can be drawn at any size" (line: Text, columns: u8, rows: u8) {
  _ = frame_of(app_at_lines(each(line, heel)), (Int(columns), Int(rows)))
}
