fn frame_of(state: App, size: (Int, Int) = (80, 24)) -> Frame {
  var session = ui.Session.new(size)
  session.render((edit provider) => with ui.View = edit provider { show(state) })
}

fn highlighted_words(state: App) -> Text {
  ui.highlighted_text(frame_of(state)).words().list().join(" ")
}

test "the highlight covers a whole row, and then one choice" {
  var state = App.new(Note.new("Cold "))
  state.step()
  expect highlighted_words(state) == "a o s d w v x"
  state.press(:choose)
  state.step()
  expect highlighted_words(state) == "o"
  expect frame_of(state).text().contains("[Space] o")
}

test "a screen of any size can be drawn" (text: Text, columns: u8, rows: u8) {
  _ = frame_of(App.new(Note.new(text)), (Int(columns), Int(rows)))
}

test "a long note scrolls to its cursor" {
  screen = frame_of(App.new(Note.new("First\n" + "more\n".repeat(40) + "Last"))).text()
  expect screen.contains("Last▏") and not screen.contains("First")
}
