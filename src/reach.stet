// Proves that the switches can do everything, by doing it as the writer would. Nothing calls these.
// They're here for their claims, and use only the methods of App that the program runs.
import ./app { App }
import ./board { Action }
import ./lines { History }

// Whatever state the app is in, the writer can get to where one more press chooses this action.
pub fn reach(edit state: App, action: Action, home: board.Page) {
  proved require board.home_of(action) == home

  claim state.chosen_by(:choose) == action
  claim identical(state.note, old state.note) and state.board.page == home
  claim identical(state.board.words, old state.board.words)
  claim identical(state.board.lines, old state.board.lines)

  _ = state.press(:back)
  _ = state.press(:back)
  if home != :letters {
    highlight(edit state, :turn_to(home))
    _ = state.press(:choose)
  }

  highlight(edit state, action)
}

// Whatever state the app is in, and whatever lines are read as their page opens, the writer can get
// to any that's on offer.
pub fn reach_line(edit state: App, lines: History, at: Size) {
  spec offers = lines.offers((old state.note).chars(), old state.note.cursor)
  proved require at < lines.offers(state.note.chars(), state.note.cursor).size

  claim state.chosen_by(:choose) == :change(:write_line(offers[at]))
  claim identical(state.note, old state.note)

  line = lines.offers(state.note.chars(), state.note.cursor)[at]
  reach(edit state, :turn_to(:lines), :letters)
  _ = state.press(:choose)
  state.offer_lines(lines)
  for count in 0..at / board.lines_at_once {
    invariant identical(state.note, old state.note) and identical(state.board.lines.value, lines)
    invariant state.board.page == :lines and state.board.more_count == count

    highlight(edit state, :more_lines)
    _ = state.press(:choose)
  }

  highlight(edit state, :change(:write_line(line)))
}

// From the start of a scan, waiting and one press get to any choice, such as a predicted word.
pub fn highlight(edit state: App, action: Action) {
  proved require state.scanner.highlight == :row(0)
  proved require state.scanner.rows.any(row => row.has(action))

  claim state.chosen_by(:choose) == action and is_unchanged(state, old state)

  row = state.scanner.rows.find_where(actions => actions.has(action)) else return
  column = state.scanner.rows[row].find(action) else return
  for at in 0..row {
    invariant is_unchanged(state, old state) and state.scanner.highlight == :row(at)

    state.step()
  }

  _ = state.press(:choose)
  for at in 0..column {
    invariant is_unchanged(state, old state) and state.scanner.highlight == :cell(row, at)

    state.step()
  }
}

// If a choice changes the note, going to Undo and choosing it puts the note back.
pub fn choose_and_undo(edit state: App) {
  proved require state.chosen_by(:choose) is some(:change(_))

  claim identical(state.note, old state.note)

  before = copy state.note
  _ = state.press(:choose)
  if state.note == before { return }
  reach(edit state, :undo, :letters)
  _ = state.press(:choose)
}

spec fn is_unchanged(now: App, before: App) -> Bool {
  identical(now.note, before.note)
    and identical(now.board, before.board)
    and identical(now.scanner.rows, before.scanner.rows)
}
