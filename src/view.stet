// Draws the screen. Nothing here changes the app.
import unicode
import extra/term_ui as ui
import extra/tui { Frame, Run, Style }
import ./app { App }
import ./controls { Keys }
import ./note { Note }
import ./scanner { Highlight }
import ./words

const board_rows = 8
const board_columns = 7

// Reverse video shows the highlight even where there's no color.
const highlighted = Style { color: :yellow, reverse: true, bold: true }
const chosen_row = Style { color: :yellow, bold: true }
const muted = Style { dim: true }
const cursor = Run { text: "▏", style: Style { color: :yellow, bold: true } }

pub fn show(state: App, title: Str, keys: Keys) {
  ui.panel(title, height: :fill, padding: (1, 0), () => {
    ui.canvas((edit frame) => draw_note(edit frame, state.note))
  })

  ui.row(gap: 2, padding: (1, 0), () => {
    ui.text(state.notice, style: Style { color: :cyan, bold: true }, width: :fill)
    ui.label("{F64(state.pace) / 1000.0} s a step", style: muted)
    ui.label("{state.note.presses_saved().with_noun("press", "presses")} saved", style: muted)
  })

  ui.canvas(height: :fixed(board_rows), (edit frame) => draw_board(edit frame, state))
  ui.separator()
  ui.label(switch_help(state, keys))
}

// Shows the part of the note that's around the cursor.
fn draw_note(edit frame: Frame, note: Note) {
  before = Run { text: words.text_of(note.before_cursor()) }
  after = Run { text: words.text_of(note.after_cursor()) }
  rows = tui.wrap([before, cursor, after], frame.columns)
  cursor_row = rows.find_where(row => row.has(cursor)) else panic("wrapping keeps every run")
  first = max(min(cursor_row - frame.rows / 2, rows.size - frame.rows), 0)
  for at, row in rows[first..].first_items(frame.rows) { frame.put_row(0, at, row) }
}

// The rows sit at the bottom of the frame, so one that comes or goes at the top moves no other.
fn draw_board(edit frame: Frame, state: App) {
  is_capital_next = state.note.is_capital_next()
  top = frame.rows - state.scanner.rows.size
  for row, actions in state.scanner.rows {
    labels = actions.map(action => action.label(is_capital_next))
    var left = 0
    for column, width in cell_widths(labels, frame.columns) {
      style = cell_style(state.scanner.highlight, row, column)
      frame.put(
        left,
        top + row,
        unicode.center(unicode.truncate(labels[column], width), width),
        style,
      )
      left += width
    }
  }
}

// Cells line up in columns if there's room. If not, they lose their padding before their text.
fn cell_widths(labels: [Text], columns: Size) -> List<Int> {
  snug = labels.map(label => unicode.display_width(label) + 1)
  aligned = snug.map(width => max(width + 1, columns / board_columns))
  if aligned.sum() <= columns { return aligned }
  if snug.sum() <= columns { return snug }
  labels.map(_ => columns / labels.size)
}

fn cell_style(highlight: Highlight, row: Size, column: Size) -> Style {
  match highlight {
    :resting => muted
    :row(at) => if at == row { highlighted } else { Style {} }
    :cell(at, _) if at != row => muted
    :cell(_, at) => if at == column { highlighted } else { chosen_row }
  }
}

// Says what each switch would do now. A choice is named in full, since its cell may be too narrow.
fn switch_help(state: App, keys: Keys) -> Text {
  (back, choose) = match state.scanner.highlight {
    :resting => ("carry on slower", Text("carry on"))
    :row(_) =>
      (if state.page is :letters { "top row" } else { "back to letters" }, Text("this row"))
    :cell(row, column) =>
      ("leave the row", state.scanner.rows[row][column].label(state.note.is_capital_next()))
  }

  " [{keys.back}] {back.pad_end(16)} [{keys.choose}] {choose}"
}
