// Draws the screen. Nothing here changes the app.
import bytes { encode_to, try_decode }
import unicode
import extra/term_ui as ui
import extra/tui { Frame, Run, Style }
import ./app { App }
import ./board { Action }
import ./controls { Keys }
import ./note { Note }
import ./scanner { Highlight }
import ./title { Title }
import ./words

const board_rows = 8
const board_columns = 7

// One line of the note in its border, the board, and the line that says what the switches do.
const essential_rows = 3 + board_rows + 1
const roomy_notice_rows = 3
const title_margins = 4
const time_to_read = 5s

// Reverse video shows the highlight even where there's no color.
const highlighted = Style { color: :yellow, reverse: true, bold: true }
const chosen_row = Style { color: :yellow, bold: true }
const notice_style = Style { color: :cyan, bold: true }
const muted = Style { dim: true }
const cursor = Run { text: "▏", style: Style { color: :yellow, bold: true } }

pub fn show(state: App, title: Title, keys: Keys) {
  ui.with_size((columns, rows) => {
    has_room = unicode.display_width(title.full) + title_margins <= columns
    ui.panel(
      if has_room { title.full } else { title.short },
      height: :fill,
      padding: (1, 0),
      () => { ui.canvas((edit frame) => draw_note(edit frame, state.note)) },
    )

    // What's below the board depends only on the screen's size, so no notice moves a choice.
    has_separator = rows >= essential_rows + roomy_notice_rows + 1
    spare_rows = max(rows - essential_rows - if has_separator { 1 } else { 0 }, 1)
    notice = wrapped(state.notice, columns)
    caption = wrapped(caption_of(state, columns), columns)

    // A caption has the rows that the board leaves empty, and then any that the notice does.
    missing_rows = caption.size + state.scanner.rows.size - board_rows
    extra_rows = max(min(missing_rows, spare_rows - notice.size), 0)
    show_news(state, notice, spare_rows - extra_rows)
    ui.canvas(height: :fixed(board_rows + extra_rows), (edit frame) => {
      draw_caption(edit frame, caption, frame.rows - state.scanner.rows.size)
      draw_board(edit frame, state)
    })

    if has_separator { ui.separator() }
    ui.label(switch_help(state, keys, columns))
  })
}

fn wrapped(text: Str, columns: Size) -> List<List<Run>> {
  if text.is_empty() { return [] }
  tui.wrap([Run { text, style: notice_style }], max(columns - 2, 1))
}

// The pace and the count give way to a notice that needs their row.
fn show_news(state: App, lines: [List<Run>], room: Size) {
  if not lines.is_empty() { show_notice(state.notice, lines, min(lines.size, room)) }
  if lines.size >= room { return }
  ui.row(height: :fixed(1), gap: 2, padding: (1, 0), () => {
    ui.spacer()
    ui.label("{F64(state.pace) / 1000.0} s a step", style: muted)
    ui.label("{state.note.presses_saved().with_noun("press", "presses")} saved", style: muted)
  })
}

// The switches can't scroll, so a notice that's too long is shown a part at a time.
fn show_notice(notice: Str, lines: [List<Run>], height: Size) {
  parts = lines.size.ceil_div(height)
  ui.with_state("notice", notice, 0, try_decode<Int>, encode_to<Int>, (edit turns) => {
    if parts > 1 and ui.every("turn", time_to_read) { turns += 1 }
    part = lines[turns % parts * height..].first_items(height)
    ui.canvas(height: :fixed(height), (edit frame) => {
      for at, line in part { frame.put_row(1, at, line) }
    })
  })
}

// Shows the part of the note that's around the cursor.
fn draw_note(edit frame: Frame, note: Note) {
  before = Run { text: words.text_of(note.before_cursor()) }
  after = Run { text: words.text_of(note.after_cursor()) }
  rows = tui.wrap([before, cursor, after], frame.columns)
  cursor_row = rows.find_where(row => row.has(cursor)) else panic("wrapping keeps every run")
  first = max(min(cursor_row - frame.rows / 2, rows.size - frame.rows), 0)
  for at, row in rows[first..].first_items(frame.rows) { frame.put_row(0, at, row) }
}

// The page of lines says if it has none, and spells out a highlighted one that had to be cut.
fn caption_of(state: App, columns: Size) -> Text {
  rows = state.scanner.rows
  if state.board.page is :lines and not is_line(rows[0][0]) { return "There's nothing to offer." }
  (:row(row) | :cell(row, _)) = state.scanner.highlight else return ""
  if not is_line(rows[row][0]) { return "" }

  label = rows[row][0].label(state.note.is_capital_next())
  if cut_to_cell(label, cell_widths([label], columns)[0]) == label { "" } else { label }
}

fn is_line(action: Action) -> Bool { action is :change(:write_line(_)) }

// Draws as much as fits in the rows above `bottom`.
fn draw_caption(edit frame: Frame, caption: [List<Run>], bottom: Int) {
  shown = caption.first_items(max(bottom, 0))
  for at, row in shown { frame.put_row(1, bottom - shown.size + at, row) }
  if shown.size < caption.size { frame.put(frame.columns - 1, bottom - 1, "…", notice_style) }
}

// The rows sit at the bottom of the frame, so one that comes or goes at the top moves no other.
fn draw_board(edit frame: Frame, state: App) {
  is_capital_next = state.note.is_capital_next()
  top = frame.rows - state.scanner.rows.size
  for row, actions in state.scanner.rows {
    labels = actions.map(action => action.label(is_capital_next))
    var left = 0
    for column, width in cell_widths(labels, frame.columns) {
      style = cell_style(state.scanner.highlight, row, column)
      frame.put(left, top + row, unicode.center(cut_to_cell(labels[column], width), width), style)
      left += width
    }
  }
}

// The last column is left blank, so that two labels never run together.
fn cut_to_cell(label: Str, width: Int) -> Text { unicode.truncate(label, width - 1) }

// Cells line up in columns if there's room. If not, they lose their padding, and then the longest
// lose the end of their text.
fn cell_widths(labels: [Text], columns: Size) -> List<Int> {
  snug = labels.map(label => unicode.display_width(label) + 1)
  for least in reverse 0..=columns / board_columns {
    padded = snug.map(width => max(width + 1, least))

    // The last cell's padding may pass the edge.
    if padded.sum() - 1 <= columns { return padded }
  }

  var limit: Int = columns
  while snug.sum(width => min(width, limit)) > columns { limit -= 1 }
  snug.map(width => min(width, limit))
}

fn cell_style(highlight: Highlight, row: Size, column: Size) -> Style {
  match highlight {
    :resting => muted
    :row(at) => if at == row { highlighted } else { Style {} }
    :cell(at, _) if at != row => muted
    :cell(_, at) => if at == column { highlighted } else { chosen_row }
  }
}

// Says what each switch would do now. A choice is named in full, since its cell may be too narrow.
// A line is whole on its row or above the board, so it's named here only if it fits.
fn switch_help(state: App, keys: Keys, columns: Size) -> Text {
  match state.scanner.highlight {
    :resting => help_line(keys, "carry on slower", ["carry on"], columns)
    :row(_) => {
      back = if state.board.page is :letters { "top row" } else { "back to letters" }
      help_line(keys, back, ["this row"], columns)
    }
    :cell(row, column) => {
      action = state.scanner.rows[row][column]
      var names: List<Text> = [action.label(state.note.is_capital_next())]
      if is_line(action) { names.push("this line") }
      help_line(keys, "leave the row", names, columns)
    }
  }
}

// Uses the first of the choice's names that fits.
fn help_line(keys: Keys, back: Str, names: [Text], columns: Size) -> Text {
  choices = names.map(name => " [{keys.choose}] {name}")
  both = choices.flat_map(choice => {
    [" [{keys.back}] {back.pad_end(16)}{choice}", " [{keys.back}] {back}{choice}"]
  })

  both.first_where(line => unicode.display_width(line) <= columns) else choices[choices.size - 1]
}
