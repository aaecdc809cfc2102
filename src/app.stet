// What the two switches and the passing of time do. This module has no screen, clock or files.
import ./board { Action, Page, Request }
import ./learned { Learned }
import ./lines { History }
import ./note { Note }
import ./pace { Pace }
import ./scanner { Scanner }
import ./switches { Switch }

pub type App {
  pub readonly note: Note,
  pub readonly other_notes: Frozen<Learned>,
  pub readonly page: Page = :letters,
  // How many times running More lines has been chosen.
  pub readonly more_count: Size = 0,
  pub readonly scanner: Scanner<Action>,
  pub readonly pace: Pace,
  // Stays on the screen until the next choice, or the next day.
  pub readonly notice: Text = "",
}
  // The board is never out of date.
  claim @scanner.rows == board.rows(@page, @note, @other_notes.value, @more_count)

pub fn App.new(
  take note: Note,
  take other_notes: Learned,
  starting_pace: Pace = pace.usual,
) -> App {
  scanner = Scanner.new(board.rows(:letters, note, other_notes))
  App { note, other_notes: Frozen.of(other_notes), scanner, pace: starting_pace }
}

// Shows another note, at the same pace and on the same page of the board.
pub fn App.open(edit self, take note: Note, take other_notes: Learned) {
  @scanner = Scanner.new(board.rows(@page, note, other_notes, @more_count))
  (@note, @other_notes) = (note, Frozen.of(other_notes))
}

// Offers these lines from now on. That changes the choices, so it starts a new scan.
pub fn App.offer_lines(edit self, take lines: History) {
  other_notes = Learned { words: @other_notes.words, lines }
  @scanner = Scanner.new(board.rows(@page, @note, other_notes, @more_count))
  @other_notes = Frozen.of(other_notes)
}

// Goes back to the letters, and announces the new day ahead of any other news.
pub fn App.start_day(edit self) {
  scanner = Scanner.new(board.rows(:letters, @note, @other_notes.value))
  (@page, @more_count, @scanner) = (:letters, 0, scanner)
  news = replace(edit @notice, "It's a new day.")
  if not news.is_empty() { @tell(news) }
}

pub fn App.clear_notice(edit self) { @notice.clear() }

pub fn App.tell(edit self, news: Str) {
  if not @notice.is_empty() { @notice.push(' ') }
  @notice.add(news)
}

pub fn App.step(edit self) {
  // Time moves only the highlight.
  claim identical(@scanner.rows, old @scanner.rows) and identical(@note, old @note)
  claim @page == old @page and @pace == old @pace and identical(@other_notes, old @other_notes)
  claim @more_count == old @more_count
  claim scanner.is_step(
    @scanner.rows.map(row => row.size),
    old @scanner.highlight,
    @scanner.highlight,
  )

  @scanner.step()
}

pub fn App.is_resting(self) -> Bool { @scanner.highlight is :resting }

pub fn App.rest(edit self) { @scanner.rest() }

// The action that this press would choose, if any.
pub spec fn App.chosen_by(self, switch: Switch) -> Action? {
  :cell(row, column) = @scanner.highlight else return none
  if switch is :choose { @scanner.rows.get(row)?.get(column) } else { none }
}

// Returns what the caller has to do, if the press chose something that the app can't do itself.
pub fn App.press(edit self, switch: Switch) -> Request? {
  spec is_choice = switch is :choose and old @scanner.highlight is :cell(_, _)

  // Until a choice is made, the note stays as it is, and so does the board unless its page is left.
  claim is_choice or (result is none and identical(@note, old @note))
  claim is_choice or @page != old @page or identical(@scanner.rows, old @scanner.rows)

  // After a choice, the board comes from the note as it stands and the other notes, which no press
  // changes. So once undo has restored the note, nothing of the undone choice is left to predict
  // by.
  claim identical(@other_notes, old @other_notes)
  claim if is_choice {
    @scanner.rows == board.rows(@page, @note, @other_notes.value, @more_count)
  }

  // A choice does what's highlighted, and nothing else.
  spec chosen = (old self).chosen_by(switch)
  claim match chosen {
    some(:change(wanted)) => identical(@note, (old @note).edited(wanted))
    some(:undo) => every earlier: Note {
      if note.undoes_to(old @note, earlier) { identical(@note, earlier) }
    }
    else => identical(@note, old @note)
  }

  claim if chosen is some(:request(request)) { result == request } else { result is none }
  claim if chosen is some(action) {
    @page == (if action is :turn_to(page) { page } else { old @page })
      and @pace == match action {
        :slower => pace.slower(old @pace) else old @pace
        :faster => pace.faster(old @pace) else old @pace
        else => old @pace
      }
  }

  // Only More lines brings on other lines, and any other choice goes back to the first.
  claim @more_count == match chosen {
    some(:more_lines) => old @more_count + 1
    some(_) => 0
    none => old @more_count
  }

  // With no choice, only the back switch at rest changes the pace, and that slows it.
  claim is_choice
    or @pace
      == if switch is :back and old @scanner.highlight is :resting {
        pace.slower(old @pace) else old @pace
      } else {
        old @pace
      }

  // Where the highlight goes next.
  claim match (switch, old @scanner.highlight) {
    (:back, :row(_)) => @scanner.highlight == :row(0) and @page == :letters
    (:back, _) | (:choose, :resting) => @scanner.highlight == :row(0) and @page == old @page
    (:choose, :row(row)) => @scanner.highlight == :cell(row, 0) and @page == old @page
    (:choose, :cell(_, _)) =>
      @scanner.highlight == :row(0) or (chosen is some(action) and action.repeats())
  }

  // Whatever else changes the note can be undone.
  claim chosen is some(:undo) or identical(@note, old @note) or note.undoes_to(@note, old @note)

  if switch is :back {
    @back_out()
    return none
  }

  action = try @scanner.choose()
  @perform(action)
  if action is :request(request) { request } else { none }
}

// Leaves the row, or else the page. At rest it slows the pace, since a writer who can't keep up
// couldn't choose Slower.
fn App.back_out(edit self) {
  if @scanner.highlight is :resting {
    @notice.clear()
    @change_pace(pace.slower(@pace))
  }

  if @scanner.highlight is :row(_) and @page != :letters {
    @page = :letters
    @scanner = Scanner.new(board.rows(@page, @note, @other_notes.value, @more_count))
  } else {
    @scanner.restart()
  }
}

fn App.perform(edit self, action: Action) {
  @notice.clear()
  match action {
    :change(wanted) => if not @note.apply(wanted) { @notice = "There's nothing there." }
    :undo => if not @note.undo() { @notice = "There's nothing to undo." }
    :slower => @change_pace(pace.slower(@pace))
    :faster => @change_pace(pace.faster(@pace))
    :turn_to(page) => @page = page
    :more_lines | :request(_) => {}
  }

  @more_count = if action is :more_lines { @more_count + 1 } else { 0 }
  rows = board.rows(@page, @note, @other_notes.value, @more_count)
  if not action.repeats() or rows != @scanner.rows { @scanner = Scanner.new(rows) }
}

fn App.change_pace(edit self, wanted: Pace?) {
  if wanted is some(next) { @pace = next } else { @notice = "The pace can't go any further." }
}
