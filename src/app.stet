// What the two switches and the passing of time do. This module has no screen, clock or files.
import ./board { Action, Board, Request }
import ./lines { History }
import ./note { Note }
import ./pace { Pace }
import ./predictor { Counts }
import ./scanner { Scanner }
import ./switches { Switch }

pub type App {
  pub readonly note: Note,
  pub readonly board: Board,
  pub readonly scanner: Scanner<Action>,
  pub readonly pace: Pace,
  // Stays on the screen until the next choice, or the next day.
  pub readonly notice: Text = "",
}
  // The board is never out of date.
  claim @scanner.rows == @board.rows(@note)

// `words` are those of the other notes.
pub fn App.new(take note: Note, take words: Counts, starting_pace: Pace = pace.usual) -> App {
  board = Board { words: Frozen.of(words) }
  App { scanner: board.new_scan(note), note, board, pace: starting_pace }
}

// Shows another note, at the same pace and on the same page of the board. The lines were for the
// old note's day, so they go, and this day's are read when their page is next opened.
pub fn App.open(edit self, take note: Note, take words: Counts) {
  @note = note
  @board = Board { page: @board.page, more_count: @board.more_count, words: Frozen.of(words) }
  @scanner = @board.new_scan(@note)
}

// Offers these lines from now on. That changes the choices, so it starts a new scan.
pub fn App.offer_lines(edit self, take lines: History) {
  @board.lines = Frozen.of(lines)
  @scanner = @board.new_scan(@note)
}

// Goes back to the letters, and announces the new day ahead of any other news.
pub fn App.start_day(edit self) {
  (@board.page, @board.more_count) = (:letters, 0)
  @scanner = @board.new_scan(@note)
  news = replace(edit @notice, "It's a new day.")
  if not news.is_empty() { @tell(news) }
}

pub fn App.clear_notice(edit self) { @notice.clear() }

pub fn App.tell(edit self, news: Str) {
  if not @notice.is_empty() { @notice.push(' ') }
  @notice.add(news)
}

pub fn App.tell_all(edit self, news: [Text]) {
  for sentence in news { @tell(sentence) }
}

pub fn App.step(edit self) {
  // Time moves only the highlight.
  claim identical(@scanner.rows, old @scanner.rows) and identical(@note, old @note)
  claim identical(@board, old @board) and @pace == old @pace
  claim scanner.is_step(
    @scanner.rows.map(row => row.size),
    old @scanner.highlight,
    @scanner.highlight,
  )

  @scanner.step()
}

pub fn App.is_resting(self) -> Bool { @scanner.highlight is :resting }

pub fn App.rest(edit self) { @scanner.rest() }

// The action that this press would choose, if any.
pub spec fn App.chosen_by(self, switch: Switch) -> Action? {
  :cell(row, column) = @scanner.highlight else return none
  if switch is :choose { @scanner.rows.get(row)?.get(column) } else { none }
}

// Returns what the caller has to do, if the press chose something that the app can't do itself.
pub fn App.press(edit self, switch: Switch) -> Request? {
  spec is_choice = switch is :choose and old @scanner.highlight is :cell(_, _)

  // Until a choice is made, the note stays as it is, and so does the board unless its page is left.
  claim is_choice or (result is none and identical(@note, old @note))
  claim is_choice or @board.page != old @board.page or identical(@scanner.rows, old @scanner.rows)

  // After a choice, the board comes from the note as it stands and the other notes, which no press
  // changes. So once undo has restored the note, nothing of the undone choice is left to predict
  // by.
  claim identical(@board.words, old @board.words) and identical(@board.lines, old @board.lines)
  claim if is_choice { @scanner.rows == @board.rows(@note) }

  // A choice does what's highlighted, and nothing else.
  spec chosen = (old self).chosen_by(switch)
  claim match chosen {
    some(:change(wanted)) => identical(@note, (old @note).edited(wanted))
    some(:undo) => every earlier: Note {
      if note.undoes_to(old @note, earlier) { identical(@note, earlier) }
    }
    else => identical(@note, old @note)
  }

  claim if chosen is some(:request(request)) { result == request } else { result is none }
  claim if chosen is some(action) {
    @board.page == (if action is :turn_to(page) { page } else { old @board.page })
      and @pace == match action {
        :slower => pace.slower(old @pace) else old @pace
        :faster => pace.faster(old @pace) else old @pace
        else => old @pace
      }
  }

  // Only More lines brings on other lines, and any other choice goes back to the first.
  claim @board.more_count == match chosen {
    some(:more_lines) => old @board.more_count + 1
    some(_) => 0
    none => old @board.more_count
  }

  // With no choice, only the back switch at rest changes the pace, and that slows it.
  claim is_choice
    or @pace
      == if switch is :back and old @scanner.highlight is :resting {
        pace.slower(old @pace) else old @pace
      } else {
        old @pace
      }

  // Where the highlight goes next.
  claim match (switch, old @scanner.highlight) {
    (:back, :row(_)) => @scanner.highlight == :row(0) and @board.page == :letters
    (:back, _) | (:choose, :resting) =>
      @scanner.highlight == :row(0) and @board.page == old @board.page
    (:choose, :row(row)) => @scanner.highlight == :cell(row, 0) and @board.page == old @board.page
    (:choose, :cell(_, _)) =>
      @scanner.highlight == :row(0) or (chosen is some(action) and action.repeats())
  }

  // Whatever else changes the note can be undone.
  claim chosen is some(:undo) or identical(@note, old @note) or note.undoes_to(@note, old @note)

  if switch is :back {
    @back_out()
    return none
  }

  action = try @scanner.choose()
  @perform(action)
  if action is :request(request) { request } else { none }
}

// Leaves the row, or else the page. At rest it slows the pace, since a writer who can't keep up
// couldn't choose Slower.
fn App.back_out(edit self) {
  if @scanner.highlight is :resting {
    @notice.clear()
    @change_pace(pace.slower(@pace))
  }

  if @scanner.highlight is :row(_) and @board.page != :letters {
    @board.page = :letters
    @scanner = @board.new_scan(@note)
  } else {
    @scanner.restart()
  }
}

fn App.perform(edit self, action: Action) {
  @notice.clear()
  match action {
    :change(wanted) => if not @note.apply(wanted) { @notice = "There's nothing there." }
    :undo => if not @note.undo() { @notice = "There's nothing to undo." }
    :slower => @change_pace(pace.slower(@pace))
    :faster => @change_pace(pace.faster(@pace))
    :turn_to(page) => @board.page = page
    :more_lines | :request(_) => {}
  }

  @board.more_count = if action is :more_lines { @board.more_count + 1 } else { 0 }
  scan = @board.new_scan(@note)
  if not action.repeats() or scan.rows != @scanner.rows { @scanner = scan }
}

fn App.change_pace(edit self, wanted: Pace?) {
  if wanted is some(next) { @pace = next } else { @notice = "The pace can't go any further." }
}
