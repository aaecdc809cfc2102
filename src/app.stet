// What the two switches and the passing of time do. This module has no screen, clock or files.
import ./board { Action }
import ./note { Note }
import ./scanner { Scanner }

pub type Switch = choose | back

pub type App {
  pub readonly note: Note,
  pub readonly scanner: Scanner<Action>,
  // Stays on the screen until the next choice.
  pub notice: Text = "",
}

pub fn App.new(take note: Note) -> App { App { note, scanner: Scanner.new(board.rows()) } }

pub fn App.step(edit self) { @scanner.step() }

pub fn App.press(edit self, switch: Switch) {
  if switch is :choose {
    action = @scanner.choose() else return
    @perform(action)
  }

  @scanner.restart()
}

fn App.perform(edit self, action: Action) {
  @notice.clear()
  match action {
    :change(wanted) => if not @note.apply(wanted) { @notice = "There's nothing there." }
    :undo => if not @note.undo() { @notice = "There's nothing to undo." }
  }
}
