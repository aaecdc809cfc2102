// What the two switches and the passing of time do. This module has no screen, clock or files.
import ./board { Action }
import ./scanner { Scanner }

pub type Switch = choose | back

pub type App { pub readonly text: Text, pub readonly scanner: Scanner<Action> }

pub fn App.new() -> App { App { text: "", scanner: Scanner.new(board.rows()) } }

pub fn App.step(edit self) { @scanner.step() }

pub fn App.press(edit self, switch: Switch) {
  if switch is :choose {
    :character(char) = @scanner.choose() else return
    @text.push_char(char)
  }

  @scanner.restart()
}
