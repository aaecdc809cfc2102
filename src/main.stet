// twoswitch
//
// A text editor that's worked with two switches.
import cli
import io
import screen_io { ScreenIo }
import terminal
import extra/term_ui as ui
import ./app { App }
import ./note { Note }
import ./predictor { Counts }
import ./view

// Writes notes with two switches.
data Options is cli.Cli {}

// How long the program has to finish after a signal such as SIGTERM.
const time_to_stop = 5s

// `beat` counts presses and steps. It names the timer, so each of them starts a full wait.
type State { app: App, beat: Size = 0 }

fn handle_events(edit state: State) {
  if ui.is_pressed(:char(' ')) {
    state.app.press(:choose)
    state.beat += 1
  }

  if ui.is_pressed(:enter) {
    state.app.press(:back)
    state.beat += 1
  }

  if state.app.scanner.highlight is not :resting and ui.after("step {state.beat}", 1s) {
    state.app.step()
    state.beat += 1
  }
}

// Takes over the terminal, runs the editor until it ends, and then puts the terminal back.
fn run_on_screen(edit state: State) -> ui.Ending {
  options = ui.Options { uses_mouse: false }
  (ending, received) = terminal.full_screen(time_to_stop, screen => with ScreenIo = screen.io() {
    ui.run(edit state, options, (edit draft, edit provider) => with ui.View = edit provider {
      handle_events(edit draft)
      view.show(draft.app)
    })
  })

  // If a signal stopped the program, it exits by that signal once main has returned.
  if received is some(signal) { Signals.exit_with_signal(signal) }
  ending
}

fn main() -> u8 {
  _ = cli.read<Options>("twoswitch") catch e { return cli.report(e) }
  var state = State { app: App.new(Note.new(""), Counts.new()) }
  ending = run_on_screen(edit state) catch e {
    return io.report(1, "twoswitch: can't use the terminal: {e}")
  }

  match ending {
    :quit => 0
    :interrupted => 130  // as a shell reports Ctrl-C
  }
}
