// twoswitch FOLDER
//
// A text editor that's worked with two switches.
import cli
import io
import printf
import screen_io { ScreenIo }
import system
import terminal
import zone
import extra/term_ui as ui
import extra/tui { Keystroke }
import ./controls { Controls, Keys }
import ./desk { Desk }
import ./folder { Folder }
import ./view

// Writes a note for each day in FOLDER, with two switches.
data Options {
  folder: cli.File,
  choose: Keystroke = Keystroke { key: :char(' ') },  // the key that the choose switch sends
  back: Keystroke = Keystroke { key: :enter },  // the key that the back switch sends
  hold: Duration = 700ms,  // how long after a press the same switch is ignored
} where choose != back, "the two switches need different keys"

Options is cli.Cli {
  folder as "FOLDER", choose as "--choose KEY", back as "--back KEY"
}

// How long the program has to finish after a signal such as SIGTERM.
const time_to_stop = 5s

type State { desk: Desk, controls: Controls }

// Takes over the terminal, runs the editor until it ends, and then puts the terminal back.
fn run_on_screen(edit state: State) -> ui.Ending {
  options = ui.Options { uses_mouse: false, uses_alt: false }
  (ending, received) = terminal.full_screen(time_to_stop, screen => with ScreenIo = screen.io() {
    ui.run(edit state, options, (edit draft, edit provider) => with ui.View = edit provider {
      draft.controls.handle_events(edit draft.desk)
      view.show(draft.desk.app, draft.desk.title(), draft.controls.keys)
    })
  })

  // If a signal stopped the program, it exits by that signal once main has returned.
  if received is some(signal) { Signals.exit_with_signal(signal) }
  ending
}

fn main() -> u8 {
  options = cli.read<Options>("twoswitch") catch e { return cli.report(e) }
  local = zone.local(system.time_zone()) catch e { return io.report(1, "twoswitch: {e}") }
  path = options.folder.path()
  io.make_folders(path) catch e { return io.report(1, "twoswitch: {e}") }

  // Two copies would save over each other's notes.
  _lock = io.lock("{path}/", 0s) catch e {
    if e.reason is :busy {
      return io.report(1, "twoswitch: it's already running in that folder")
    }

    return io.report(1, "twoswitch: {e}")
  }

  opened = Desk.start(Folder.new(path), local) catch e { return io.report(1, "twoswitch: {e}") }

  keys = Keys { choose: options.choose, back: options.back }
  var state = State { desk: opened, controls: Controls.new(keys, options.hold) }
  ending = run_on_screen(edit state) catch e {
    return io.report(1, "twoswitch: can't use the terminal: {e}")
  }

  state.desk.update_draft() catch e {
    for line in state.desk.app.note.text().lines() {
      Console.print(printf.replace_control_chars(line))
    }

    return io.report(1, "twoswitch: can't update the draft, so the note is printed above: {e}")
  }

  match ending {
    :quit => 0
    :interrupted => 130  // as a shell reports Ctrl-C
  }
}
