// twoswitch FOLDER
//
// A text editor that's worked with two switches.
import cli
import io
import printf
import screen_io { ScreenIo }
import system
import terminal
import zone
import extra/term_ui as ui
import extra/tui { Keystroke }
import ./controls { Controls, Keys }
import ./desk { Desk }
import ./folder { Folder }
import ./key_names
import ./late_keys { Hurrier }
import ./view

// Writes a note for each day in FOLDER, with two switches.
data Options {
  folder: cli.File,
  choose: Text = "space",  // the key that the choose switch sends
  back: Text = "enter",    // the key that the back switch sends
  hold: Duration = 700ms,  // how long after a press the same switch is ignored
}

Options is cli.Cli {
  folder as "FOLDER", choose as "--choose KEY", back as "--back KEY"
}

// The writer couldn't say that a switch was dead, so a key that can't work is refused.
fn Options.keys(self) -> Keys {
  (choose, back) = (switch_key("--choose", @choose), switch_key("--back", @back))
  if choose == back {
    fail cli.invalid("twoswitch", "the two switches need different keys")
  }

  Keys { choose, back }
}

fn switch_key(option: Str, name: Str) -> Keystroke {
  key_names.read(name) catch e {
    fail cli.invalid("twoswitch", system.unquoted_line("{option} can't be {name}: {e.advice()}"))
  }
}

// How long the program has to finish after a signal such as SIGTERM.
const time_to_stop = 5s

type State { desk: Desk, controls: Controls }

// Handles a key or a timer, and draws the screen.
fn run_frame(edit state: State, edit provider: ui.ViewProvider) {
  with ui.View = edit provider {
    state.controls.handle_events(edit state.desk)
    view.show(state.desk.app, state.desk.title(), state.controls.keys)
  }
}

// Takes over the terminal, runs the editor until it ends, and then puts the terminal back.
fn run_on_screen(
  edit state: State,
  frame: concurrent fn(edit State, edit ui.ViewProvider),
) -> ui.Ending {
  options = ui.Options { uses_mouse: false, uses_alt: false }
  hurrier = Hurrier.new([state.controls.keys.choose, state.controls.keys.back])
  (ending, received) = terminal.full_screen(time_to_stop, screen => {
    with ScreenIo = screen.io(), ScreenIo = hurrier { ui.run(edit state, options, frame) }
  })

  // If a signal stopped the program, it exits by that signal once main has returned.
  if received is some(signal) { Signals.exit_with_signal(signal) }
  ending
}

fn print_lines(text: Str) {
  for line in text.lines() { Console.print(printf.replace_control_chars(line)) }
}

// The frame is a parameter so that a test can make one slow.
fn run(frame: concurrent fn(edit State, edit ui.ViewProvider)) -> u8 {
  options = cli.read<Options>("twoswitch") catch e { return cli.report(e) }
  keys = options.keys() catch e { return cli.report(e) }
  local = zone.local(system.time_zone()) catch e { return io.report(1, "twoswitch: {e}") }
  path = options.folder.path()
  io.make_folders(path) catch e { return io.report(1, "twoswitch: {e}") }

  // Two copies would save over each other's notes.
  _lock = io.lock("{path}/", 0s) catch e {
    if e.reason is :busy {
      return io.report(1, "twoswitch: it's already running in that folder")
    }

    return io.report(1, "twoswitch: {e}")
  }

  opened = Desk.start(Folder.new(path), local) catch e { return io.report(1, "twoswitch: {e}") }

  var state = State { desk: opened, controls: Controls.new(keys, options.hold) }
  ending = run_on_screen(edit state, frame) catch e {
    return io.report(1, "twoswitch: can't use the terminal: {e}")
  }

  parting = state.desk.close()
  print_lines(parting.news.join(" "))
  if parting.loss is some(loss) {
    print_lines(state.desk.app.note.text())
    return io.report(1, "twoswitch: {loss.explanation()}")
  }

  match ending {
    :quit => 0
    :interrupted => 130  // as a shell reports Ctrl-C
  }
}

fn main() -> u8 { run(run_frame) }
