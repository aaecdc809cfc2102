// These tests run the real main on a simulated machine. Like the writer, they can only watch the
// screen and press the switches.
import tasks
import server/scenarios { run_command, write_file }
import ./scenes/machine { note_path, set_clock }
import ./scenes/writer { Writer }

pub fn with_machine(files: [(Str, [u8])] = [], scene: fn()) {
  scenarios.run(main, autostart: false, files: files, scene)
}

test "an unreadable note is named, and is never opened to be saved over" with scenarios {
  with_machine(files: [("notes/old.txt", [0xff])], () => {
    var writer = Writer.start()
    expect writer.sees("Can't read old.txt")
    writer.press("\x03")
    write_file(note_path(), [0xff])
    second = Writer.start()
    expect second.process.wait_for_exit(1s) == 1 and second.sees("UTF-8")
  })
}

test "a second copy won't start in the same folder" with scenarios {
  with_machine(() => {
    var first = Writer.start()
    second = Writer.start()
    expect second.process.wait_for_exit(1s) == 1 and second.sees("already running")
    first.pick(["T", "Save"])
    expect first.sees("· saved")
  })
}

test "it says so if there's no terminal" with scenarios {
  with_machine(() => {
    ended = run_command("notes")
    expect ended.exit_code == 1 and ended.stderr.contains("can't use the terminal")
  })
}

// Runs the editor as main does, but the frame that turns the day takes a second longer once its
// events have been handled. With years of notes, that's when the old day's counts are freed.
fn run_with_slow_turn() -> u8 {
  io.make_folders("notes")
  keys = Keys { choose: key_names.read("space"), back: key_names.read("enter") }
  opened = Desk.start(Folder.new("notes"), zone.local(system.time_zone()))
  var state = State { desk: opened, controls: Controls.new(keys, 0s) }
  _ = terminal.full_screen(time_to_stop, screen => with ScreenIo = screen.io() {
    ui.run(edit state, ui.Options {}, (edit draft, edit provider) => with ui.View = edit provider {
      was_due = draft.desk.is_turn_due()
      draft.controls.handle_events(edit draft.desk)
      if was_due and not draft.desk.is_turn_due() { _ = tasks.sleep(1s) }
      view.show(draft.desk.app, draft.desk.title(), draft.controls.keys)
    })
  })

  0
}

test "presses that are made while the new day is slow to draw choose nothing" with scenarios {
  scenarios.run(() => run_with_slow_turn() catch _ { 1 }, autostart: false, () => {
    set_clock("07 21:00")
    var writer = Writer.start("")
    writer.wait(1m)
    set_clock("08 08:00")
    for _ in 0..4 { writer.press(" ") }
    expect writer.sees("Thursday 7")
    writer.wait(800ms)
    expect writer.sees("Friday 8") and writer.sees("· empty") and writer.sees("this row")
    writer.press(" ")
    expect writer.sees("leave the row")
  })
}
