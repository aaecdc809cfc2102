// Starting the program, and its frames. The other tests of the whole program are in scenes/.
import tasks
import server/scenarios { run_command, write_file }
import ./scenes/machine { note_path, set_clock }
import ./scenes/writer { Writer }

// Plays the scene on a simulated machine that has these files, where it can start the real main.
pub fn with_machine(files: [(Str, [u8])] = [], scene: fn()) {
  scenarios.run(main, autostart: false, files: files, scene)
}

// The frame that turns the day takes a second longer once its events have been handled. With years
// of notes, that's when the old day's counts are freed.
fn run_frame_with_slow_turn(edit state: State, edit provider: ui.ViewProvider) {
  was_due = state.desk.is_turn_due()
  run_frame(edit state, edit provider)
  if was_due and not state.desk.is_turn_due() { _ = tasks.sleep(1s) }
}

test "an unreadable note is named, and is never opened to be saved over" with scenarios {
  with_machine(files: [("notes/old.txt", [0xff])], () => {
    var writer = Writer.start()
    expect writer.sees("Can't read old.txt")
    writer.press("\x03")
    write_file(note_path(), [0xff])
    second = Writer.start()
    expect second.process.wait_for_exit(1s) == 1 and second.sees("UTF-8")
  })
}

test "a second copy won't start in the same folder" with scenarios {
  with_machine(() => {
    var first = Writer.start()
    second = Writer.start()
    expect second.process.wait_for_exit(1s) == 1 and second.sees("already running")
    first.pick(["T", "Save"])
    expect first.sees("· saved")
  })
}

test "it says so if there's no terminal" with scenarios {
  with_machine(() => {
    ended = run_command("notes")
    expect ended.exit_code == 1 and ended.stderr.contains("can't use the terminal")
  })
}

test "presses that are made while the new day is slow to draw choose nothing" with scenarios {
  scenarios.run(() => run(run_frame_with_slow_turn), autostart: false, () => {
    set_clock("07 21:00")
    var writer = Writer.start("notes --hold 0s")
    writer.wait(1m)
    set_clock("08 08:00")
    for _ in 0..4 { writer.press(" ") }
    expect writer.sees("Thursday 7")
    writer.wait(800ms)
    expect writer.sees("Friday 8") and writer.sees("· empty") and writer.sees("this row")
    writer.press(" ")
    expect writer.sees("leave the row")
  })
}
