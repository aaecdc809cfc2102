// These tests run the real main on a simulated machine. Like the writer, they can only watch the
// screen and press the switches.
import tasks
import server/scenarios {
  main_host, power_loss, read_file, run_command, set_disk_fault, write_file,
}
import ./scenes/machine {
  Fault, as_saved, dose, file_names, first_copy, friday_file, january, note_path, set_clock,
  thursday_file,
}
import ./scenes/writer { Writer }

pub fn with_machine(files: [(Str, [u8])] = [], scene: fn()) {
  scenarios.run(main, autostart: false, files: files, scene)
}

test "an unreadable note is named, and is never opened to be saved over" with scenarios {
  with_machine(files: [("notes/old.txt", [0xff])], () => {
    var writer = Writer.start()
    expect writer.sees("Can't read old.txt")
    writer.press("\x03")
    write_file(note_path(), [0xff])
    second = Writer.start()
    expect second.process.wait_for_exit(1s) == 1 and second.sees("UTF-8")
  })
}

test "a second copy won't start in the same folder" with scenarios {
  with_machine(() => {
    var first = Writer.start()
    second = Writer.start()
    expect second.process.wait_for_exit(1s) == 1 and second.sees("already running")
    first.pick(["T", "Save"])
    expect first.sees("· saved")
  })
}

test "it says so if there's no terminal" with scenarios {
  with_machine(() => {
    ended = run_command("notes")
    expect ended.exit_code == 1 and ended.stderr.contains("can't use the terminal")
  })
}

test "left alone since the evening, it has the new day's note by a minute past" with scenarios {
  with_machine(() => {
    var writer = Writer.start_on_thursday()
    writer.wait_until("07 23:59")
    expect writer.sees("Thursday 7 January 2027 (today) · saved") and writer.sees(dose)
    writer.wait_until("08 00:01")
    expect writer.sees("Friday 8 January 2027 (today) · empty") and writer.sees("It's a new day.")
    expect read_file(thursday_file) == dose and file_names() == ["2027-01-07.txt"]
  })
}

test "the new day starts at the letters, and its lines come from the day before" with scenarios {
  with_machine(files: [("notes/2027-01-06.txt", "Give 2.5 ml at 8.")], () => {
    var writer = Writer.start_on_thursday()
    writer.pick(["Numbers…"])
    writer.wait_until("08 00:01")
    expect writer.sees("Friday 8") and writer.sees("Lines…") and not writer.sees("%")
    writer.press(" ")
    writer.pick(["Lines…"])
    expect writer.lines() == dose
  })
}

test "a note that was written ahead is opened on its day" with scenarios {
  with_machine(files: [(friday_file, as_saved("Dentist at 10.", presses_saved: 6))], () => {
    var writer = Writer.start_on_thursday()
    writer.wait_until("08 00:01")
    expect writer.sees("Friday 8 January 2027 (today) · saved")
    expect writer.sees("Dentist at 10.▏") and writer.sees("6 presses saved")
  })
}

test "tomorrow's note stays as it is when its day comes" with scenarios {
  with_machine(() => {
    var writer = Writer.start_on_thursday()
    writer.pick(["Day…", "Day after"])
    writer.back()
    writer.pick(["T", "e", "a"])
    writer.wait_until("08 00:01")
    expect writer.sees("Friday 8 January 2027 (today) · not saved") and writer.sees("Tea▏")
    expect not writer.sees("new day") and read_file(friday_file) is none
    writer.press(" ")
    writer.pick(["Undo"])
    expect writer.sees("Te▏")
  })
}

test "a later day's note stays open on the same page" with scenarios {
  with_machine(() => {
    var writer = Writer.start_on_thursday("23:50")
    writer.pick(["Day…", "Day after", "Day after"])
    writer.wait_until("08 00:01")
    expect writer.sees("Saturday 9 January 2027 (tomorrow)") and writer.sees("Day before")
  })
}

test "it turns to today from any earlier day" with scenarios {
  with_machine(() => {
    var writer = Writer.start_on_thursday()
    writer.pick(["Day…", "Day before", "Day before"])
    expect writer.sees("Tuesday 5")
    writer.wait_until("08 00:01")
    expect writer.sees("Friday 8 January 2027 (today)")
  })
}

test "a day that he goes back to stays open until the date moves on again" with scenarios {
  with_machine(() => {
    var writer = Writer.start_on_thursday()
    writer.wait_until("08 08:00")
    writer.press(" ")
    writer.pick(["Day…", "Day before"])
    writer.wait_until("08 23:59")
    expect writer.sees("Thursday 7 January 2027 (yesterday)")
    writer.wait_until("09 00:01")
    expect writer.sees("Saturday 9 January 2027 (today)")
  })
}

test "after a sleep it turns within a minute, and the skipped days get no file" with scenarios {
  with_machine(() => {
    var writer = Writer.start_on_thursday()
    writer.wait_until("07 22:00")

    // Some machines' timers count a sleep, and some don't.
    if each(false, true) { main_host().pause(83h) } else { set_clock("11 09:00") }
    writer.wait_until("11 09:01")
    expect writer.sees("Monday 11 January 2027 (today)") and file_names() == ["2027-01-07.txt"]
  })
}

test "a clock that's set back turns nothing" with scenarios {
  with_machine(() => {
    var writer = Writer.start_on_thursday()
    writer.wait_until("07 22:00")
    set_clock("06 22:00")
    writer.wait(1m)
    expect writer.sees("Thursday 7 January 2027 (tomorrow)") and not writer.sees("new day")
  })
}

test "the day waits for a scan to rest, and what he wrote is saved in its own day" with scenarios {
  with_machine(files: [("notes/pace", "4000")], () => {
    var writer = Writer.start_on_thursday("23:59")
    writer.pick(["Numbers…", "1", "2", "3", "4"])
    expect Clock.now() > january("08 00:00") + 20s
    while not writer.highlight().is_empty() {
      expect writer.sees("Thursday 7") and writer.sees("%")
      writer.wait(1s)
    }

    writer.wait(1m)
    expect writer.sees("Friday 8") and writer.sees("It's a new day. Saved 2027-01-07.txt.")
    expect read_file(thursday_file) == as_saved("{dose}1234")
  })
}

test "a day that he goes back to just after midnight, with no rest, stays open" with scenarios {
  with_machine(files: [("notes/pace", "4000")], () => {
    var writer = Writer.start_on_thursday("23:59")
    writer.wait_until("08 00:00")
    writer.pick(["Day…", "Day before"])
    writer.wait(1h)
    expect writer.sees("Wednesday 6")
  })
}

test "a press that wakes the computer starts its scan on today's note" with scenarios {
  with_machine(() => {
    var writer = Writer.start_on_thursday()
    writer.wait(1m)
    set_clock("08 08:00")
    writer.press(each(" ", "\r"))
    expect writer.sees("Friday 8") and writer.sees("It's a new day.")
    expect writer.highlight().first() == "Give" and writer.sees("this row")
  })
}

test "presses that are made while a slow disk holds up the turn choose nothing" with scenarios {
  with_machine(() => {
    set_clock("07 21:00")
    var writer = Writer.start("notes --hold 0s")
    writer.pick(["T"])
    writer.wait(1m)
    set_clock("08 08:00")
    set_disk_fault(:slow(1s))
    for _ in 0..4 { writer.press(" ") }
    while not writer.sees("Friday 8") { writer.wait(100ms) }
    writer.wait(200ms)
    expect writer.sees("· empty") and writer.sees("this row")
    writer.press(" ")
    expect writer.sees("leave the row")
  })
}

// Runs the editor as main does, but the frame that turns the day takes a second longer once its
// events have been handled. With years of notes, that's when the old day's counts are freed.
fn run_with_slow_turn() -> u8 {
  io.make_folders("notes")
  keys = Keys { choose: key_names.read("space"), back: key_names.read("enter") }
  opened = Desk.start(Folder.new("notes"), zone.local(system.time_zone()))
  var state = State { desk: opened, controls: Controls.new(keys, 0s) }
  _ = terminal.full_screen(time_to_stop, screen => with ScreenIo = screen.io() {
    ui.run(edit state, ui.Options {}, (edit draft, edit provider) => with ui.View = edit provider {
      was_due = draft.desk.is_turn_due()
      draft.controls.handle_events(edit draft.desk)
      if was_due and not draft.desk.is_turn_due() { _ = tasks.sleep(1s) }
      view.show(draft.desk.app, draft.desk.title(), draft.controls.keys)
    })
  })

  0
}

test "presses that are made while the new day is slow to draw choose nothing" with scenarios {
  scenarios.run(() => run_with_slow_turn() catch _ { 1 }, autostart: false, () => {
    set_clock("07 21:00")
    var writer = Writer.start("")
    writer.wait(1m)
    set_clock("08 08:00")
    for _ in 0..4 { writer.press(" ") }
    expect writer.sees("Thursday 7")
    writer.wait(800ms)
    expect writer.sees("Friday 8") and writer.sees("· empty") and writer.sees("this row")
    writer.press(" ")
    expect writer.sees("leave the row")
  })
}

test "a slow scan that the computer slept in doesn't hold up the new day" with scenarios {
  with_machine(files: [("notes/pace", "10000")], () => {
    var writer = Writer.start_on_thursday()
    if each(false, true) { writer.press_at("a") }
    if each(false, true) { main_host().pause(11h) } else { set_clock("08 08:00") }
    writer.wait_until("08 08:01")
    expect writer.sees("Friday 8") and read_file(thursday_file) == dose
  })
}

test "a scan carries on after a sleep if the day isn't due to turn, or he presses" with scenarios {
  with_machine(files: [("notes/pace", "10000")], () => {
    var writer = Writer.start_on_thursday()
    if each(false, true) {
      set_clock("07 23:00")
    } else {
      set_clock("08 08:00")
      writer.press("\r")
    }

    writer.pick(["!"])
    expect writer.sees("Thursday 7") and writer.sees("at 8.!▏")
  })
}

test "a note that can't be saved stays open at midnight, until it can be" with scenarios {
  with_machine(() => {
    var writer = Writer.start_on_thursday("23:50")
    Fault.disk_full.during(() => {
      writer.pick(["Numbers…", "1"])
      writer.wait_until("08 00:10")
      expect writer.sees("Thursday 7 January 2027 (yesterday) · not saved") and writer.sees("8.1▏")
      expect writer.pane.frame(0).text().count("NOT SAVED") == 1 and not writer.sees("new day")
      writer.press(" ")
      writer.pick(["2"])
    })

    writer.wait(1m)
    expect writer.sees("Friday 8") and writer.sees("It's a new day.") and not writer.sees("NOT")
    expect read_file(thursday_file) == as_saved("{dose}12")
    expect file_names() == ["2027-01-07.1.bak", "2027-01-07.txt"] and read_file(first_copy) == dose
  })
}

test "while today's note can't be read it says so, and sets the old one aside once" with scenarios {
  with_machine(files: [(friday_file, [0xff])], () => {
    var writer = Writer.start_on_thursday("23:50")
    write_file(thursday_file, "Done. Jo")
    writer.wait_until("08 00:10")
    expect writer.sees("Thursday 7") and writer.sees("open 2027-01-08") and writer.sees("UTF-8")
    expect file_names() == ["2027-01-07.1.bak", "2027-01-07.txt", "2027-01-08.txt"]

    write_file(friday_file, "Tea")
    writer.wait(1m)
    expect writer.sees("Tea▏") and writer.sees("It's a new day. Someone changed")
    expect read_file(thursday_file) == "Done. Jo"
    expect read_file(first_copy) == as_saved(dose)
  })
}

test "whatever fails as the day turns, what he wrote is kept, and it turns in the end"
    with scenarios {
  with_machine(() => {
    var writer = Writer.start_on_thursday()
    writer.pick(["!"])
    writer.wait(1m)
    set_clock("08 00:00")
    simulate(() => writer.wait(20s))

    if writer.process.exit_code() is none {
      writer.wait(1m)
      expect writer.sees("Friday 8")
      expect read_file(thursday_file) == as_saved("{dose}!")
    }

    power_loss()
    kept = read_file("notes/2027-01-07.draft") else read_file(thursday_file)
    expect kept == as_saved("{dose}!") and read_file(friday_file) is none
    expect read_file(thursday_file) == dose or read_file(first_copy) == dose
  })
}

test "a day that turns by itself keeps the text that it saves over" with scenarios {
  with_machine(() => {
    var writer = Writer.slip()
    if each(false, true) {
      writer.wait_until("08 00:01")
    } else {
      writer.wait(1m)
      set_clock("08 08:00")
      writer.press(" ")
    }

    expect read_file(thursday_file) == as_saved("") and read_file(first_copy) == "Insulin"
    expect writer.sees("It's a new day. Saved") and writer.sees("2027-01-07.1.bak")
  })
}

test "if that text can't be kept, the save fails and is tried again" with scenarios {
  with_machine(() => {
    var writer = Writer.slip()
    main_host().edit_disk((edit disk) => disk.denied = [first_copy])
    writer.wait_until("08 00:01")
    expect writer.sees("NOT SAVED") and writer.sees("Thursday 7")
    expect read_file(thursday_file) == "Insulin"

    main_host().edit_disk((edit disk) => disk.denied = [])
    writer.wait(1m)
    expect writer.sees("Friday 8") and read_file(first_copy) == "Insulin"
  })
}

test "the new day's notice names that copy, even if the day was slow to open" with scenarios {
  with_machine(files: [(friday_file, [0xff])], () => {
    var writer = Writer.slip()
    writer.wait_until("08 00:01")
    expect writer.sees("Can't open 2027-01-08")
    write_file(friday_file, "Tea")
    writer.wait(1m)
    expect writer.notice()
      == "It's a new day. What 2027-01-07.txt had before is in 2027-01-07.1.bak."
    expect writer.sees("Friday 8") and read_file(first_copy) == "Insulin"
    expect file_names() == ["2027-01-07.1.bak", "2027-01-07.txt", "2027-01-08.txt"]
  })
}

test "a day that turns by itself makes no copy if no text is saved over" with scenarios {
  with_machine(() => {
    set_clock("07 23:50")
    var writer = Writer.start()
    writer.pick(each<List<Str>>(["T", "e", "a"], ["T", "e", "a", "Save"], ["Save", "T", "e", "a"]))
    writer.wait_until("08 00:01")
    expect writer.sees("It's a new day.") and read_file(thursday_file) == as_saved("Tea")
    expect file_names() == ["2027-01-07.txt"]
  })
}

test "a save or a turn that he chooses makes no copy of his own text" with scenarios {
  with_machine(() => {
    var writer = Writer.slip()
    writer.pick(each<List<Str>>(["Save"], ["Day…", "Day after"], ["Quit…", "Save and quit"]))
    expect read_file(thursday_file) == as_saved("") and file_names() == ["2027-01-07.txt"]
  })
}
