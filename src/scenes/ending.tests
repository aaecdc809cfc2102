// The exit status, and what's printed once the screen has closed.
import server/scenarios { main_host, read_file, write_file }
import ../main { with_machine }
import ./machine {
  Fault, as_saved, corrected, dose, file_names, first_copy, note_path, thursday_file,
}
import ./writer { Writer }

type CallCount = Int where 0 <= it <= 80  // A try makes about 50.

test "Ctrl-C isn't a success" with scenarios {
  with_machine(() => {
    var writer = Writer.start()
    writer.press("\x03")
    expect writer.process.wait_for_exit(1s) == 130
  })
}

test "Save and quit prints where the version that it replaced is, if there is one" with scenarios {
  with_machine(() => {
    var writer = Writer.start_on_thursday("09:00")
    writer.pick(["!"])
    is_corrected = each(true, false)
    if is_corrected { write_file(thursday_file, corrected) }
    writer.pick(["Quit…", "Save and quit"])
    expect read_file(thursday_file) == as_saved("{dose}!")
    if is_corrected {
      expect writer.last_words()
        == "Saved 2027-01-07.txt. The version that it replaced is in 2027-01-07.1.bak."
      expect read_file(first_copy) == corrected
    } else {
      expect writer.last_words() == "" and file_names() == ["2027-01-07.txt"]
    }
  })
}

test "Save and quit prints where his own version is, even at a second try" with scenarios {
  with_machine(() => {
    var writer = Writer.fail_to_quit(:folder_away)
    writer.pick(["Save and quit"])
    expect writer.last_words()
      == "Someone changed 2027-01-07.txt. Your version is in 2027-01-07.1.bak."
  })
}

test "whichever call fails, quitting says whose version each .bak has" (
  has_change: Bool,
  is_corrected: Bool,
  calls_that_work: CallCount,
) with scenarios {
  set_time_limit(120s)
  with_machine(files: [("notes/pace", "400")], () => {
    var writer = Writer.start_on_thursday("09:00")
    if has_change { writer.pick(["!"]) }
    if is_corrected { write_file(thursday_file, corrected) }
    main_host().edit_disk((edit disk) => disk.failing_calls = [calls_that_work])
    writer.pick(["Quit…", "Save and quit"])
    main_host().edit_disk((edit disk) => disk.failing_calls = [])
    if writer.sees("NOT SAVED") { writer.pick(["Save and quit"]) }

    printed = writer.last_words()
    copies = file_names().filter(name => name.ends_with(".bak"))
    expect printed.count(".bak") == copies.size and copies.is_empty() != is_corrected
    for name in copies {
      is_theirs = read_file("notes/{name}") == corrected
      expect printed.contains(
        "{if is_theirs { "it replaced" } else { "Your version" }} is in {name}"
      )
    }
  })
}

test "Ctrl-C doesn't print a notice that has been shown" with scenarios {
  with_machine(() => {
    var writer = Writer.start_on_thursday("09:00")
    write_file(thursday_file, corrected)
    writer.pick(["Day…", "Day after"])
    expect writer.notice() == "Someone changed 2027-01-07.txt. Your version is in 2027-01-07.1.bak."
    writer.press("\x03")
    expect writer.last_words(status: 130) == ""
  })
}

test "Ctrl-C after a failed try to quit sets his version aside, and prints where" with scenarios {
  with_machine(() => {
    var writer = Writer.fail_to_quit(:folder_away)
    writer.press("\x03")
    expect writer.last_words(status: 130)
      == "Someone changed 2027-01-07.txt. Your version is in 2027-01-07.1.bak."
    expect read_file(thursday_file) == corrected and read_file(first_copy) == as_saved(dose)
    expect file_names() == ["2027-01-07.1.bak", "2027-01-07.txt"]
  })
}

test "a note that can't be kept at all is printed at the end" with scenarios {
  with_machine(() => {
    write_file(note_path(), "Tea\nMilk")
    var writer = Writer.start()
    Fault.disk_full.during(() => {
      writer.pick(["y"])
      expect writer.sees("Can't keep a draft")
      writer.press("\x03")
      expect writer.process.wait_for_exit(1s) == 1 and writer.sees("Tea\nMilky")
    })
  })
}

test "a note that still can't be set aside is printed at the end" with scenarios {
  with_machine(() => {
    var writer = Writer.fail_to_quit(:disk_full)
    each(Fault.all).during(() => writer.press("\x03"))
    expect writer.process.wait_for_exit(1s) == 1 and writer.sees("{dose}\n")
    expect read_file(thursday_file) == corrected
  })
}

test "a note that's printed at the end is followed by the reason" with scenarios {
  with_machine(() => {
    var writer = Writer.fail_to_quit(:disk_full)
    has_change = each(false, true)
    Fault.disk_full.during(() => {
      if has_change { writer.pick(["Keep writing", "!"]) }
      writer.press("\x03")
    })

    reason = if has_change {
      `can't update the draft, so the note is printed above: "notes/2027-01-07.draft"`
    } else {
      `the note is printed above. NOT SAVED: "notes/2027-01-07.1.bak"`
    }

    note = if has_change { "{dose}!" } else { dose }
    expect writer.last_words(status: 1) == "{note}\ntwoswitch: {reason}: the disk is full"
  })
}
