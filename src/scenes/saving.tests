// Saving a note, and the draft that keeps it until then.
import server/scenarios { main_host, power_loss, read_file, write_file }
import ../main { with_machine }
import ./machine { Fault, as_saved, note_path }
import ./writer { Writer }

test "quitting asks first and saves, and the note carries on next time" with scenarios {
  with_machine(() => {
    write_file(note_path(), as_saved("Tea ", presses_saved: 10))
    var writer = Writer.start()
    writer.pick(["Quit…", "Keep writing", "tea", "Quit…", "Save and quit"])
    expect writer.process.wait_for_exit(1s) == 0
    expect read_file(note_path()) == as_saved("Tea tea ", presses_saved: 16)
    expect Writer.start().sees("Tea tea ▏")
  })
}

test "on a full disk it says so, doesn't quit, and can save later" with scenarios {
  with_machine(() => {
    var writer = Writer.start()
    Fault.disk_full.during(() => {
      writer.pick(["T", "Quit…", "Save and quit"])
      expect writer.sees("NOT SAVED") and writer.sees("· not saved")
    })

    writer.pick(["Save and quit"])
    expect writer.process.wait_for_exit(1s) == 0
    expect read_file(note_path()) == as_saved("T")
  })
}

test "Save and quit writes a saved note again if its file has gone" with scenarios {
  with_machine(() => {
    var writer = Writer.start()
    writer.pick(["T", "Save"])
    path = note_path()
    main_host().edit_disk((edit disk) => disk.files.retain((name, _) => not name.ends_with(path)))
    expect read_file(path) is none
    writer.pick(["Quit…", "Save and quit"])
    expect writer.process.wait_for_exit(1s) == 0
    expect read_file(path) == as_saved("T")
  })
}

test "unsaved writing comes back however the program ends, and isn't in the note" with scenarios {
  with_machine(() => {
    write_file(note_path(), "Tea")
    var writer = Writer.start()
    writer.pick(["m"])
    writer.process.signal(each(:kill, :term, :hup))
    writer.wait(1s)
    expect read_file(note_path()) == "Tea"

    write_file(note_path(), "Tea. Done, Jo")
    writer = Writer.start()
    expect writer.sees("Team▏") and writer.sees("· not saved")
    writer.pick(["Save"])
    expect read_file(note_path().replace("txt", "1.bak")) == "Tea. Done, Jo"
    expect read_file(note_path().replace("txt", "draft")) is none
  })
}

test "a choice that was undone doesn't come back from the draft" with scenarios {
  with_machine(() => {
    var writer = Writer.start()
    writer.pick(["T", "Undo"])
    writer.process.signal(:kill)
    writer.wait(1s)
    expect Writer.start().sees("· empty")
  })
}

test "whatever fails, the note is whole, and what the screen called kept is kept" with scenarios {
  with_machine(() => {
    write_file(note_path(), "Tea")
    var writer = Writer.start(), shown = "Tea", was_kept = false
    simulate(() => {
      if writer.reaches("m") and writer.reaches("m") {
        if writer.sees("Team▏") { (shown, was_kept) = ("Team", not writer.sees("Can't keep")) }
        _ = writer.reaches("Save") and writer.reaches("Save")
      }
    })

    // A pause may have held up the last frame. After a panic, a choice is dropped, and the screen
    // goes on showing the old text.
    writer.wait(1s)
    if writer.sees("Team▏") { shown = "Team" }
    was_saved = writer.sees("Saved")

    power_loss()
    file = read_file(note_path())
    expect file == as_saved(shown) or (not was_saved and file == "Tea")
    again = Writer.start()
    if was_kept or was_saved {
      expect again.sees("{shown}▏")
    } else {
      expect again.sees("Tea▏") or again.sees("Team▏")
    }
  })
}
