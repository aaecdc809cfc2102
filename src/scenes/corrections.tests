// Someone else changes the file of the note that's open, and both versions are kept.
import unix
import server/scenarios { read_file, write_file }
import ../main { with_machine }
import ./machine {
  Fault, as_saved, corrected, dose, file_names, first_copy, note_path, thursday_file,
}
import ./writer { Writer }

test "saving keeps what someone else has written in the file meanwhile" with scenarios {
  with_machine(() => {
    var writer = Writer.start()
    for number, theirs in ["Out of milk. Jo", "Got milk. Jo"] {
      write_file(note_path(), theirs)
      writer.pick(["?", "Save"])
      expect read_file(note_path().replace("txt", "{number + 1}.bak")) == theirs
    }

    writer.pick(["?", "Save"])
    expect read_file(note_path().replace("txt", "3.bak")) is none
  })
}

test "leaving a saved note that someone has written over keeps both versions" with scenarios {
  with_machine(() => {
    var writer = Writer.start()
    writer.pick(["T", "Save"])
    write_file(note_path(), "Out of milk. Jo")
    writer.pick(["Day…", "Day after"])
    expect read_file(note_path()) == "Out of milk. Jo"
    expect read_file(note_path().replace("txt", "1.bak")) == as_saved("T")
    expect writer.sees("(tomorrow)") and writer.sees("1.bak")
  })
}

test "it doesn't quit if a note that was written over can't be set aside" with scenarios {
  with_machine(() => {
    write_file(note_path(), "Tea")
    var writer = Writer.start()
    write_file(note_path(), [0xff])
    Fault.disk_full.during(() => {
      writer.pick(["Quit…", "Save and quit"])
      expect writer.sees("NOT SAVED") and writer.sees("· not saved") and writer.sees("Tea▏")
    })
  })
}

test "a correction outlasts a fault at midnight, and is the dose on offer" with scenarios {
  with_machine(() => {
    var writer = Writer.start_on_thursday("23:50")
    write_file(thursday_file, corrected)
    each(Fault.all).during(() => writer.wait_until("08 00:01"))
    expect writer.sees("NOT SAVED") and writer.sees("Thursday 7")
    writer.wait(1m)
    expect writer.sees("It's a new day. Someone changed")
    expect read_file(thursday_file) == corrected and read_file(first_copy) == as_saved(dose)
    writer.press(" ")
    writer.pick(["Lines…"])
    expect writer.lines() == corrected
  })
}

test "a correction outlasts a Save and quit that fails and is chosen again" with scenarios {
  with_machine(() => {
    var writer = Writer.fail_to_quit(each(Fault.all))
    writer.pick(["Save and quit"])
    expect writer.process.wait_for_exit(1s) == 0
    expect read_file(thursday_file) == corrected and read_file(first_copy) == as_saved(dose)
    expect file_names() == ["2027-01-07.1.bak", "2027-01-07.txt"]
  })
}

test "what he writes between two tries to quit goes in the note's file" with scenarios {
  with_machine(() => {
    var writer = Writer.fail_to_quit(each(Fault.all))
    writer.pick(["Keep writing", "!", "Quit…", "Save and quit"])
    expect writer.process.wait_for_exit(1s) == 0
    expect read_file(thursday_file) == as_saved("{dose}!") and read_file(first_copy) == corrected
  })
}

test "after a failed try to quit, his old note doesn't come back as a draft" with scenarios {
  with_machine(() => {
    var writer = Writer.fail_to_quit(each(Fault.all))
    writer.pick(["Keep writing"])
    signal = each(unix.SignalKind.kill, :term)
    writer.process.signal(signal)
    writer.wait(1s)
    expect signal is :kill or read_file(first_copy) == as_saved(dose)
    writer = Writer.start()
    expect writer.sees(corrected) and writer.sees("· saved")
  })
}

test "a Save that failed outranks an earlier correction, but not a later one" with scenarios {
  with_machine(() => {
    var writer = Writer.start_on_thursday("09:00")
    is_corrected_first = each(true, false)
    if is_corrected_first { write_file(thursday_file, corrected) }
    each(Fault.all).during(() => writer.pick(["Save"]))
    expect writer.sees("NOT SAVED")
    if not is_corrected_first { write_file(thursday_file, corrected) }

    writer.pick(["Quit…", "Save and quit"])
    expect writer.process.wait_for_exit(1s) == 0
    (in_file, in_copy) = (read_file(thursday_file) else "", read_file(first_copy) else "")
    expect [in_file, in_copy]
      == if is_corrected_first { [as_saved(dose), corrected] } else { [corrected, as_saved(dose)] }
  })
}

test "a change that's undone while the folder is away doesn't hide a correction" with scenarios {
  with_machine(() => {
    var writer = Writer.start_on_thursday()
    writer.pick(["!"])
    Fault.folder_away.during(() => writer.pick(["Undo"]))
    write_file(thursday_file, corrected)
    writer.wait_until("08 00:01")
    writer.press(" ")
    writer.pick(["Lines…"])
    expect writer.lines() == corrected
  })
}
