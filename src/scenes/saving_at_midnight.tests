// What becomes of the old note when the day turns by itself.
import server/scenarios { main_host, power_loss, read_file, write_file }
import ../main { with_machine }
import ./machine {
  Fault, as_saved, dose, file_names, first_copy, friday_file, set_clock, thursday_file,
}
import ./writer { Writer }

// He erases the whole of a saved note by mistake, shortly before midnight.
fn Writer.slip() -> Writer {
  set_clock("07 23:50")
  write_file(thursday_file, "Insulin")
  var writer = Writer.start()
  writer.pick(["Erase word"])
  writer
}

test "a day that turns by itself keeps the text that it saves over" with scenarios {
  with_machine(() => {
    var writer = Writer.slip()
    if each(false, true) {
      writer.wait_until("08 00:01")
    } else {
      writer.wait(1m)
      set_clock("08 08:00")
      writer.press(" ")
    }

    expect read_file(thursday_file) == as_saved("") and read_file(first_copy) == "Insulin"
    expect writer.sees("It's a new day. Saved") and writer.sees("2027-01-07.1.bak")
  })
}

test "if that text can't be kept, the save fails and is tried again" with scenarios {
  with_machine(() => {
    var writer = Writer.slip()
    main_host().edit_disk((edit disk) => disk.denied = [first_copy])
    writer.wait_until("08 00:01")
    expect writer.sees("NOT SAVED") and writer.sees("Thursday 7")
    expect read_file(thursday_file) == "Insulin"

    main_host().edit_disk((edit disk) => disk.denied = [])
    writer.wait(1m)
    expect writer.sees("Friday 8") and read_file(first_copy) == "Insulin"
  })
}

test "the new day's notice names that copy, even if the day was slow to open" with scenarios {
  with_machine(files: [(friday_file, [0xff])], () => {
    var writer = Writer.slip()
    writer.wait_until("08 00:01")
    expect writer.sees("Can't open 2027-01-08")
    write_file(friday_file, "Tea")
    writer.wait(1m)
    expect writer.notice()
      == "It's a new day. What 2027-01-07.txt had before is in 2027-01-07.1.bak."
    expect writer.sees("Friday 8") and read_file(first_copy) == "Insulin"
    expect file_names() == ["2027-01-07.1.bak", "2027-01-07.txt", "2027-01-08.txt"]
  })
}

test "a day that turns by itself makes no copy if no text is saved over" with scenarios {
  with_machine(() => {
    set_clock("07 23:50")
    var writer = Writer.start()
    writer.pick(each<List<Str>>(["T", "e", "a"], ["T", "e", "a", "Save"], ["Save", "T", "e", "a"]))
    writer.wait_until("08 00:01")
    expect writer.sees("It's a new day.") and read_file(thursday_file) == as_saved("Tea")
    expect file_names() == ["2027-01-07.txt"]
  })
}

test "a save or a turn that he chooses makes no copy of his own text" with scenarios {
  with_machine(() => {
    var writer = Writer.slip()
    writer.pick(each<List<Str>>(["Save"], ["Day…", "Day after"], ["Quit…", "Save and quit"]))
    expect read_file(thursday_file) == as_saved("") and file_names() == ["2027-01-07.txt"]
  })
}

test "a note that can't be saved stays open at midnight, until it can be" with scenarios {
  with_machine(() => {
    var writer = Writer.start_on_thursday("23:50")
    Fault.disk_full.during(() => {
      writer.pick(["Numbers…", "1"])
      writer.wait_until("08 00:10")
      expect writer.sees("Thursday 7 January 2027 (yesterday) · not saved") and writer.sees("8.1▏")
      expect writer.pane.frame(0).text().count("NOT SAVED") == 1 and not writer.sees("new day")
      writer.press(" ")
      writer.pick(["2"])
    })

    writer.wait(1m)
    expect writer.sees("Friday 8") and writer.sees("It's a new day.") and not writer.sees("NOT")
    expect read_file(thursday_file) == as_saved("{dose}12")
    expect file_names() == ["2027-01-07.1.bak", "2027-01-07.txt"] and read_file(first_copy) == dose
  })
}

test "while today's note can't be read it says so, and sets the old one aside once" with scenarios {
  with_machine(files: [(friday_file, [0xff])], () => {
    var writer = Writer.start_on_thursday("23:50")
    write_file(thursday_file, "Done. Jo")
    writer.wait_until("08 00:10")
    expect writer.sees("Thursday 7") and writer.sees("open 2027-01-08") and writer.sees("UTF-8")
    expect file_names() == ["2027-01-07.1.bak", "2027-01-07.txt", "2027-01-08.txt"]

    write_file(friday_file, "Tea")
    writer.wait(1m)
    expect writer.sees("Tea▏") and writer.sees("It's a new day. Someone changed")
    expect read_file(thursday_file) == "Done. Jo"
    expect read_file(first_copy) == as_saved(dose)
  })
}

test "whatever fails as the day turns, what he wrote is kept, and it turns in the end"
    with scenarios {
  with_machine(() => {
    var writer = Writer.start_on_thursday()
    writer.pick(["!"])
    writer.wait(1m)
    set_clock("08 00:00")
    simulate(() => writer.wait(20s))

    if writer.process.exit_code() is none {
      writer.wait(1m)
      expect writer.sees("Friday 8")
      expect read_file(thursday_file) == as_saved("{dose}!")
    }

    power_loss()
    kept = read_file("notes/2027-01-07.draft") else read_file(thursday_file)
    expect kept == as_saved("{dose}!") and read_file(friday_file) is none
    expect read_file(thursday_file) == dose or read_file(first_copy) == dose
  })
}
