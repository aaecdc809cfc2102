// Writing with the board and the predicted words.
import tasks
import server/scenarios { read_file, write_file }
import ../main { with_machine }
import ./machine { as_saved, file_names, note_path }
import ./writer { Writer }

const padded_note = "Tea.\n\nPresses saved by prediction: 20 \t\n"

test "letters are written by choosing a row and then a letter" with scenarios {
  with_machine(() => {
    var writer = Writer.start()
    writer.pick(["T", "e", "a", "Space", "?"])
    expect writer.sees("Tea ?")
  })
}

test "erasing can be undone, and so can writing" with scenarios {
  with_machine(() => {
    var writer = Writer.start()
    writer.pick(["T", "e", "a", "Erase word", "Undo", "Undo"])
    expect writer.sees("Te▏")
    writer.pick(["Undo", "Undo", "Undo"])
    expect writer.sees("nothing to undo")
  })
}

test "in an empty note, Erase and Undo say that there's nothing to do" with scenarios {
  with_machine(() => {
    var writer = Writer.start()
    writer.pick(["Erase"])
    expect writer.notice() == "There's nothing there."
    writer.pick(["Undo"])
    expect writer.notice() == "There's nothing to undo."
    expect writer.sees("· empty") and file_names().is_empty()
  })
}

test "a time is corrected in the middle of a line" with scenarios {
  with_machine(() => {
    var writer = Writer.start()
    writer.pick(["Numbers…", "8", ":", "3", "0"])
    writer.back()
    writer.pick(["Move…", "← Letter"])
    writer.press_at("← Letter")
    writer.press_at("← Letter")
    writer.back()
    writer.pick(["Erase"])
    writer.back()
    writer.pick(["Numbers…", "9"])
    expect writer.sees("9▏:30")
  })
}

test "the back switch leaves a row, and writes nothing" with scenarios {
  with_machine(() => {
    var writer = Writer.start()
    writer.press_at("Z")
    expect writer.highlight() == ["N"]
    writer.back()
    expect writer.highlight() == ["Space", "E", "T", "I", "H", "U", "K"]
  })
}

test "a word that's been written is predicted, unless it was undone" with scenarios {
  with_machine(() => {
    var writer = Writer.start()
    writer.pick(["T", "e", "a", "Space", "tea", "."])
    expect writer.sees("Tea tea.▏") and writer.sees("4 presses saved")
    writer.pick(["Undo", "Undo", "Undo", "Undo"])
    expect not writer.sees("Tea") and writer.sees("0 presses saved")
  })
}

test "a note is predicted from earlier ones, and saved with its count" with scenarios {
  earlier = as_saved("Please open the window.", presses_saved: 2)
  with_machine(files: [("notes/monday.txt", earlier), ("notes/list.csv", "Eggs")], () => {
    var writer = Writer.start()
    expect writer.sees("· empty") and not writer.sees("Presses") and not writer.sees("Eggs")
    writer.pick(["Please", "open"])
    expect writer.sees("· not saved") and read_file(note_path()) is none
    writer.pick(["Save"])
    expect writer.sees("· saved")
    expect read_file(note_path()) == as_saved("Please open ", presses_saved: 20)
  })
}

test "a count that has blanks after it is still the note's count" with scenarios {
  with_machine(() => {
    write_file(note_path(), padded_note)
    var writer = Writer.start()
    expect writer.sees("Tea.▏") and writer.sees("20 presses saved") and not writer.sees("Presses")
    writer.pick(["Save"])
    expect read_file(note_path()) == as_saved("Tea.", presses_saved: 20)
  })
}

test "a count that has blanks after it teaches no words" with scenarios {
  with_machine(files: [("notes/monday.txt", padded_note)], () => {
    var writer = Writer.start()
    writer.pick(["P"])

    // With no offers, the scan starts at the letters.
    expect writer.sees("P▏") and writer.highlight()[0] == "Space"
  })
}

test "a word that's saved and then undone isn't predicted the next day" with scenarios {
  with_machine(() => {
    var writer = Writer.start()
    writer.pick(["O", "x", "Space", "Save", "Undo", "Undo", "Undo", "Quit…", "Save and quit"])
    writer.wait(24h)
    next_day = Writer.start()
    expect next_day.sees("· empty") and not next_day.sees("Ox")
  })
}

test "an undone word isn't predicted the next day, even if the undoing wasn't saved"
    with scenarios {
  with_machine(() => {
    var writer = Writer.start()
    writer.pick(["O", "x", "Space", "Save", "Undo", "Undo", "Undo"])
    writer.press("\x03")
    writer.wait(24h)
    next_day = Writer.start()
    expect next_day.sees("Still not saved") and not next_day.sees("Ox")
  })
}

test "the smallest screen shows a whole notice, the note and whether it's saved" with scenarios {
  with_machine(files: [("notes/pace", "junk")], () => {
    // The clock starts on 1 March, and this is a Wednesday in September, which has the longest
    // name.
    _ = tasks.sleep(24h * 205)
    write_file(note_path(), "Tea")
    var writer = Writer.start()
    writer.pane.resize(50, 14)
    writer.process.resize(50, 14)
    writer.wait(100ms)
    expect writer.sees("Can't read the pace") and writer.sees("Tea▏") and writer.sees("Quit…")
    writer.pick(["m"])
    expect writer.sees("Wed 22 Sep 2027 (today) · not saved") and writer.sees("1.2 s a step")
  })
}
