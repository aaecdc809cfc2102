// Choosing whole lines from earlier notes.
import server/scenarios { read_file, write_file }
import ../main { with_machine }
import ./machine { as_saved, corrected, dose, note_path, set_clock, wednesday_file }
import ./writer { Writer }

const turning = "Open the curtains.\nGive 2.5 ml at 8.\nTurn me.\n"

fn write_days_with_lines() {
  write_file(note_path(-3), "{turning}Soup for lunch.")
  write_file(note_path(-2), "{turning}Call Tom.")
  write_file(
    note_path(-1),
    "Open the curtains.\nGive 5 ml at 8.\nTurn me.\nGive 10 ml at 20:30.\nTurn me.\nBuy milk.",
  )
  write_file(note_path(1), "Give 7 ml at 8.")
  write_file("notes/old.txt", "Feed the cat.")
}

test "lines are chosen from earlier days, and saved with their count" with scenarios {
  with_machine(() => {
    write_days_with_lines()
    var writer = Writer.start()
    writer.pick(["Lines…"])
    expect writer.lines()
      == "Open the curtains. | Give 5 ml at 8. | Turn me. | Give 10 ml at 20:30. | Buy milk."
    writer.pick(["More lines"])
    expect writer.lines() == "Call Tom. | Soup for lunch."
    writer.pick(["Call Tom.", "Give 5 ml at 8."])
    writer.back()
    writer.pick(["Save"])
    expect read_file(note_path()) == as_saved("Call Tom.\nGive 5 ml at 8.\n", presses_saved: 48)
  })
}

test "another day's lines come from the notes before that day" with scenarios {
  with_machine(() => {
    (yesterday, wanted) = each(
      ("", "Open the curtains. | Give 2.5 ml at 8. | Turn me. | Call Tom. | Soup for lunch."),
      ("Give 6 ml at 8.\n", "Turn me. | Open the curtains. | Call Tom. | Soup for lunch."),
    )
    write_days_with_lines()
    write_file(note_path(-1), yesterday)
    var writer = Writer.start()
    writer.pick(["Day…", "Day before"])
    writer.back()
    writer.pick(["Lines…"])
    expect writer.lines() == wanted
  })
}

test "a dose that's changed today is the only one offered tomorrow" with scenarios {
  with_machine(() => {
    write_file(note_path(-1), "Give 5")
    var writer = Writer.start()
    writer.pick(["Lines…", "Give 5"])
    writer.back()
    writer.pick(["Erase", "Erase", "Numbers…", "6"])
    writer.back()
    writer.pick(["Day…", "Day after"])
    writer.back()
    writer.pick(["Lines…"])
    expect writer.lines() == "Give 6"
  })
}

test "Lines… offers a dose as it was corrected, and writes that" with scenarios {
  with_machine(files: [(wednesday_file, dose)], () => {
    set_clock("07 09:00")
    var writer = Writer.start()
    writer.pick(["Lines…"])
    expect writer.lines() == dose
    writer.back()
    write_file(wednesday_file, corrected)
    writer.pick(["Lines…"])
    expect writer.lines() == corrected
    writer.pick([corrected])
    expect read_file("notes/2027-01-07.draft") == as_saved("{corrected}\n", presses_saved: 34)
    writer.pick(["Undo"])
    expect writer.sees("· empty") and writer.lines() == corrected
  })
}

test "Lines… follows a note that's added, and then can't be read" with scenarios {
  with_machine(files: [("notes/2027-01-05.txt", "{dose}\nCall Tom.")], () => {
    set_clock("07 09:00")
    var writer = Writer.start()
    write_file(wednesday_file, corrected)
    writer.pick(["Lines…"])
    expect writer.lines() == "{corrected} | Call Tom."
    writer.back()
    write_file(wednesday_file, [0xff])
    writer.pick(["Lines…"])
    expect writer.lines() == "Call Tom." and writer.sees("Can't read 2027-01-06.txt")
  })
}
