// Turning to another day by choice, and the drafts that other days have.
import server/scenarios { read_file, write_file }
import ../main { with_machine }
import ./machine { Fault, as_saved, note_path }
import ./writer { Writer }

test "turning to tomorrow saves today's note, and predicts from it" with scenarios {
  with_machine(() => {
    var writer = Writer.start()
    writer.pick(["O", "x", "Day…", "Day after"])
    expect writer.sees("(tomorrow) · empty")
    expect read_file(note_path()) == as_saved("Ox")
    writer.back()
    writer.pick(["Ox", "Day…", "Today"])
    expect writer.sees("(today) · saved") and writer.sees("Ox▏")
    expect read_file(note_path(1)) == as_saved("Ox ", presses_saved: 4)

    // Looking at a day doesn't make a note for it.
    writer.pick(["Day before", "Today"])
    expect read_file(note_path(-1)) is none
  })
}

test "after the day has turned by itself, Day before and Today go by the new date" with scenarios {
  with_machine(() => {
    var writer = Writer.start()
    writer.wait(24h)
    writer.press(" ")
    expect writer.sees("Tuesday 2 March 2027 (today)")
    writer.pick(["Day…", "Day before"])
    expect writer.sees("(yesterday)")
    writer.pick(["Today"])
    expect writer.sees("Tuesday 2 March 2027 (today)")
  })
}

test "a note stays open if it can't be saved, or the next can't be read" with scenarios {
  with_machine(() => {
    write_file(note_path(1), [0xff])
    var writer = Writer.start()
    writer.pick(["T", "Day…", "Day after"])
    expect writer.sees("Can't open") and writer.sees("(today) · saved")
    writer.back()
    Fault.disk_full.during(() => {
      writer.pick(["e", "Day…", "Day before"])
      expect writer.sees("NOT SAVED") and writer.sees("Te▏")
    })
  })
}

test "a draft from another day is pointed out, and comes back on that day" with scenarios {
  with_machine(() => {
    write_file(note_path(-1).replace("txt", "draft"), "Tea")
    var writer = Writer.start()
    expect writer.sees("Still not saved")
    writer.pick(["Day…", "Day before"])
    expect writer.sees("Tea▏") and writer.sees("(yesterday) · not saved")
  })
}

test "two days that aren't saved are both named" with scenarios {
  with_machine(() => {
    for day in ["05", "06"] { write_file("notes/2027-01-{day}.draft", "Tea") }
    expect Writer.start_on_thursday().notice() == "Still not saved: 2027-01-05 and 2027-01-06."
  })
}

test "of three drafts or unreadable files, the first is named and the rest counted" with scenarios {
  with_machine(() => {
    for day in ["04", "05", "06"] { write_file("notes/2027-01-{day}.draft", "Tea") }
    for name in ["a", "b", "c"] { write_file("notes/{name}.txt", [0xff]) }
    expect Writer.start_on_thursday().notice()
      == "Still not saved: 2027-01-04 and 2 more. Can't read a.txt and 2 more for prediction."
  })
}
