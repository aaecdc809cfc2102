// When the day turns by itself, and when it waits or stays.
import server/scenarios { main_host, read_file, set_disk_fault }
import ../main { with_machine }
import ./machine { as_saved, dose, file_names, friday_file, january, set_clock, thursday_file }
import ./writer { Writer }

test "left alone since the evening, it has the new day's note by a minute past" with scenarios {
  with_machine(() => {
    var writer = Writer.start_on_thursday()
    writer.wait_until("07 23:59")
    expect writer.sees("Thursday 7 January 2027 (today) · saved") and writer.sees(dose)
    writer.wait_until("08 00:01")
    expect writer.sees("Friday 8 January 2027 (today) · empty") and writer.sees("It's a new day.")
    expect read_file(thursday_file) == dose and file_names() == ["2027-01-07.txt"]
  })
}

test "the new day starts at the letters, and its lines come from the day before" with scenarios {
  with_machine(files: [("notes/2027-01-06.txt", "Give 2.5 ml at 8.")], () => {
    var writer = Writer.start_on_thursday()
    writer.pick(["Numbers…"])
    writer.wait_until("08 00:01")
    expect writer.sees("Friday 8") and writer.sees("Lines…") and not writer.sees("%")
    writer.press(" ")
    writer.pick(["Lines…"])
    expect writer.lines() == dose
  })
}

test "a note that was written ahead is opened on its day" with scenarios {
  with_machine(files: [(friday_file, as_saved("Dentist at 10.", presses_saved: 6))], () => {
    var writer = Writer.start_on_thursday()
    writer.wait_until("08 00:01")
    expect writer.sees("Friday 8 January 2027 (today) · saved")
    expect writer.sees("Dentist at 10.▏") and writer.sees("6 presses saved")
  })
}

test "tomorrow's note stays as it is when its day comes" with scenarios {
  with_machine(() => {
    var writer = Writer.start_on_thursday()
    writer.pick(["Day…", "Day after"])
    writer.back()
    writer.pick(["T", "e", "a"])
    writer.wait_until("08 00:01")
    expect writer.sees("Friday 8 January 2027 (today) · not saved") and writer.sees("Tea▏")
    expect not writer.sees("new day") and read_file(friday_file) is none
    writer.press(" ")
    writer.pick(["Undo"])
    expect writer.sees("Te▏")
  })
}

test "a later day's note stays open on the same page" with scenarios {
  with_machine(() => {
    var writer = Writer.start_on_thursday("23:50")
    writer.pick(["Day…", "Day after", "Day after"])
    writer.wait_until("08 00:01")
    expect writer.sees("Saturday 9 January 2027 (tomorrow)") and writer.sees("Day before")
  })
}

test "it turns to today from any earlier day" with scenarios {
  with_machine(() => {
    var writer = Writer.start_on_thursday()
    writer.pick(["Day…", "Day before", "Day before"])
    expect writer.sees("Tuesday 5")
    writer.wait_until("08 00:01")
    expect writer.sees("Friday 8 January 2027 (today)")
  })
}

test "a day that he goes back to stays open until the date moves on again" with scenarios {
  with_machine(() => {
    var writer = Writer.start_on_thursday()
    writer.wait_until("08 08:00")
    writer.press(" ")
    writer.pick(["Day…", "Day before"])
    writer.wait_until("08 23:59")
    expect writer.sees("Thursday 7 January 2027 (yesterday)")
    writer.wait_until("09 00:01")
    expect writer.sees("Saturday 9 January 2027 (today)")
  })
}

test "after a sleep it turns within a minute, and the skipped days get no file" with scenarios {
  with_machine(() => {
    var writer = Writer.start_on_thursday()
    writer.wait_until("07 22:00")

    // Some machines' timers count a sleep, and some don't.
    if each(false, true) { main_host().pause(83h) } else { set_clock("11 09:00") }
    writer.wait_until("11 09:01")
    expect writer.sees("Monday 11 January 2027 (today)") and file_names() == ["2027-01-07.txt"]
  })
}

test "a clock that's set back turns nothing" with scenarios {
  with_machine(() => {
    var writer = Writer.start_on_thursday()
    writer.wait_until("07 22:00")
    set_clock("06 22:00")
    writer.wait(1m)
    expect writer.sees("Thursday 7 January 2027 (tomorrow)") and not writer.sees("new day")
  })
}

test "the day waits for a scan to rest, and what he wrote is saved in its own day" with scenarios {
  with_machine(files: [("notes/pace", "4000")], () => {
    var writer = Writer.start_on_thursday("23:59")
    writer.pick(["Numbers…", "1", "2", "3", "4"])
    expect Clock.now() > january("08 00:00") + 20s
    while not writer.highlight().is_empty() {
      expect writer.sees("Thursday 7") and writer.sees("%")
      writer.wait(1s)
    }

    writer.wait(1m)
    expect writer.sees("Friday 8") and writer.sees("It's a new day. Saved 2027-01-07.txt.")
    expect read_file(thursday_file) == as_saved("{dose}1234")
  })
}

test "a day that he goes back to just after midnight, with no rest, stays open" with scenarios {
  with_machine(files: [("notes/pace", "4000")], () => {
    var writer = Writer.start_on_thursday("23:59")
    writer.wait_until("08 00:00")
    writer.pick(["Day…", "Day before"])
    writer.wait(1h)
    expect writer.sees("Wednesday 6")
  })
}

test "a press that wakes the computer starts its scan on today's note" with scenarios {
  with_machine(() => {
    var writer = Writer.start_on_thursday()
    writer.wait(1m)
    set_clock("08 08:00")
    writer.press(each(" ", "\r"))
    expect writer.sees("Friday 8") and writer.sees("It's a new day.")
    expect writer.highlight().first() == "Give" and writer.sees("this row")
  })
}

test "presses that are made while a slow disk holds up the turn choose nothing" with scenarios {
  with_machine(() => {
    set_clock("07 21:00")
    var writer = Writer.start("notes --hold 0s")
    writer.pick(["T"])
    writer.wait(1m)
    set_clock("08 08:00")
    set_disk_fault(:slow(1s))
    for _ in 0..4 { writer.press(" ") }
    while not writer.sees("Friday 8") { writer.wait(100ms) }
    writer.wait(200ms)
    expect writer.sees("· empty") and writer.sees("this row")
    writer.press(" ")
    expect writer.sees("leave the row")
  })
}

test "a slow scan that the computer slept in doesn't hold up the new day" with scenarios {
  with_machine(files: [("notes/pace", "10000")], () => {
    var writer = Writer.start_on_thursday()
    if each(false, true) { writer.press_at("a") }
    if each(false, true) { main_host().pause(11h) } else { set_clock("08 08:00") }
    writer.wait_until("08 08:01")
    expect writer.sees("Friday 8") and read_file(thursday_file) == dose
  })
}

test "a scan carries on after a sleep if the day isn't due to turn, or he presses" with scenarios {
  with_machine(files: [("notes/pace", "10000")], () => {
    var writer = Writer.start_on_thursday()
    if each(false, true) {
      set_clock("07 23:00")
    } else {
      set_clock("08 08:00")
      writer.press("\r")
    }

    writer.pick(["!"])
    expect writer.sees("Thursday 7") and writer.sees("at 8.!▏")
  })
}
