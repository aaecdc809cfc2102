// Choosing the pace, and keeping it for next time.
import server/scenarios { write_file }
import ../main { with_machine }
import ./writer { Writer, hold }

test "the highlight steps at the chosen pace, which is kept for next time" with scenarios {
  with_machine(() => {
    var writer = Writer.start()
    writer.pick(["Faster"])
    expect writer.sees("1 s a step")
    writer.press_at("Slower")
    writer.press_at("Slower")
    writer.press("\x03")

    writer = Writer.start()
    expect writer.sees("1.5 s a step")
    writer.press_at("A")
    writer.wait(hold)
    for (now, next) in [("A", "O"), ("O", "S"), ("S", "D")] {
      writer.wait(1300ms)
      expect writer.highlight() == [now]
      writer.wait(200ms)
      expect writer.highlight() == [next]
    }
  })
}

test "a pace that's too fast can be slowed with no timing at all" with scenarios {
  with_machine(files: [("notes/pace", "200")], () => {
    var writer = Writer.start()
    for slower in ["0.25", "0.3", "0.4"] {
      writer.wait(1m)
      expect writer.highlight().is_empty() and writer.sees("carry on slower")
      writer.back()
      expect writer.sees("{slower} s a step")
    }
  })
}

test "at the fastest pace, Faster says so and stays highlighted" with scenarios {
  with_machine(files: [("notes/pace", "200")], () => {
    var writer = Writer.start("notes --hold 0s")
    for _ in 0..2 {
      while not writer.highlight().has("Faster") { writer.wait(20ms) }
      writer.wait(50ms)
      writer.press(" ")
    }

    expect writer.notice() == "The pace can't go any further."
    expect writer.sees("0.2 s a step") and writer.highlight() == ["Faster"]
  })
}

test "a damaged pace doesn't stop the writing" with scenarios {
  with_machine(files: [("notes/pace", "0")], () => {
    writer = Writer.start()
    expect writer.sees("Can't read the pace") and writer.sees("1.2 s a step")
  })
}

test "a pace that can't be kept for next time is still used" with scenarios {
  with_machine(() => {
    var writer = Writer.start()
    write_file("notes/pace/makes_it_a_folder", "")
    writer.pick(["Slower"])
    expect writer.sees("1.5 s a step")
    expect writer.notice().starts_with("Can't keep this pace for next time:")
  })
}
