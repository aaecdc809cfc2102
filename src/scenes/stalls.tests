// Switches that are held, and presses that are made while the machine stalls.
import tasks
import server/scenarios { main_host }
import ../main { with_machine }
import ./writer { Writer }

// These are in milliseconds.
type RepeatDelay = Int where 250 <= it <= 660
type StallTime = Int where 1 <= it <= 2500

test "a switch that's held writes nothing more, and the highlight waits for it" with scenarios {
  with_machine(() => {
    var writer = Writer.start()
    writer.press_at("A")
    writer.wait(400ms)
    for _ in 0..30 { writer.press(" ") }
    expect writer.highlight() == ["A"] and writer.sees("· empty")
  })
}

test "a switch that's held through a stall writes nothing" with scenarios {
  with_machine(() => {
    var writer = Writer.start()
    writer.press_at("A")
    for _ in 0..10 { writer.press(" ") }
    main_host().pause(350ms)
    for _ in 0..10 { writer.press(" ") }
    expect writer.highlight() == ["A"] and writer.sees("· empty")
  })
}

test "a held switch counts once, whenever the machine stalls" (
  delay: RepeatDelay,
  start: StallTime,
  length: StallTime,
) with scenarios {
  set_time_limit(120s)
  with_machine(() => {
    var writer = Writer.start()
    writer.process.type_text(" ")
    for ms in 0..max(start + length, delay) + 300 by 10 {
      if start <= ms < start + 10 { main_host().pause(1ms * length) }
      if ms >= delay and (ms - delay) % 40 < 10 { writer.process.type_text(" ") }
      _ = tasks.sleep(10ms)
    }

    writer.wait(300ms)
    expect writer.highlight() == ["Space"] and writer.sees("· empty")

    // Once it's been let go, it counts again.
    writer.press(" ")
    expect writer.sees("│  ▏")
  })
}

test "presses made while the machine stalls can't choose what wasn't shown" with scenarios {
  with_machine(() => {
    var writer = Writer.start(each("notes", "notes --hold 0s"))
    main_host().pause(5s)
    writer.wait(3s)
    writer.press(" ")
    writer.wait(1s)
    writer.press(" ")
    writer.wait(1s)
    expect writer.highlight() == ["Space"] and writer.sees("· empty")
  })
}

test "a press in a stall gets the row that was shown, however late in a step" with scenarios {
  with_machine(() => {
    // The first step is due after 1.9 s, and the writer has already waited for 0.1 s.
    var writer = Writer.start()
    writer.wait(1800ms - each(500ms, 21ms, 19ms, 10ms, 1ms, -2ms, -30ms))
    main_host().pause(each(5ms, 15ms, 100ms, 485ms, 505ms, 5s))
    writer.wait(1ms)
    shown = writer.highlight()
    writer.process.type_text(" ")
    while writer.highlight() == shown { writer.wait(20ms) }
    expect writer.highlight() == shown[..1]
  })
}
