// These tests run the real main on a simulated machine. Like the writer, they can only watch the
// screen and press the switches.
import tasks
import extra/tui
import server/scenarios { HostProcess, run_command, start_command }

type Writer { process: HostProcess, pane: tui.Pane, bytes_seen: Size = 0 }

fn with_machine(files: [(Str, [u8])] = [], scene: fn()) {
  scenarios.run(main, autostart: false, files: files, scene)
}

fn Writer.start(arguments: Str = "") -> Writer {
  process = start_command(arguments, has_terminal: true)
  var writer = Writer { process, pane: tui.Pane.new(80, 24, 0) }
  writer.wait(100ms)
  writer
}

fn Writer.wait(edit self, time: Duration) {
  _ = tasks.sleep(time)
  output = @process.terminal_output()
  _ = @pane.push(output.bytes[@bytes_seen..])
  @bytes_seen = output.size
}

fn Writer.sees(self, text: Str) -> Bool { @pane.frame(0).text().contains(text) }

// Returns the labels that are highlighted.
fn Writer.highlight(self) -> List<Text> {
  labels = ui.highlighted_text(@pane.frame(0))
  labels.split_text("  ").map(label => Text(label.trim())).filter(label => not label.is_empty())
}

fn Writer.press(edit self, key: Str) {
  @process.type_text(key)
  @wait(100ms)
}

fn Writer.back(edit self) {
  @wait(750ms)
  @press("\r")
}

// Waits for each label's row and presses the switch, and then does the same for the label.
fn Writer.pick(edit self, labels: [Str]) {
  for label in labels {
    @press_at(label)
    @press_at(label)
  }
}

fn Writer.press_at(edit self, label: Str) {
  for _ in 0..200 {
    @wait(250ms)
    if @highlight().any(shown => shown == label) { return @press(" ") }
  }

  panic("the highlight never reached {label}:\n{@pane.frame(0).text()}")
}

test "letters are written by choosing a row and then a letter" with scenarios {
  with_machine(() => {
    var writer = Writer.start()
    writer.pick(["T", "e", "a", "Space", "?"])
    expect writer.sees("Tea ?")
  })
}

test "erasing can be undone, and so can writing" with scenarios {
  with_machine(() => {
    var writer = Writer.start()
    writer.pick(["T", "e", "a", "Erase word", "Undo", "Undo"])
    expect writer.sees("Te▏")
    writer.pick(["Undo", "Undo", "Undo"])
    expect writer.sees("nothing to undo")
  })
}

test "a time is corrected in the middle of a line" with scenarios {
  with_machine(() => {
    var writer = Writer.start()
    writer.pick(["Numbers…", "8", ":", "3", "0"])
    writer.back()
    writer.pick(["Move…", "← Letter"])
    writer.press_at("← Letter")
    writer.press_at("← Letter")
    writer.back()
    writer.pick(["Erase"])
    writer.back()
    writer.pick(["Numbers…", "9"])
    expect writer.sees("9▏:30")
  })
}

test "a word that's been written is predicted, unless it was undone" with scenarios {
  with_machine(() => {
    var writer = Writer.start()
    writer.pick(["T", "e", "a", "Space", "tea", "."])
    expect writer.sees("Tea tea.▏") and writer.sees("4 presses saved")
    writer.pick(["Undo", "Undo", "Undo", "Undo"])
    expect not writer.sees("Tea") and writer.sees("0 presses saved")
  })
}

test "the back switch leaves a row, and writes nothing" with scenarios {
  with_machine(() => {
    var writer = Writer.start()
    writer.press_at("Z")
    expect writer.highlight() == ["N"]
    writer.back()
    expect writer.highlight() == ["Space", "E", "T", "I", "H", "U", "K"]
  })
}

test "Ctrl-C isn't a success" with scenarios {
  with_machine(() => {
    var writer = Writer.start()
    writer.press("\x03")
    expect writer.process.wait_for_exit(1s) == 130
  })
}

test "it says so if there's no terminal" with scenarios {
  with_machine(() => {
    ended = run_command("")
    expect ended.exit_code == 1 and ended.stderr.contains("can't use the terminal")
  })
}
