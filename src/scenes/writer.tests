// Plays the writer in the tests of this folder and of main.tests, which run the real main on a
// simulated machine. Like him, it can only watch the screen and press the switches.
import tasks
import extra/term_ui as ui
import extra/tui
import server/scenarios { HostProcess, start_command, write_file }
import ./machine { Fault, corrected, dose, january, set_clock, thursday_file }

pub const hold = 700ms

pub type Writer { pub process: HostProcess, pub pane: tui.Pane, bytes_seen: Size = 0 }

pub fn Writer.start(arguments: Str = "notes") -> Writer {
  process = start_command(arguments, has_terminal: true)
  var writer = Writer { process, pane: tui.Pane.new(80, 24, 0) }
  writer.wait(100ms)
  writer
}

pub fn Writer.start_on_thursday(at: Str = "21:00") -> Writer {
  set_clock("07 {at}")
  write_file(thursday_file, dose)
  Writer.start()
}

// Someone corrects Thursday's note, and then Save and quit runs into a fault.
pub fn Writer.fail_to_quit(fault: Fault) -> Writer {
  var writer = Writer.start_on_thursday("09:00")
  write_file(thursday_file, corrected)
  fault.during(() => writer.pick(["Quit…", "Save and quit"]))
  expect writer.sees("NOT SAVED") and writer.sees("· not saved")
  writer
}

pub fn Writer.wait(edit self, duration: Duration) {
  _ = tasks.sleep(duration)
  output = @process.terminal_output()
  _ = @pane.push(output.bytes[@bytes_seen..])
  @bytes_seen = output.size
}

pub fn Writer.wait_until(edit self, day_and_time: Str) {
  @wait(january(day_and_time) - Clock.now())
}

pub fn Writer.sees(self, text: Str) -> Bool { @pane.frame(0).text().contains(text) }

// Returns what's between the note and the pace, as one line.
pub fn Writer.notice(self) -> Text {
  screen = @pane.frame(0).text()
  below = screen.cut_text("╯").1 else panic("the note has no border")
  rows = below.lines().map(row => row.trim())
  pace_row = rows.find_where(row => row.contains("s a step")) else panic("there's no pace")
  rows[..pace_row].join(" ").trim()
}

// Returns the labels that are highlighted.
pub fn Writer.highlight(self) -> List<Text> {
  labels = ui.highlighted_text(@pane.frame(0))
  labels.split_text("  ").map(label => Text(label.trim())).filter(label => not label.is_empty())
}

// Returns the rows between the pace and More lines.
pub fn Writer.lines(self) -> Text {
  screen = @pane.frame(0).text()
  (above, some(_)) = screen.cut_text("More lines") else panic("it isn't the page of lines")
  rows = above.lines().map(row => row.trim()).filter(row => not row.is_empty())
  pace_row = rows.find_where(row => row.contains("s a step")) else panic("there's no pace")
  rows[pace_row + 1..].join(" | ")
}

// Waits for the program to end with this status, and returns what it printed once the screen had
// closed.
pub fn Writer.last_words(self, status: Int = 0) -> Text {
  expect @process.wait_for_exit(1s) == status
  output = @process.terminal_output()
  after = output.cut_text("\x1b[?1049l").1 else panic("the screen didn't close")
  after.trim().lines().join("\n")
}

pub fn Writer.press(edit self, key: Str) {
  @process.type_text(key)
  @wait(100ms)
}

pub fn Writer.back(edit self) {
  @wait(hold)
  @press("\r")
}

// Waits for each label's row and presses the switch, and then does the same for the label.
pub fn Writer.pick(edit self, labels: [Str]) {
  for label in labels {
    @press_at(label)
    @press_at(label)
  }
}

pub fn Writer.press_at(edit self, label: Str) {
  if not @reaches(label) {
    panic("the highlight never reached {label}:\n{@pane.frame(0).text()}")
  }
}

// Presses the switch when the label is highlighted. Returns false if it never is.
pub fn Writer.reaches(edit self, label: Str) -> Bool {
  @wait(hold)
  for _ in 0..200 {
    @wait(250ms)
    if @process.exit_code() is not none { return false }
    if @highlight().any(shown => shown == label) {
      @press(" ")
      return true
    }
  }

  false
}
