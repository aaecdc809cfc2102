// Which keys can be switches, and that each of them acts at once.
import extra/tui
import server/scenarios { run_command, write_file }
import ../main { with_machine }
import ./machine { set_clock, thursday_file, wednesday_file }
import ./writer { Writer, hold }

// Returns the message that refuses these options. The screen mustn't have opened.
fn refusal(options: Str) -> Text {
  writer = Writer.start("notes {options}")
  expect writer.process.exit_code() == 2
  output = writer.process.terminal_output()
  expect not output.contains("\x1b")
  output
}

// Returns whether these bytes, typed in turn, choose the top row and then leave it. Each has to
// act at once, or a press near the end of a step would get the next highlight. The simulated
// terminal takes a few milliseconds of its own.
fn Writer.has_both_switches(edit self, choose: [u8], back: [u8]) -> Bool {
  @process.type_bytes(choose)
  @wait(10ms)
  has_chosen = @highlight() == ["Space"]
  @wait(200ms)
  @process.type_bytes(back)
  @wait(10ms)
  has_left = @highlight().size > 1
  @wait(200ms)
  has_chosen and has_left and @highlight().size > 1 and @sees("· empty")
}

fn key_names() -> List<Text> {
  named =
    "space enter tab backspace escape up down left right home end pageup pagedown insert delete"
  named.words().map(name => Text(name))
    + List.filled_by(94, at => "{Char(u8('!' + at))}")
    + List.filled_by(37, number => "f{number}")
    + ["é", "pgup"]
}

// Returns what the terminal sends when the key with this name is pressed.
fn Writer.bytes_for(self, name: Str) -> List<u8> {
  stroke = tui.Keystroke.read(name) else panic("{name} isn't a key")
  @pane.encode_event(:key(stroke.key, stroke.mods), 0, 0)
}

fn quoted(word: Str) -> Text {
  if word.contains("'") { "\"{word}\"" } else { "'{word}'" }
}

// Waits for the highlight's next step, and then until this long before the one after.
fn Writer.wait_for_end_of_step(edit self, time_left: Duration) {
  shown = @highlight()
  while @highlight() == shown { @wait(1ms) }
  @wait(1200ms - time_left)
}

test "the switches can send other keys, and no others do anything" with scenarios {
  with_machine(() => {
    var writer = Writer.start("notes --choose 1 --back f2 --hold 0s")
    writer.press(" \rq11")
    writer.press("1\x1bOQ")
    expect writer.sees("│  ▏") and writer.sees("[1] this row")
    expect run_command("notes --back space").stderr.contains("different keys")
  })
}

test "a key that's sent as another is refused, with the name to use" with scenarios {
  with_machine(() => {
    (options, given, instead) =
      each(("--choose ctrl+i", "ctrl+i", "tab"), ("--choose 1 --back ctrl+m", "ctrl+m", "enter"))
    message = refusal(options)
    expect message.contains(given) and message.contains("use {instead}")
  })
}

test "the keys that a terminal can send are accepted, and work" with scenarios {
  with_machine(() => {
    (name, sent) = each(
      ("tab", "\t"),
      ("shift+tab", "\x1b[Z"),
      ("esc", "\x1b"),
      ("backspace", "\x7f"),
      ("A", "A"),
      ("é", "é"),
      ("ctrl+c", "\x03"),
      ("ctrl+h", "\x08"),
      ("ctrl+j", "\n"),
      ("ctrl+space", "\x00"),
      ("alt+up", "\x1b[1;3A"),
      ("shift+f3", "\x1b[1;2R"),
      ("f12", "\x1b[24~"),
    )
    var writer = Writer.start("notes --choose {name}")
    expect writer.has_both_switches(sent, "\r")
  })
}

test "any key's name is refused by name, or else both switches work" with scenarios {
  set_time_limit(120s)
  with_machine(() => {
    mods = each("", "shift+", "ctrl+", "ctrl+shift+", "alt+", "alt+shift+", "ctrl+alt+", "super+")
    is_back = each(false, true)
    for key in key_names() {
      name = mods + key
      other = if key == "f9" { "f8" } else { "f9" }
      (choose, back) = if is_back { (other, name[..]) } else { (name[..], other) }
      var writer = Writer.start("notes --choose {quoted(choose)} --back {quoted(back)}")
      if writer.process.exit_code() is some(code) {
        expect code == 2 and writer.process.terminal_output().contains(name)
      } else {
        expect writer.has_both_switches(writer.bytes_for(choose), writer.bytes_for(back))
        writer.process.signal(:kill)
        writer.wait(100ms)
      }
    }
  })
}

test "Escape chooses the dose that's highlighted, just before the next" with scenarios {
  with_machine(files: [(wednesday_file, "Give 2.5 ml.\nGive 2.5 ml.\nGive 25 ml.")], () => {
    set_clock("07 09:00")
    write_file(thursday_file, "Give ")
    var writer = Writer.start("notes --choose escape")
    writer.process.type_text("\x1b")
    writer.wait_for_end_of_step(30ms)

    // The first stop is longer by the hold.
    writer.wait(hold)
    expect writer.highlight() == ["2.5"]
    writer.press("\x1b")
    expect writer.sees("Give 2.5 ▏")
  })
}

test "Escape leaves only the row, just before that would have given up" with scenarios {
  with_machine(() => {
    var writer = Writer.start("notes --back escape")
    writer.pick(["Day…"])
    writer.press_at("Today")

    // The row's three choices go round twice.
    writer.wait(5 * 1200ms)
    expect writer.highlight() == ["Day before"]
    writer.wait_for_end_of_step(30ms)
    expect writer.sees("[escape] leave the row")
    writer.press("\x1b")
    expect writer.highlight() == ["Day after", "Day before", "Today"]
  })
}

test "with Escape as a switch, keys that start with its byte aren't taken for it" with scenarios {
  with_machine(() => {
    var writer = Writer.start("notes --choose escape --back f2 --hold 0s")
    writer.press("\x1b[A".repeat(each(1, 5000)))
    writer.wait(1s)
    expect writer.sees("[escape] this row")
    writer.press("\x1b[A\x1b")
    expect writer.sees("leave the row")
    writer.press("\x1bOQ")
    expect writer.sees("[escape] this row") and writer.sees("· empty")
  })
}
