// A note as it's saved: its text, a blank line, and a line that counts the presses saved.

const count_label = "Presses saved by prediction: "

pub data Contents { text: Text = "", presses_saved: Int = 0 }

pub fn Contents.encode(self) -> Text { "{@text}\n\n{count_label}{@presses_saved}\n" }

// Any text is a note. Another editor may have changed its line ends, written below the count, or
// left the count out.
pub fn decode(file: Str) -> Contents {
  plain = file.trim_prefix("\u{feff}").replace("\r\n", "\n").replace("\r", "\n")
  lines = plain.split('\n').list()
  for at, line in reverse lines {
    presses_saved = count_in(line) else continue
    text_lines = without_last_blank(lines[..at]) + without_last_blank(lines[at + 1..])
    return Contents { text: text_lines.join("\n"), presses_saved }
  }

  Contents { text: plain }
}

fn count_in(line: Str) -> Size? {
  digits = try line.strip_prefix(count_label)
  Size.of(try digits.parse_digits(10))
}

fn without_last_blank(lines: [Str]) -> [Str] {
  if lines.last() == "" { lines[..lines.size - 1] } else { lines }
}
