// A note as it's saved: its text, a blank line, and a line that counts the presses saved.

const count_label = "Presses saved by prediction: "
const byte_order_mark = "\u{feff}"
const blanks = ascii_set(" \t")

pub data Contents { text: Text = "", presses_saved: Int = 0 }

// `decode` drops a byte-order mark at the start, so a text that begins with one gets another.
pub fn Contents.encode(self) -> Text {
  claim if can_be_saved(self) { spells(result.trim_prefix(byte_order_mark), self) }

  mark = if @text.starts_with(byte_order_mark) { byte_order_mark } else { "" }
  "{mark}{@text}\n\n{count_label}{@presses_saved}\n"
}

// Any text is a note. Another editor may have changed its line ends, left blanks after the count,
// written below it, or left it out.
pub fn decode(file: Str) -> Contents {
  claim every contents: Contents {
    if spells(file.trim_prefix(byte_order_mark), contents) { result == contents }
  }

  split_off_count(with_plain_line_ends(file.trim_prefix(byte_order_mark)))
}

pub proof fn reads_back(contents: Contents) {
  require can_be_saved(contents)

  claim decode(contents.encode()) == contents
}

// No note has a CR, since `decode` leaves none and the board has none.
spec fn can_be_saved(contents: Contents) -> Bool {
  not contents.text.bytes.has('\r') and 0 <= contents.presses_saved <= 1 << 56
}

spec fn spells(file: [u8], contents: Contents) -> Bool {
  can_be_saved(contents)
    and file == contents.text.bytes + ['\n', '\n'] + count_line(contents.presses_saved) + ['\n']
}

spec fn count_line(count: Int) -> [u8] { count_label.bytes + signed_decimal(count) }

fn with_plain_line_ends(text: Str) -> Text {
  claim not result.bytes.has('\r')
  claim text.bytes.has('\r') or result == text

  text.replace("\r\n", "\n").replace("\r", "\n")
}

fn split_off_count(plain: Str) -> Contents {
  claim every contents: Contents {
    if spells(plain, contents) { result == contents }
  }

  lines = plain.split('\n').list()
  prove every contents: Contents {
    if spells(plain, contents) {
      lines.size >= 4
        and lines[lines.size - 1] == ""
        and lines[lines.size - 3] == ""
        and lines[lines.size - 2].bytes == count_line(contents.presses_saved)
        and lines[..lines.size - 3].join("\n") == contents.text
    }
  } by {
    lines_of_file(plain, contents)
  }

  for at, line in reverse lines {
    presses_saved = count_in(line) else continue
    text_lines = without_last_blank(lines[..at]) + without_last_blank(lines[at + 1..])
    return Contents { text: text_lines.join("\n"), presses_saved }
  }

  Contents { text: plain }
}

proof fn lines_of_file(file: [u8], contents: Contents) {
  require spells(file, contents)

  spec text = contents.text.bytes
  spec count = count_line(contents.presses_saved)
  claim file.parts('\n') == text.parts('\n') + [[], count, []]
  claim text.parts('\n').join("\n") == text

  parts_join(text + ['\n'], '\n', count)
}

fn count_in(line: Str) -> Size? {
  claim if line.is_empty() { result is none }
  claim every count: Size {
    if line.bytes == count_line(count) { result == count }
  }

  digits = try line.strip_prefix(count_label)
  Size.of(try digits.trim_end_chars(blanks).parse_digits(10))
}

fn without_last_blank(lines: [Str]) -> [Str] {
  if lines.last() == "" { lines[..lines.size - 1] } else { lines }
}
