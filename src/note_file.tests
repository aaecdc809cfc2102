test "a note is its text and then its count" {
  expect Contents { text: "Tea at 8.", presses_saved: 6 }.encode()
    == "Tea at 8.\n\nPresses saved by prediction: 6\n"
}

test "a note reads back exactly" (lines: List<Text>, presses_saved: Size) {
  // `decode` is the only way that outside text gets into a note, so no note has a CR.
  text = lines.join("\n").replace("\r", "")
  contents = Contents { text, presses_saved }
  expect decode(contents.encode()) == contents
}

test "a byte-order mark that's part of the text reads back" {
  // Joining two files leaves one in the middle, and erasing can bring it to the front.
  contents = Contents { text: decode("a\u{feff}Tea").text[1..] }
  expect decode(contents.encode()) == contents
}

test "a line of the writer's that looks like the count stays in the text" {
  contents = Contents { text: "Presses saved by prediction: 9\n", presses_saved: 2 }
  expect decode(contents.encode()) == contents
}

test "a note from another editor loses none of its words" {
  expect decode("\u{feff}Tea\r\nMilk\r\n") == Contents { text: "Tea\nMilk\n" }
  expect decode("Tea\n\nPresses saved by prediction: 4\nDone. Jo\n")
    == Contents { text: "Tea\nDone. Jo", presses_saved: 4 }
  expect decode("Presses saved by prediction: -1")
    == Contents { text: "Presses saved by prediction: -1" }
}

test "whatever file is opened, it reads the same once it's saved" (parts: List<Text>) {
  opened = decode(parts.join(each("\r", "\r\n", "\u{feff}", "\nPresses saved by prediction: 4\n")))
  expect decode(opened.encode()) == opened
}

test "spaces and tabs after the count make no difference" (
  lines: List<Text>,
  presses_saved: Size,
  are_tabs: List<Bool>,
) {
  contents = Contents { text: lines.join("\n").replace("\r", ""), presses_saved }
  padding = are_tabs.map(is_tab => if is_tab { "\t" } else { " " }).join("")
  padded = "{contents.encode().trim_suffix("\n")}{padding}"
  expect decode(padded + each("", "\n", "\r\n")) == contents
  expect decode("{padded}\nDone. Jo\n")
    == Contents { ..contents, text: "{contents.text}\nDone. Jo" }

  // With more after them, the line is someone's writing.
  expect decode("{padded} ml").text.ends_with("{presses_saved}{padding} ml")
}
