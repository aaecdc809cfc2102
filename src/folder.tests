import system { FakeDisk }

with Fs, Disk, FileInfo, FileControl = FakeDisk.new()

const today = Date.parse("2027-01-07") else panic("it's a date")

fn days_ago(days: Int) -> Date { today.plus_days(-days) else panic("it's in the calendar") }

fn write(name: Str, contents: [u8]) {
  io.make_folders("notes")
  io.save("notes/{name}", contents)
}

// Returns the lines that are offered in an empty note for today.
fn offers() -> List<Text> { Folder.new("notes").read_lines(today).0.offers([], 0) }

test "lines come from the 30 latest notes, however far apart, and a draft stands in for one" {
  write("{days_ago(400)}.txt", "Old.")
  for week in 2..=30 { write("{days_ago(7 * week)}.txt", "Tea.") }
  expect offers() == ["Tea.", "Old."]
  write("{days_ago(7)}.txt", "Tea.")
  expect offers() == ["Tea."]
  write("{days_ago(7)}.draft", "Milk.")
  expect offers() == ["Tea.", "Milk."]
}

test "a day with a draft is one note, in its day's place" {
  write("{days_ago(30)}.txt", "Old.\nGive 1 ml.")
  for days in 3..30 { write("{days_ago(days)}.txt", "") }
  write("{days_ago(2)}.txt", "Gone.")
  write("{days_ago(2)}.draft", "Give 2 ml.\nWake at 7.")
  write("{days_ago(1)}.txt", "Wake at 8.")
  expect offers() == ["Wake at 8.", "Give 2 ml.", "Old."]
}

test "the count, the open day, later days and files with other names give no lines" {
  write("{days_ago(2)}.txt", "Tea.\r\n\r\nPresses saved by prediction: 20\r\n")
  for name in ["{today}", "{days_ago(-1)}", "old", "{days_ago(1)}.1", "1-{days_ago(1)}"] {
    write("{name}.{each("txt", "draft")}", "Feed the cat.")
  }

  write("{days_ago(1)}.1.bak", "Feed the cat.")
  expect offers() == ["Tea."]
}

test "a note that can't be read doesn't let an older dose through" {
  write("{days_ago(2)}.txt", "Give 2.5 ml.\nTea.")
  write("{days_ago(1)}.{each("txt", "draft")}", concat(["Give 5 ml.\nZo", [0xeb]]))
  expect offers() == ["Tea."]
}
