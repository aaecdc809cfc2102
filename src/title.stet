// What's written above the note: its day, and whether it's saved.
import time { Date }
import zone

pub table Status | label: Str {
  not_saved      | "not saved"
  empty          | "empty"
  saved          | "saved"
}

// A narrow screen gets a shorter date, so that it still says whether the note is saved.
pub data Title { full: Text, short: Text }

pub fn Title.new(day: Date, today: Date, status: Status) -> Title {
  relative = match day.day_number() - today.day_number() {
    -1 => " (yesterday)"
    0 => " (today)"
    1 => " (tomorrow)"
    else => ""
  }

  Title {
    full: "{zone.format("%A %-d %B %Y", day.start_of_day())}{relative} · {status.label}",
    short: "{zone.format("%a %-d %b %Y", day.start_of_day())}{relative} · {status.label}",
  }
}
