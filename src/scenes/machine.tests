// The files, the clock and the faults of the simulated machine that the scenes run on.
import time
import server/scenarios { main_host, move_clock }

pub const wednesday_file = "notes/2027-01-06.txt"
pub const thursday_file = "notes/2027-01-07.txt"
pub const friday_file = "notes/2027-01-08.txt"
pub const first_copy = "notes/2027-01-07.1.bak"

pub const dose = "Give 5 ml at 8."
pub const corrected = "Give 2.5 ml at 8."

pub fn note_path(days_ahead: Int = 0) -> Text {
  "notes/{time.date(Clock.now() + 24h * days_ahead)}.txt"
}

// Returns a saved note's file. It doesn't call `Contents.encode`, since it checks that.
pub fn as_saved(text: Str, presses_saved: Int = 0) -> Text {
  "{text}\n\nPresses saved by prediction: {presses_saved}\n"
}

pub fn file_names() -> List<Text> {
  paths = main_host().edit_disk((edit disk) => disk.files.keys())
  paths.filter_map(path => Text(try path.cut_text("notes/").1)).sorted()
}

// Takes a day of January 2027 and a time, as in "07 21:00".
pub fn january(day_and_time: Str) -> Moment {
  time.parse("2027-01-{day_and_time.replace(" ", "T")}:00Z") else panic("it isn't a time")
}

// The timers don't count the time that's skipped, just as when the computer sleeps.
pub fn set_clock(day_and_time: Str) { move_clock(january(day_and_time) - Clock.now()) }

pub type Fault = folder_away | disk_full

// Plays the scene with this fault, and then mends it.
pub fn Fault.during(self, scene: fn()) {
  match self {
    :folder_away => rename_folder("notes", "away")
    :disk_full => main_host().edit_disk((edit disk) => disk.free_bytes = 0)
  }

  scene()
  rename_folder("away", "notes")
  main_host().edit_disk((edit disk) => disk.free_bytes = 1 << 30)
}

fn rename_folder(from: Str, to: Str) {
  main_host().edit_disk((edit disk) => {
    disk.files =
      Map.of_pairs(disk.files.map((path, contents) => (path.replace(from, to), contents)))
    disk.folders = Map.of_pairs(disk.folders.map((path, flag) => (path.replace(from, to), flag)))
  })
}
