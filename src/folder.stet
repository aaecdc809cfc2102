// The folder of notes, which has a file for each day. Changes that aren't saved yet go in a draft
// beside it, so that the assistants never read half an instruction.
import io
import time { Date }
import ./lines { History }
import ./note_file { Contents }
import ./pace { Pace }
import ./predictor { Counts }

// How many of the latest earlier notes give lines.
const notes_with_lines = 30

const note_ending = ".txt"
const draft_ending = ".draft"

pub fn note_name(day: Date) -> Text { "{day}{note_ending}" }

fn draft_name(day: Date) -> Text { "{day}{draft_ending}" }

fn copy_name(day: Date, number: Int) -> Text { "{day}.{number}.bak" }

pub type Folder { path: Path }

pub fn Folder.new(path: Path) -> Folder { Folder { path } }

fn Folder.path_of(self, name: Str) -> Path { "{@path}/{name}" }

fn Folder.pace_path(self) -> Path { "{@path}/pace" }

// Returns none if that day has no note.
pub fn Folder.read_note(self, day: Date) -> Text? {
  io.read_text(@path_of(note_name(day))) catch io.Error { reason: :missing, .. } { none }
}

pub fn Folder.read_draft(self, day: Date) -> Text? {
  io.read_text(@path_of(draft_name(day))) catch io.Error { reason: :missing, .. } { none }
}

pub fn Folder.save_draft(self, day: Date, text: Str) { io.save(@path_of(draft_name(day)), text) }

pub fn Folder.remove_draft(self, day: Date) {
  io.remove(@path_of(draft_name(day)))

  // Removing what's missing succeeds, but a folder that's away would bring the draft back with it.
  if not io.exists(@path) { fail io.error(@path, :missing) }
}

// Returns the days, other than this one, whose notes were left with unsaved changes.
pub fn Folder.other_drafts(self, day: Date) -> List<Date> {
  days = io.list_names(@path).filter_map(name => Date.parse(try name.strip_suffix(draft_ending)))
  days.filter(other => other != day)
}

// Call this before saving `text`. Unless the day's file is the `disposable` version, it's kept
// beside it, and this returns that copy's name.
pub fn Folder.keep_replaced(self, day: Date, text: Str, disposable: Text?) -> Text? {
  claim if succeeds {
    last Folder.note_bytes(_, read_day) returned found
      and read_day == day
      and (found.is_empty()
        or found == text
        or (disposable is some(file) and found == file)
        or (last Folder.keep_copy(_, _, kept) returned name and kept == found and result == name))
  }

  found = @note_bytes(day)
  is_worth_keeping = not found.is_empty() and found != text and found != (disposable else "")
  if is_worth_keeping { some(@keep_copy(day, found)) } else { none }
}

pub fn Folder.save_note(self, day: Date, text: Str) {
  claim if succeeds {
    last io.save(_, written, is_durable) returned _ and written == text and is_durable
  }

  io.save(@path_of(note_name(day)), text)
}

pub type Found = same | changed | nothing

// Says whether a day's file has these contents now.
pub fn Folder.compare_note(self, day: Date, contents: Contents) -> Found {
  found = @note_bytes(day)
  if found.is_empty() { return :nothing }
  if found.utf8() is some(text) and note_file.decode(text) == contents { :same } else { :changed }
}

// A save that fails at its last step leaves a file that reads back, but may not outlast a power
// cut.
pub fn Folder.sync_note(self, day: Date) { io.sync_parent(@path_of(note_name(day))) }

pub fn Folder.is_changed_since(self, day: Date, moment: Moment) -> Bool {
  io.stat(@path_of(note_name(day))) is some(file) and file.modified.moment() > moment
}

// Keeps the writer's version beside the day's file, and returns that copy's name.
pub fn Folder.set_aside(self, day: Date, contents: Contents) -> Text {
  @keep_copy(day, contents.encode())
}

fn Folder.note_bytes(self, day: Date) -> List<u8> {
  io.read(@path_of(note_name(day))) catch io.Error { reason: :missing, .. } { List<u8>() }
}

fn Folder.keep_copy(self, day: Date, contents: [u8]) -> Text {
  var number = 1
  while io.exists(@path_of(copy_name(day, number))) { number += 1 }

  // A turn to a new day that fails is tried again and again, and mustn't fill the folder.
  last = copy_name(day, number - 1)
  if number > 1 and @has_file(last, contents) {
    io.sync_parent(@path_of(last))
    return last
  }

  name = copy_name(day, number)
  io.save_new(@path_of(name), contents)
  name
}

// A file that can't be read is no use as a copy.
fn Folder.has_file(self, name: Str, contents: [u8]) -> Bool {
  (io.read(@path_of(name)) == contents) catch _ { false }
}

pub fn Folder.read_pace(self) -> Pace {
  text = io.read_text(@pace_path()) catch io.Error { reason: :missing, .. } { return pace.usual }

  pace.parse(text) else fail io.error(@pace_path(), :invalid)
}

pub fn Folder.save_pace(self, chosen: Pace) { io.save(@pace_path(), "{chosen}\n") }

// Learns the words of every note but this day's, which is counted as it's edited. A file that can't
// be read mustn't stop the writing, so it's only named in the list that's returned.
pub fn Folder.learn_words(self, day: Date) -> (Counts, List<Text>) {
  var counts = Counts.new(), unreadable = List<Text>()
  for name in @other_note_names(day) {
    if @text_in(name) is some(text) {
      counts.learn(text.char_list())
    } else {
      unreadable.push(name)
    }
  }

  (counts, unreadable)
}

// Reads the lines of the latest notes before this day, and names those that can't be read.
pub fn Folder.read_lines(self, day: Date) -> (History, List<Text>) {
  var texts = List<Text?>(), unreadable = List<Text>()
  for name in latest_before(day, @other_note_names(day)) {
    text = @text_in(name)
    if text is none { unreadable.push(name) }
    texts.push(text)
  }

  (History.new(texts), unreadable)
}

// Returns a note without its count, or none if it can't be read.
fn Folder.text_in(self, name: Str) -> Text? {
  file = io.read_text(@path_of(name)) catch _ { return none }
  note_file.decode(file).text
}

// Returns the names of the notes that give lines, the latest first.
fn latest_before(day: Date, names: [Text]) -> List<Text> {
  earlier = names.filter(name => date_of(name) is some(date) and date < day)

  // Names that start with a date sort by it.
  earlier.sorted().last_items(notes_with_lines).reversed()
}

fn date_of(name: Str) -> Date? {
  Date.parse(try (name.strip_suffix(note_ending) else name.strip_suffix(draft_ending)))
}

// A draft stands in for its day's text file, which may still have words that were undone.
fn Folder.other_note_names(self, day: Date) -> List<Text> {
  drafted = @other_drafts(day)
  left_out = (drafted + [day]).map(other => note_name(other))
  texts = io.list_names(@path).filter(
    name => name.ends_with(note_ending) and not name.starts_with(".") and not left_out.has(name)
  )
  texts + drafted.map(other => draft_name(other))
}
