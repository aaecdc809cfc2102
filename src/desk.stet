// Joins the app to the folder: opens a day's note, and carries out the choices that need the disk.
import time { Date }
import zone
import ./app { App }
import ./board { Request }
import ./folder { Folder }
import ./note { Note }
import ./note_file { Contents }
import ./pace { Pace }
import ./switches { Switch }

pub type Desk {
  pub app: App,
  folder: Folder,
  day: Date,
  // The note's file as the writer last saw it, if he has.
  file: Text?,
  // What the note's file says. It's none after a save that failed, which may have left either
  // version.
  saved: Contents?,
  draft: Draft,
  pub readonly has_quit: Bool = false,
}

// What's in the draft's file.
type Draft = absent | holds(Contents) | unknown

pub fn Desk.start(folder: Folder, today: Date) -> Desk {
  kept_pace = folder.read_pace() catch e {
    var opened = Desk.open(folder, today, pace.usual)
    opened.app.tell("Can't read the pace: {e}")
    return opened
  }

  Desk.open(folder, today, kept_pace)
}

fn Desk.open(folder: Folder, day: Date, starting_pace: Pace) -> Desk {
  file = folder.read_note(day)
  saved = note_file.decode(file else "")
  recovered = folder.read_draft(day).map(text => note_file.decode(text))
  contents = recovered else saved
  (other_notes, unreadable) = folder.learn_other_notes(day)

  var opened = App.new(Note.new(contents.text, contents.presses_saved), other_notes, starting_pace)
  if contents != saved { opened.tell("Your unsaved changes are back.") }
  if not unreadable.is_empty() {
    opened.tell("Can't read {unreadable.join(", ")}, so its words aren't predicted.")
  }

  Desk {
    app: opened,
    folder,
    day,
    // A draft hides the file, which someone may have changed since the draft was made.
    file: if contents == saved { file } else { none },
    saved,
    draft: if recovered is some(found) { :holds(found) } else { :absent },
  }
}

pub fn Desk.press(edit self, switch: Switch) {
  pace_before = @app.pace
  if @app.press(switch) is some(request) { @carry_out(request) }
  if @app.pace != pace_before {
    @folder.save_pace(@app.pace) catch e { @app.tell("Can't keep this pace for next time: {e}") }
  }

  @update_draft() catch e {
    if @app.notice.is_empty() { @app.tell("Can't keep a draft: {e}") }
  }
}

// Makes sure that the disk has the note as it stands, in the draft if it isn't saved.
pub fn Desk.update_draft(edit self) {
  wanted: Draft = if @is_saved() { :absent } else { :holds(@contents()) }
  if wanted == @draft { return }

  @draft = :unknown
  if wanted is :holds(contents) {
    @folder.save_draft(@day, contents.encode())
  } else {
    @folder.remove_draft(@day)
  }

  @draft = wanted
}

fn Desk.carry_out(edit self, request: Request) {
  match request {
    :save => _ = @save()
    :quit => @has_quit = @is_saved() or @save()
  }
}

pub fn Desk.title(self) -> Text {
  status = if not @is_saved() {
    "not saved"
  } else if @app.note.marks.is_empty() {
    "empty"
  } else {
    "saved"
  }

  "{zone.format("%A %-d %B %Y", @day.start_of_day())} · {status}"
}

fn Desk.contents(self) -> Contents {
  Contents { text: @app.note.text(), presses_saved: @app.note.presses_saved() }
}

fn Desk.is_saved(self) -> Bool { @saved == @contents() }

// Returns whether it worked, and tells the writer either way.
fn Desk.save(edit self) -> Bool {
  contents = @contents()
  file = contents.encode()
  copy_name = @folder.save_note(@day, file, @file) catch e {
    @saved = none
    @app.tell("NOT SAVED: {e}")
    return false
  }

  // Forgetting the draft has it removed, even if it's one that a panic left unrecorded.
  (@file, @saved, @draft) = (file, contents, :unknown)
  @app.tell("Saved {@day}.txt.")
  if copy_name is some(name) { @app.tell("The version that it replaced is in {name}.") }

  true
}
