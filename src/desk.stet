// Joins the app to the folder: opens a day's note, and carries out the choices that need the disk.
import time { Date }
import zone
import ./app { App }
import ./folder { Folder }
import ./note { Note }
import ./note_file { Contents }
import ./switches { Switch }

pub type Desk {
  pub app: App,
  folder: Folder,
  day: Date,
  // The note's file as it was last read or written, if there was one.
  file: Text?,
  // What that file says. It's none after a save that failed, which may have left either version.
  saved: Contents?,
  pub readonly has_quit: Bool = false,
}

pub fn Desk.open(folder: Folder, day: Date) -> Desk {
  file = folder.read_note(day)
  saved = note_file.decode(file else "")
  (other_notes, unreadable) = folder.learn_other_notes(day)
  var opened = App.new(Note.new(saved.text, saved.presses_saved), other_notes)
  if not unreadable.is_empty() {
    opened.notice = "Can't read {unreadable.join(", ")}, so its words aren't predicted."
  }

  Desk { app: opened, folder, day, file, saved }
}

pub fn Desk.press(edit self, switch: Switch) {
  request = @app.press(switch) else return
  match request {
    :save => _ = @save()
    :quit => @has_quit = @is_saved() or @save()
  }
}

pub fn Desk.title(self) -> Text {
  status = if not @is_saved() { "not saved" } else if @file is none { "empty" } else { "saved" }
  "{zone.format("%A %-d %B %Y", @day.start_of_day())} · {status}"
}

fn Desk.contents(self) -> Contents {
  Contents { text: @app.note.text(), presses_saved: @app.note.presses_saved() }
}

fn Desk.is_saved(self) -> Bool { @saved == @contents() }

// Returns whether it worked, and tells the writer either way.
fn Desk.save(edit self) -> Bool {
  contents = @contents()
  file = contents.encode()
  copy_name = @folder.save_note(@day, file, @file) catch e {
    @saved = none
    @app.notice = "NOT SAVED: {e}"
    return false
  }

  (@file, @saved) = (file, contents)
  @app.notice = "Saved {@day}.txt."
  if copy_name is some(name) {
    @app.notice += " It had changed, so the other version is in {name}."
  }

  true
}
