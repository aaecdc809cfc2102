// Joins the app to the folder: opens a day's note, carries out the choices that need the disk, and
// turns to each new day.
import io
import time { Date }
import zone { Zone }
import ./app { App }
import ./board { Request }
import ./folder { Folder }
import ./lines { History }
import ./note { Note }
import ./note_file { Contents }
import ./pace
import ./predictor { Counts }
import ./switches { Switch }

pub type Desk {
  pub app: App,
  folder: Folder,
  local: Frozen<Zone>,
  day: Date,
  // The date when the day was last turned, or was found not to need turning.
  settled_on: Date,
  // The note's file as the writer last saw it, if he has.
  file: Text? = none,
  // What the note's file said when it was last opened or saved. It's none after a failure to save
  // his changes, which may have left either version.
  saved: Contents? = none,
  // Whether the last try to save the note or put it away failed. That isn't a change of his.
  is_in_doubt: Bool = false,
  // When he chose Save, if that failed and hasn't been made good.
  failed_save_at: Moment? = none,
  // The copies of versions that a save has replaced. The try that makes one may fail later on, so
  // every try names them until he has saved or left the note.
  replaced: List<Text> = [],
  draft: Draft = :unknown,
  pub readonly has_quit: Bool = false,
}

// What's in the draft's file.
type Draft = absent | holds(Contents) | unknown

// Why a note is being saved or left.
type Cause = chosen | by_itself

pub fn Desk.start(folder: Folder, take local: Zone) -> Desk {
  today = local.to_local(Clock.now()).date
  var problem: Text? = none
  kept_pace = folder.read_pace() catch e {
    problem = "Can't read the pace: {e}"
    pace.usual
  }

  var desk = Desk {
    app: App.new(Note.new(""), Counts.new(), kept_pace),
    folder,
    local: Frozen.of(local),
    day: today,
    settled_on: today,
  }

  if problem is some(news) { desk.app.tell(news) }
  desk.open(today)
  desk
}

// Replaces the open note. All the reading comes first, so a failure changes nothing.
fn Desk.open(edit self, day: Date) {
  claim if fails { identical(self, old self) } else { @day == day }

  file = @folder.read_note(day)
  saved = note_file.decode(file else "")
  recovered = @folder.read_draft(day).map(text => note_file.decode(text))
  contents = recovered else saved
  (words, unreadable) = @folder.learn_words(day)
  other_drafts = @folder.other_drafts(day)

  @app.open(Note.new(contents.text, contents.presses_saved), words)
  @day = day
  @draft = if recovered is some(found) { :holds(found) } else { :absent }

  // A draft hides the file, which someone may have changed since the draft was made.
  @file = if contents == saved { file } else { none }
  @saved = saved
  @replaced.clear()
  @clear_failure()

  if contents != saved { @app.tell("Your unsaved changes are back.") }
  if not other_drafts.is_empty() {
    @app.tell("Still not saved: {listed(other_drafts.map(other => "{other}"))}.")
  }

  @tell_unreadable(unreadable)
}

// Someone may have corrected a dose at any time, so the lines are read whenever their page opens.
fn Desk.read_lines(edit self) {
  (lines, unreadable) = @folder.read_lines(@day) catch e {
    @app.offer_lines(History.new())
    return @app.tell("Can't read the earlier notes: {e}")
  }

  @app.offer_lines(lines)
  @tell_unreadable(unreadable)
}

fn Desk.tell_unreadable(edit self, names: [Text]) {
  if not names.is_empty() { @app.tell("Can't read {listed(names)} for prediction.") }
}

// A long list would crowd out the note.
fn listed(names: [Text]) -> Text {
  if names.size <= 2 { return names.join(" and ") }
  "{names[0]} and {names.size - 1} more"
}

pub fn Desk.press(edit self, switch: Switch) {
  claim App.press.calls.size == 1
  claim before App.press(_, pressed) { pressed == switch }

  // Choosing Save tries to save this day's note as it stands. Only a request writes a note's file.
  spec chosen = (old @app).chosen_by(switch)
  claim if chosen is some(:request(:save)) {
    Folder.save_note called or Folder.keep_replaced failed
  }

  claim before Folder.save_note(_, day, text) {
    chosen is some(:request(_))
      and day == old @day
      and text
        == Contents {
          text: (old @app.note).text(),
          presses_saved: (old @app.note).presses_saved(),
        }.encode()
  }

  // It doesn't quit or leave a day unless that was chosen, and the note has been put away.
  claim if @has_quit and not old @has_quit { chosen is some(:request(:quit)) }
  claim if (@has_quit and not old @has_quit) or @day != old @day {
    chosen is some(:request(_)) and Desk.put_away returned true
  }

  // A note isn't marked as saved unless a save has succeeded.
  claim @day != old @day or @saved == old @saved or @saved is none or Folder.save_note returned _

  // A Save is owed only if he chose one.
  claim @failed_save_at == old @failed_save_at
    or @failed_save_at is none
    or chosen is some(:request(:save))

  // The page of lines opens on the notes that this press has read, or else on none.
  claim if @app.board.page is :lines and old @app.board.page is not :lines {
    (last Folder.read_lines(_, day) returned found
        and day == @day
        and identical(@app.board.lines.value, found.0))
      or (Folder.read_lines failed and identical(@app.board.lines.value, History.new()))
  }

  // No other press reads them, so the choices don't move once they've been shown.
  claim if Folder.read_lines called { chosen is some(:turn_to(:lines)) }

  (page_before, pace_before) = (@app.board.page, @app.pace)
  if @app.press(switch) is some(request) { @carry_out(request) }
  if @app.board.page is :lines and page_before is not :lines { @read_lines() }
  if @app.pace != pace_before {
    @folder.save_pace(@app.pace) catch e { @app.tell("Can't keep this pace for next time: {e}") }
  }

  @keep_draft()
}

// Turns to today's note if the date has left the open one behind. That changes the choices, so
// call it only at rest, or before the next scan is shown. If it fails, the next call tries again.
pub fn Desk.follow_date(edit self) {
  // It only ever turns to today, from an earlier day, and when the date has moved on.
  claim Desk.today.calls.size == 1
  claim after Desk.today(_) returned today {
    @day == old @day or (@day == today and old @day < today and old @settled_on < today)
  }

  // When it should turn, it does, unless the disk won't let it. Then it's still due.
  claim after Desk.today(_) returned today {
    if old @day < today and old @settled_on < today {
      if Desk.put_away returned true and Desk.open returned _ {
        @day == today and @settled_on == today
      } else {
        @day == old @day and @settled_on == old @settled_on and Desk.put_away called
      }
    } else {
      identical(self, Desk { ..old self, settled_on: today })
    }
  }

  claim not Desk.put_away returned true or Desk.open called or Desk.update_draft failed

  // It leaves a note only once that's put away, and otherwise doesn't touch it.
  claim if @day == old @day {
    identical(@app.note, old @app.note) and @app.board.page == old @app.board.page
  } else {
    Desk.put_away returned true and @app.board.page == :letters
  }

  claim @day != old @day or @saved == old @saved or @saved is none or Folder.save_note returned _
  claim @failed_save_at == old @failed_save_at or @failed_save_at is none
  claim @app.is_resting() == (old @app).is_resting()

  // He didn't choose this save, so the only file that it needn't keep has no text, or the same
  // text.
  claim before Folder.save_note(_, day, text) { Folder.keep_replaced(_, day, text, _) returned _ }
  claim before Folder.keep_replaced(_, _, _, disposable) {
    if disposable is some(file) {
      note_file.decode(file).text.is_empty()
        or note_file.decode(file).text == (old @app.note).text()
    }
  }

  today = @today()
  if not @is_left_behind(today) {
    @settled_on = today
    return
  }

  was_resting = @app.is_resting()
  @app.clear_notice()
  @turn_to(today, today, :by_itself)
  if @day == today {
    @app.start_day()
    if was_resting { @app.rest() }
  }

  @keep_draft()
}

pub fn Desk.is_turn_due(self) -> Bool { @is_left_behind(@today()) }

fn Desk.is_left_behind(self, today: Date) -> Bool { @settled_on < today and @day < today }

fn Desk.keep_draft(edit self) {
  @update_draft() catch e {
    if @app.notice.is_empty() { @app.tell("Can't keep a draft: {e}") }
  }
}

// Keeps his unsaved changes in the draft. With none there's no draft, since one would come back in
// place of anyone's later version.
pub fn Desk.update_draft(edit self) {
  claim identical(self, Desk { ..old self, draft: @draft })

  wanted: Draft = if @has_changes() { :holds(@contents()) } else { :absent }
  if wanted == @draft { return }

  @draft = :unknown
  if wanted is :holds(contents) {
    @folder.save_draft(@day, contents.encode())
  } else {
    @folder.remove_draft(@day)
  }

  @draft = wanted
}

// Call this once the screen has closed. The notice is then only what hasn't been shown. A note
// that's in doubt with no changes has no draft, so it gets a last try. Returns false if that fails.
pub fn Desk.close(edit self) -> Bool {
  if not @has_quit { @app.clear_notice() }
  @has_changes() or not @is_in_doubt or @put_away(:by_itself)
}

fn Desk.carry_out(edit self, request: Request) {
  today = @today()
  match request {
    :save => if @save(:chosen) { @replaced.clear() } else { @failed_save_at = Clock.now() }
    :quit => @has_quit = @put_away(:chosen)
    :day_before => @turn_to(@day.plus_days(-1), today, :chosen)
    :day_after => @turn_to(@day.plus_days(1), today, :chosen)
    :today => @turn_to(today, today, :chosen)
  }
}

// The note that's left is saved, so that the assistants don't go without it.
fn Desk.turn_to(edit self, wanted: Date?, today: Date, cause: Cause) {
  claim @day == old @day or Desk.put_away returned true
  claim @failed_save_at == old @failed_save_at or @failed_save_at is none
  claim @day != old @day or @saved == old @saved or @saved is none or Folder.save_note returned _

  day = wanted else return @app.tell("The calendar ends here.")
  if day == @day { return }
  if not @put_away(cause) { return }
  {
    @update_draft()
    @open(day)
    @settled_on = today
  } catch e {
    @app.tell("Can't open {day}: {e}")
  }
}

fn Desk.today(self) -> Date { @local.to_local(Clock.now()).date }

// A narrow screen gets a shorter date, so that it still says whether the note is saved.
pub data Title { full: Text, short: Text }

pub fn Desk.title(self) -> Title {
  status = if not @is_saved() {
    "not saved"
  } else if @app.note.marks.is_empty() {
    "empty"
  } else {
    "saved"
  }

  relative = match @day.day_number() - @today().day_number() {
    -1 => " (yesterday)"
    0 => " (today)"
    1 => " (tomorrow)"
    else => ""
  }

  Title {
    full: "{zone.format("%A %-d %B %Y", @day.start_of_day())}{relative} · {status}",
    short: "{zone.format("%a %-d %b %Y", @day.start_of_day())}{relative} · {status}",
  }
}

fn Desk.contents(self) -> Contents {
  Contents { text: @app.note.text(), presses_saved: @app.note.presses_saved() }
}

fn Desk.has_changes(self) -> Bool { @saved != @contents() }

fn Desk.is_saved(self) -> Bool { not @has_changes() and not @is_in_doubt }

// Returns whether it worked, and tells the writer either way.
fn Desk.save(edit self, cause: Cause) -> Bool {
  claim result == Folder.save_note returned _
  claim result == @is_saved()
  claim if result or not (old self).has_changes() {
    @saved == (old self).contents()
  } else {
    @saved is none
  }

  // Nothing is replaced unless it has been kept, if it has to be.
  claim before Folder.save_note(_, day, text) { Folder.keep_replaced(_, day, text, _) returned _ }

  contents = @contents()
  file = contents.encode()
  {
    if @folder.keep_replaced(@day, file, @disposable(cause)) is some(name) {
      @replaced.push_unique(name)
    }

    @folder.save_note(@day, file)
  } catch e {
    @record_failure(e)
    return false
  }

  // Forgetting the draft has it removed, even if it's one that a panic left unrecorded.
  (@file, @saved, @draft) = (file, contents, :unknown)
  @clear_failure()
  @app.tell("Saved {folder.note_name(@day)}.")
  for name in @replaced { @app.tell("The version that it replaced is in {name}.") }

  true
}

// Returns the file that a save needn't keep, if any. His changes may be a slip, so only a save that
// he chooses may wipe out the text that he saved before.
fn Desk.disposable(self, cause: Cause) -> Text? {
  file = try @file
  text = note_file.decode(file).text
  if cause is :chosen or text.is_empty() or text == @app.note.text() { file } else { none }
}

// Returns whether the note can be closed without losing it. Someone may have changed its file since
// it was saved. Theirs is then the later version, so it stays where the assistants read it.
fn Desk.put_away(edit self, cause: Cause) -> Bool {
  // Having been saved earlier isn't enough, unless there's no text to lose.
  claim if result {
    (not (old self).has_changes() and (old @app).note.marks.is_empty())
      or (Folder.compare_note returned :same
        and (not old @is_in_doubt or Folder.sync_note returned _))
      or Folder.save_note returned _
      or Folder.set_aside returned _
  }

  // Only the disk can prevent it.
  claim result
    == not (Folder.is_changed_since failed
      or Folder.compare_note failed
      or Folder.sync_note failed
      or Folder.keep_replaced failed
      or Folder.save_note failed
      or Folder.set_aside failed)
  claim result == @is_saved()
  claim before Folder.compare_note(_, day, sought) {
    day == old @day and sought == (old self).contents()
  }

  claim before Folder.set_aside(_, day, kept) { day == old @day and kept == (old self).contents() }

  // Changes that he hasn't saved always go in the note's own file.
  claim if result { not (old self).has_changes() or Folder.save_note returned _ }
  claim @saved == old @saved or @saved is none or Folder.save_note returned _

  // Whatever failed before, a note with no changes is written only if its file has nothing in it,
  // or if he chose Save. And no failure here counts as either a change or that choice.
  claim before Folder.save_note(_, _, _) {
    (old self).has_changes()
      or Folder.compare_note returned :nothing
      or (old @failed_save_at is not none and Folder.is_changed_since returned false)
  }

  claim if not result {
    @has_changes() == (old self).has_changes() and @failed_save_at == old @failed_save_at
  }

  {
    if @has_changes() or @is_save_owed() { return @save(cause) }
    if not @app.note.marks.is_empty() {
      match @folder.compare_note(@day, @contents()) {
        :same => if @is_in_doubt { @folder.sync_note(@day) }
        :nothing => return @save(cause)
        :changed => {
          name = @folder.set_aside(@day, @contents())
          @app.tell("Someone changed {folder.note_name(@day)}. Your version is in {name}.")
        }
      }
    }
  } catch e {
    @record_failure(e)
    return false
  }

  @clear_failure()
  for name in @replaced {
    @app.tell("What {folder.note_name(@day)} had before is in {name}.")
  }

  true
}

// A Save that failed would have replaced what was in the file then, but nothing that came later.
fn Desk.is_save_owed(self) -> Bool {
  @failed_save_at is some(chosen_at) and not @folder.is_changed_since(@day, chosen_at)
}

fn Desk.record_failure(edit self, problem: io.Error) {
  if @has_changes() { @saved = none }
  @is_in_doubt = true
  @app.tell("NOT SAVED: {problem}")
}

fn Desk.clear_failure(edit self) { (@is_in_doubt, @failed_save_at) = (false, none) }
