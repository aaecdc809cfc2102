// Knows what's saved of one day's note, and keeps the rest: in the day's file when it's saved, and
// in a draft until then. Each method is given the note's contents as they now stand.
import time { Date }
import ./folder { Folder }
import ./note_file { Contents }
import ./receipt { Outcome, Receipt }

// `standing` alone says what's saved. The three fields after it are records of other files and
// versions, and no method assumes that they go with one standing or with each other.
pub type Keeper {
  folder: Folder,
  pub readonly day: Date,
  standing: Standing,
  // The note's file as the writer last saw it, if he has. A save that he chooses may wipe it out.
  seen_file: Text?,
  // The copies of versions that a save has replaced. The try that makes one may fail later on, so
  // every try names them until he has saved or left the note.
  replaced: List<Text> = [],
  draft: Draft,
}

// What's saved. Any try that fails leads to one of the last two cases, and any that succeeds leads
// back to the first.
type Standing =
  // The note was opened or saved with these contents.
  | confirmed(Contents)
  // So it was, but then a try failed while he had no changes. That isn't a change of his. If he
  // chose Save, it's still owed, and this says when he did.
  | in_doubt(Contents, save_chosen_at: Moment?)
  // A try to save his changes failed, which may have left either version. So whatever the note says
  // now counts as a change.
  | unknown

// What's in the draft's file.
type Draft = absent | holds(Contents) | unknown

// Why a note is being saved or left.
pub type Cause = chosen | by_itself

// Also returns the note as he left it, which is its draft if it has one.
pub fn Keeper.open(folder: Folder, day: Date) -> (Keeper, Contents) {
  claim if succeeds { result.0.day == day and result.0.standing is :confirmed(_) }

  file = folder.read_note(day)
  saved = note_file.decode(file else "")
  recovered = folder.read_draft(day).map(text => note_file.decode(text))
  contents = recovered else saved
  opened = Keeper {
    folder,
    day,
    // A draft hides the file, which someone may have changed since the draft was made.
    seen_file: if contents == saved { file } else { none },
    standing: :confirmed(saved),
    draft: if recovered is some(found) { :holds(found) } else { :absent },
  }

  (opened, contents)
}

pub fn Keeper.has_changes(self, contents: Contents) -> Bool {
  claim result == (@saved() != contents)

  match @standing {
    :confirmed(saved) | :in_doubt(saved, _) => saved != contents
    :unknown => true
  }
}

pub fn Keeper.is_saved(self, contents: Contents) -> Bool {
  @standing is :confirmed(saved) and saved == contents
}

// No draft would bring such a note back, so it needs a last try before the program ends.
pub fn Keeper.is_in_doubt_with_no_draft(self, contents: Contents) -> Bool {
  @standing is :in_doubt(saved, _) and saved == contents
}

// What the note is taken to have been saved as, if anything.
pub spec fn Keeper.saved(self) -> Contents? {
  if @standing is :confirmed(contents) | :in_doubt(contents, _) { contents } else { none }
}

// When he chose a Save that failed, if that's still owed.
fn Keeper.save_chosen_at(self) -> Moment? {
  if @standing is :in_doubt(_, chosen_at) { chosen_at } else { none }
}

pub spec fn Keeper.owes_new_save(self, before: Keeper) -> Bool {
  @save_chosen_at() is not none and @save_chosen_at() != before.save_chosen_at()
}

// Keeps his unsaved changes in the draft. With none there's no draft, since one would come back in
// place of anyone's later version.
pub fn Keeper.update_draft(edit self, contents: Contents) {
  claim identical(self, Keeper { ..old self, draft: @draft })

  wanted: Draft = if @has_changes(contents) { :holds(contents) } else { :absent }
  if wanted == @draft { return }

  @draft = :unknown
  if wanted is :holds(_) {
    @folder.save_draft(@day, contents.encode())
  } else {
    @folder.remove_draft(@day)
  }

  @draft = wanted
}

// Carries out a Save that he chose.
pub fn Keeper.save(edit self, contents: Contents) -> Receipt {
  claim succeeds == Folder.save_note returned _
  claim succeeds == @is_saved(contents)
  claim if succeeds or not (old self).has_changes(contents) {
    @saved() == contents
  } else {
    @saved() is none
  }

  @write(contents, :chosen) catch e {
    @record_failure(contents, save_chosen_at: Clock.now())
    fail e
  }

  @standing = :confirmed(contents)
  Receipt { day: @day, outcome: :written, replaced: replace(edit @replaced, []) }
}

// Succeeds if the note can be closed without losing it.
pub fn Keeper.put_away(edit self, contents: Contents, cause: Cause) -> Receipt {
  spec had_changes = (old self).has_changes(contents)

  // Having been saved earlier isn't enough, unless there's no text to lose.
  claim if succeeds {
    (not had_changes and contents.text.is_empty())
      or (Folder.compare_note returned :same
        and (old @standing is :confirmed(_) or Folder.sync_note returned _))
      or Folder.save_note returned _
      or Folder.set_aside returned _
  }

  // Only the disk can prevent it.
  claim fails
    == (Folder.is_changed_since failed
      or Folder.compare_note failed
      or Folder.sync_note failed
      or Folder.keep_replaced failed
      or Folder.save_note failed
      or Folder.set_aside failed)
  claim succeeds == @is_saved(contents)
  claim before Folder.compare_note(_, day, sought) { day == old @day and sought == contents }
  claim before Folder.set_aside(_, day, kept) { day == old @day and kept == contents }

  // Changes that he hasn't saved always go in the note's own file.
  claim if succeeds { not had_changes or Folder.save_note returned _ }

  // Whatever failed before, a note with no changes is written only if its file has nothing in it,
  // or if he chose Save. And no failure here counts as either a change or that choice.
  claim before Folder.save_note(_, _, _) {
    had_changes
      or Folder.compare_note returned :nothing
      or ((old self).save_chosen_at() is not none and Folder.is_changed_since returned false)
  }

  claim if fails {
    @has_changes(contents) == had_changes
      and @save_chosen_at() == if had_changes { none } else { (old self).save_chosen_at() }
  }

  outcome = @secure(contents, cause) catch e {
    @record_failure(contents, @save_chosen_at())
    fail e
  }

  @standing = :confirmed(contents)
  Receipt { day: @day, outcome, replaced: @replaced }
}

// Gets his version onto the disk, unless it's there already. Someone may have changed its file
// since it was saved. Theirs is then the later version, so it stays where the assistants read it.
fn Keeper.secure(edit self, contents: Contents, cause: Cause) -> Outcome {
  if not @has_changes(contents) and not @is_save_owed() {
    if contents.text.is_empty() { return :already_there }
    match @folder.compare_note(@day, contents) {
      :same => {
        if @standing is :in_doubt(_, _) { @folder.sync_note(@day) }
        return :already_there
      }
      :changed => return :set_aside(@folder.set_aside(@day, contents))
      :nothing => {}
    }
  }

  @write(contents, cause)
  :written
}

// A Save that failed would have replaced what was in the file then, but nothing that came later.
fn Keeper.is_save_owed(self) -> Bool {
  @save_chosen_at() is some(chosen_at) and not @folder.is_changed_since(@day, chosen_at)
}

fn Keeper.write(edit self, contents: Contents, cause: Cause) {
  claim succeeds == Folder.save_note returned _

  // Nothing is replaced unless it has been kept, if it has to be.
  claim before Folder.save_note(_, day, text) { Folder.keep_replaced(_, day, text, _) returned _ }

  file = contents.encode()
  if @folder.keep_replaced(@day, file, @disposable(contents, cause)) is some(name) {
    @replaced.push_unique(name)
  }

  @folder.save_note(@day, file)

  // Forgetting the draft has it removed, even if it's one that a panic left unrecorded.
  (@seen_file, @draft) = (file, :unknown)
}

// Returns the file that a save needn't keep, if any. His changes may be a slip, so only a save that
// he chooses may wipe out the text that he saved before.
fn Keeper.disposable(self, contents: Contents, cause: Cause) -> Text? {
  file = try @seen_file
  text = note_file.decode(file).text
  if cause is :chosen or text.is_empty() or text == contents.text { file } else { none }
}

fn Keeper.record_failure(edit self, contents: Contents, save_chosen_at: Moment?) {
  @standing = if @has_changes(contents) { :unknown } else { :in_doubt(contents, save_chosen_at) }
}
