// Joins the app to the folder, and carries out the choices that need the disk.
part desk_new_day, desk_reading

import time { Date }
import zone { Zone }
import ./app { App }
import ./board { Request }
import ./folder { Folder }
import ./keeper { Cause, Keeper }
import ./lines { History }
import ./note { Note }
import ./note_file { Contents }
import ./pace
import ./predictor { Counts }
import ./receipt { Parting, Receipt }
import ./switches { Switch }
import ./title { Status, Title }

pub type Desk {
  pub app: App,
  folder: Folder,
  local: Frozen<Zone>,
  keeper: Keeper,
  // The date when the day was last turned, or was found not to need turning.
  settled_on: Date,
  // What Save and quit did with the note, once that has worked.
  quit_receipt: Receipt? = none,
}
  // A note isn't marked as saved unless a save has succeeded. Opening a day takes its file as
  // saved.
  claim every method {
    @keeper.day != old @keeper.day
      or @keeper.saved() == (old @keeper).saved()
      or @keeper.saved() is none
      or Folder.save_note returned _
  }

pub fn Desk.start(folder: Folder, take local: Zone) -> Desk {
  today = local.to_local(Clock.now()).date
  var problems = List<Text>()
  kept_pace = folder.read_pace() catch e {
    problems.push("Can't read the pace: {e}")
    pace.usual
  }

  Opened { keeper, note, words, news } = read_day(folder, today)
  var app = App.new(note, words, kept_pace)
  app.tell_all(problems + news)
  Desk { app, folder, local: Frozen.of(local), keeper, settled_on: today }
}

pub fn Desk.press(edit self, switch: Switch) {
  claim App.press.calls.size == 1
  claim before App.press(_, pressed) { pressed == switch }

  // Choosing Save tries to save this day's note as it stands. Only a request writes a note's file.
  spec chosen = (old @app).chosen_by(switch)
  claim if chosen is some(:request(:save)) {
    Folder.save_note called or Folder.keep_replaced failed
  }

  claim before Folder.save_note(_, day, text) {
    chosen is some(:request(_))
      and day == old @keeper.day
      and text
        == Contents {
          text: (old @app.note).text(),
          presses_saved: (old @app.note).presses_saved(),
        }.encode()
  }

  // It doesn't quit or leave a day unless that was chosen, and the note has been put away.
  claim if @has_quit() and not (old self).has_quit() { chosen is some(:request(:quit)) }
  claim if (@has_quit() and not (old self).has_quit()) or @keeper.day != old @keeper.day {
    chosen is some(:request(_)) and Keeper.put_away returned _
  }

  // A Save is owed only if he chose one.
  claim not @keeper.owes_new_save(old @keeper) or chosen is some(:request(:save))

  // The page of lines opens on the notes that this press has read, or else on none.
  claim if @app.board.page is :lines and old @app.board.page is not :lines {
    (last Folder.read_lines(_, day) returned found
        and day == @keeper.day
        and identical(@app.board.lines.value, found.0))
      or (Folder.read_lines failed and identical(@app.board.lines.value, History.new()))
  }

  // No other press reads them, so the choices don't move once they've been shown.
  claim if Folder.read_lines called { chosen is some(:turn_to(:lines)) }

  (page_before, pace_before) = (@app.board.page, @app.pace)
  if @app.press(switch) is some(request) { @carry_out(request) }
  if @app.board.page is :lines and page_before is not :lines { @read_lines() }
  if @app.pace != pace_before {
    @folder.save_pace(@app.pace) catch e { @app.tell("Can't keep this pace for next time: {e}") }
  }

  @keep_draft()
}

fn Desk.carry_out(edit self, request: Request) {
  claim @app.board.page == old @app.board.page

  today = @today()
  match request {
    :save => @save()
    :quit => @quit_receipt = @put_away(:chosen)
    :day_before => @turn_to(@keeper.day.plus_days(-1), today, :chosen)
    :day_after => @turn_to(@keeper.day.plus_days(1), today, :chosen)
    :today => @turn_to(today, today, :chosen)
  }
}

// The note that's left is saved, so that the assistants don't go without it.
fn Desk.turn_to(edit self, wanted: Date?, today: Date, cause: Cause) {
  claim @keeper.day == old @keeper.day or Keeper.put_away returned _
  claim not @keeper.owes_new_save(old @keeper)
  claim @app.board.page == old @app.board.page
  claim Keeper.put_away called == (wanted is not none and wanted != old @keeper.day)
  claim before Desk.open(_, _) { Keeper.put_away returned _ }
  claim if Desk.open returned _ {
    @keeper.day == wanted and @settled_on == today
  } else {
    @keeper.day == old @keeper.day and @settled_on == old @settled_on
  }

  day = wanted else return @app.tell("The calendar ends here.")
  if day == @keeper.day { return }
  if @put_away(cause) is none { return }
  {
    @keeper.update_draft(@contents())
    @open(day)
    @settled_on = today
  } catch e {
    @app.tell("Can't open {day}: {e}")
  }
}

fn Desk.save(edit self) {
  done = @keeper.save(@contents()) catch e { return @app.tell(receipt.not_saved(e)) }
  @app.tell_all(done.news())
}

// Returns none if the note can't be closed without losing it, and tells the writer either way.
fn Desk.put_away(edit self, cause: Cause) -> Receipt? {
  claim (result is not none) == Keeper.put_away returned _
  claim before Keeper.put_away(_, kept, _) { kept == (old self).contents() }

  done = @keeper.put_away(@contents(), cause) catch e {
    @app.tell(receipt.not_saved(e))
    return none
  }

  @app.tell_all(done.news())
  done
}

fn Desk.keep_draft(edit self) {
  claim @keeper.day == old @keeper.day

  @keeper.update_draft(@contents()) catch e {
    if @app.notice.is_empty() { @app.tell("Can't keep a draft: {e}") }
  }
}

pub fn Desk.has_quit(self) -> Bool { @quit_receipt is not none }

// Makes a last try to keep the note. Call this once the screen has closed, and print the result.
pub fn Desk.close(edit self) -> Parting {
  claim before Keeper.put_away(_, kept, _) { kept == (old self).contents() }

  contents = @contents()

  // Quitting draws no last notice, so the writer hasn't seen this.
  var unseen = @quit_receipt
  if @keeper.is_in_doubt_with_no_draft(contents) {
    unseen = @keeper.put_away(contents, :by_itself) catch e {
      return Parting { loss: :not_saved(e) }
    }
  }

  // Someone has to be told that a version was moved aside.
  news = if unseen is some(done) and done.names_a_copy() { done.news() } else { List<Text>() }
  @keeper.update_draft(contents) catch e { return Parting { news, loss: :no_draft(e) } }
  Parting { news }
}

pub fn Desk.title(self) -> Title {
  status: Status = if not @keeper.is_saved(@contents()) {
    :not_saved
  } else if @app.note.marks.is_empty() {
    :empty
  } else {
    :saved
  }

  Title.new(@keeper.day, @today(), status)
}

fn Desk.today(self) -> Date { @local.to_local(Clock.now()).date }

fn Desk.contents(self) -> Contents {
  Contents { text: @app.note.text(), presses_saved: @app.note.presses_saved() }
}
