// How the desk turns to each new day by itself.
part of desk

// Turns to today's note if the date has left the open one behind. That changes the choices, so
// call it only at rest, or before the next scan is shown. If it fails, the next call tries again.
pub fn Desk.follow_date(edit self) {
  // It only ever turns to today, from an earlier day, and when the date has moved on.
  claim Desk.today.calls.size == 1
  claim after Desk.today(_) returned today {
    @keeper.day == old @keeper.day
      or (@keeper.day == today and old @keeper.day < today and old @settled_on < today)
  }

  // When it should turn, it does, unless the disk won't let it. Then it's still due.
  claim after Desk.today(_) returned today {
    if old @keeper.day < today and old @settled_on < today {
      if Keeper.put_away returned _ and Desk.open returned _ {
        @keeper.day == today and @settled_on == today
      } else {
        @keeper.day == old @keeper.day and @settled_on == old @settled_on and Keeper.put_away called
      }
    } else {
      identical(self, Desk { ..old self, settled_on: today })
    }
  }

  claim not Keeper.put_away returned _ or Desk.open called or Keeper.update_draft failed

  // It leaves a note only once that's put away, and otherwise doesn't touch it.
  claim if @keeper.day == old @keeper.day {
    identical(@app.note, old @app.note) and @app.board.page == old @app.board.page
  } else {
    Keeper.put_away returned _ and @app.board.page == :letters
  }

  claim not @keeper.owes_new_save(old @keeper)
  claim @app.is_resting() == (old @app).is_resting()

  // He didn't choose this save, so the only file that it needn't keep has no text, or the same
  // text.
  claim before Folder.save_note(_, day, text) { Folder.keep_replaced(_, day, text, _) returned _ }
  claim before Folder.keep_replaced(_, _, _, disposable) {
    if disposable is some(file) {
      note_file.decode(file).text.is_empty()
        or note_file.decode(file).text == (old @app.note).text()
    }
  }

  today = @today()
  if not @is_left_behind(today) {
    @settled_on = today
    return
  }

  was_resting = @app.is_resting()
  @app.clear_notice()
  @turn_to(today, today, :by_itself)
  if @keeper.day == today {
    @app.start_day()
    if was_resting { @app.rest() }
  }

  @keep_draft()
}

pub fn Desk.is_turn_due(self) -> Bool { @is_left_behind(@today()) }

fn Desk.is_left_behind(self, today: Date) -> Bool { @settled_on < today and @keeper.day < today }
