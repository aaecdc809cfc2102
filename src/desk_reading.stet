// What the desk reads: a note and the words when a day opens, and the lines when their page does.
part of desk

// All that's read to open a day, and what the writer has to be told of it.
data Opened { keeper: Keeper, note: Note, words: Counts, news: List<Text> }

// Replaces the open note with another day's. All the reading comes first, so a failure changes
// nothing.
fn Desk.open(edit self, day: Date) {
  proved require day != @keeper.day

  claim if fails { identical(self, old self) } else { @keeper.day == day }
  claim not @keeper.owes_new_save(old @keeper)

  Opened { keeper, note, words, news } = read_day(@folder, day)
  @keeper = keeper
  @app.open(note, words)
  @app.tell_all(news)
}

fn read_day(folder: Folder, day: Date) -> Opened {
  (keeper, contents) = Keeper.open(folder, day)
  (words, unreadable) = folder.learn_words(day)
  other_drafts = folder.other_drafts(day)

  var news = List<Text>()
  if keeper.has_changes(contents) { news.push("Your unsaved changes are back.") }
  if not other_drafts.is_empty() {
    news.push("Still not saved: {listed(other_drafts.map(other => "{other}"))}.")
  }

  news += news_of_unreadable(unreadable)
  Opened { keeper, note: Note.new(contents.text, contents.presses_saved), words, news }
}

// Someone may have corrected a dose at any time, so the lines are read whenever their page opens.
fn Desk.read_lines(edit self) {
  (lines, unreadable) = @folder.read_lines(@keeper.day) catch e {
    @app.offer_lines(History.new())
    return @app.tell("Can't read the earlier notes: {e}")
  }

  @app.offer_lines(lines)
  @app.tell_all(news_of_unreadable(unreadable))
}

fn news_of_unreadable(names: [Text]) -> List<Text> {
  if names.is_empty() { [] } else { ["Can't read {listed(names)} for prediction."] }
}

// A long list would crowd out the note.
fn listed(names: [Text]) -> Text {
  if names.size <= 2 { return names.join(" and ") }
  "{names[0]} and {names.size - 1} more"
}
