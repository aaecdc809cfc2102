// What became of a note that was saved or put away, and how the writer is told, on the screen or
// once it has closed.
import io
import system
import time { Date }
import ./folder

// Where his version went. It's set aside in a copy if someone else's is to stay in the file.
pub type Outcome = written | already_there | set_aside(Text)

// `replaced` names the copies of what the day's file had before.
pub data Receipt { day: Date, outcome: Outcome, replaced: List<Text> }

pub fn Receipt.names_a_copy(self) -> Bool { @outcome is :set_aside(_) or not @replaced.is_empty() }

pub fn Receipt.news(self) -> List<Text> {
  file = folder.note_name(@day)
  earlier = @replaced.map(name => "What {file} had before is in {name}.")
  match @outcome {
    :written =>
      ["Saved {file}."] + @replaced.map(name => "The version that it replaced is in {name}.")
    :already_there => earlier
    :set_aside(name) => ["Someone changed {file}. Your version is in {name}."] + earlier
  }
}

pub fn not_saved(problem: io.Error) -> Text { "NOT SAVED: {problem}" }

// What has to be printed once the screen has closed. After a loss, that includes the note.
pub data Parting { news: List<Text> = [], loss: Loss? = none }

// Why the disk may not have the note as it stands.
pub type Loss = not_saved(io.Error) | no_draft(io.Error)

pub fn Loss.explanation(self) -> LogLine {
  match self {
    :not_saved(e) => "the note is printed above. {system.unquoted_line(not_saved(e))}"
    :no_draft(e) => "can't update the draft, so the note is printed above: {e}"
  }
}
