// What became of a note that was saved or put away, and how the writer is told.
import time { Date }
import ./folder

// Where his version went. It's set aside in a copy if someone else's is to stay in the file.
pub type Outcome = written | already_there | set_aside(Text)

// `replaced` names the copies of what the day's file had before.
pub data Receipt { day: Date, outcome: Outcome, replaced: List<Text> }

pub fn Receipt.news(self) -> List<Text> {
  file = folder.note_name(@day)
  earlier = @replaced.map(name => "What {file} had before is in {name}.")
  match @outcome {
    :written =>
      ["Saved {file}."] + @replaced.map(name => "The version that it replaced is in {name}.")
    :already_there => earlier
    :set_aside(name) => ["Someone changed {file}. Your version is in {name}."] + earlier
  }
}
