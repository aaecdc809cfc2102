// What the notes other than the open one have taught.
import ./lines { History }
import ./predictor { Counts }

// The lines are replaced more often than the words, which are too many to copy each time.
pub data Learned { words: Frozen<Counts> = Frozen.of(Counts.new()), lines: History = History.new() }
