// What the notes other than the open one have taught.
import ./lines { History }
import ./predictor { Counts }

pub data Learned { words: Counts = Counts.new(), lines: History = History.new() }
