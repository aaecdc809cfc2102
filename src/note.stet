// The text that's being written, with its cursor and all that can be undone.
import unicode
import ./words

pub type Edit =
  | write(Char)
  | erase
  | erase_word
  // Makes the next letter a capital, or a small letter where a capital is due.
  | flip_case

// Replaces `start..end` with `chars`, and then sets the other two fields. Every edit is one of
// these, and so is its undoing.
pub data Change {
  start: Size,
  end: Size,
  chars: List<Char>,
  cursor: Size,
  flips_case: Bool = false,
}

pub type Note {
  pub readonly chars: List<Char>,
  pub readonly cursor: Size,
  pub readonly flips_case: Bool = false,
  // The change that would undo each edit, the latest last.
  undoings: List<Change> = [],
} where cursor <= chars.size

pub fn Note.new(text: Str) -> Note {
  chars = text.char_list()
  Note { chars, cursor: chars.size }
}

pub fn Note.text(self) -> Text { words.text_of(@chars) }

// Returns whether the next letter would be a capital.
pub fn Note.is_capital_next(self) -> Bool {
  before = @chars[..@cursor]
  is_due = words.starts_sentence(before) and (before.last() else ' ').is_space()
  is_due != @flips_case
}

// Returns false, and leaves nothing to undo, if the edit would change nothing.
pub fn Note.apply(edit self, wanted: Edit) -> Bool {
  change = @change_for(wanted) else return false
  undoing = @make(change)
  @undoings.push(undoing)
  true
}

// Returns false if there's nothing to undo.
pub fn Note.undo(edit self) -> Bool {
  undoing = @undoings.pop() else return false
  _ = @make(undoing)
  true
}

// Returns the change that undoes this one.
fn Note.make(edit self, change: Change) -> Change {
  require change.start <= change.end <= @chars.size

  undoing = Change {
    start: change.start,
    end: change.start + change.chars.size,
    chars: @chars[change.start..change.end],
    cursor: @cursor,
    flips_case: @flips_case,
  }

  self = Note {
    chars: @chars[..change.start] + change.chars + @chars[change.end..],
    cursor: change.cursor,
    flips_case: change.flips_case,
    undoings: replace(edit @undoings, []),
  }

  undoing
}

fn Note.change_for(self, wanted: Edit) -> Change? {
  match wanted {
    :write(char) => @writing(char)
    :erase => @erasing_from(try Size.of(@cursor - 1))
    :erase_word => @erasing_from(try @previous_word_start())
    :flip_case => Change { ..@replacing(@cursor, []), flips_case: not @flips_case }
  }
}

fn Note.writing(self, char: Char) -> Change {
  @replacing(@cursor, [if @is_capital_next() { unicode.upper_char(char) } else { char }])
}

fn Note.erasing_from(self, start: Size) -> Change { @replacing(start, []) }

// Replaces what's between `start` and the cursor, and leaves the cursor after it.
fn Note.replacing(self, start: Size, take chars: List<Char>) -> Change {
  Change { start, end: @cursor, cursor: start + chars.size, chars }
}

fn Note.previous_word_start(self) -> Size? {
  if @cursor == 0 { return none }
  words.spans(@chars[..@cursor]).last()?.start else 0
}
