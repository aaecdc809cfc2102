// The text that's being written, with its cursor and all that can be undone.
import unicode
import ./words

pub type Edit =
  | write(Char)
  | erase
  | erase_word
  // Makes the next letter a capital, or a small letter where a capital is due.
  | flip_case
  | move(Motion)

pub type Motion = char_back | char_on | word_back | word_on | line_back | line_on | top | end

// Replaces `start..end` with `chars`, and then sets the other two fields. Every edit is one of
// these, and so is its undoing.
pub data Change {
  start: Size,
  end: Size,
  chars: List<Char>,
  cursor: Size,
  flips_case: Bool = false,
}

pub type Note {
  pub readonly chars: List<Char>,
  pub readonly cursor: Size,
  pub readonly flips_case: Bool = false,
  // The change that would undo each edit, the latest last.
  undoings: List<Change> = [],
} where cursor <= chars.size

pub fn Note.new(text: Str) -> Note {
  chars = text.char_list()
  Note { chars, cursor: chars.size }
}

pub fn Note.text(self) -> Text { words.text_of(@chars) }

// Returns whether the next letter would be a capital.
pub fn Note.is_capital_next(self) -> Bool {
  before = @chars[..@cursor]
  is_due = words.starts_sentence(before) and (before.last() else ' ').is_space()
  is_due != @flips_case
}

// Returns false, and leaves nothing to undo, if the edit would change nothing.
pub fn Note.apply(edit self, wanted: Edit) -> Bool {
  change = @change_for(wanted) else return false
  undoing = @make(change)
  @undoings.push(undoing)
  true
}

// Returns false if there's nothing to undo.
pub fn Note.undo(edit self) -> Bool {
  undoing = @undoings.pop() else return false
  _ = @make(undoing)
  true
}

// Returns the change that undoes this one.
fn Note.make(edit self, change: Change) -> Change {
  require change.start <= change.end <= @chars.size

  undoing = Change {
    start: change.start,
    end: change.start + change.chars.size,
    chars: @chars[change.start..change.end],
    cursor: @cursor,
    flips_case: @flips_case,
  }

  self = Note {
    chars: @chars[..change.start] + change.chars + @chars[change.end..],
    cursor: change.cursor,
    flips_case: change.flips_case,
    undoings: replace(edit @undoings, []),
  }

  undoing
}

fn Note.change_for(self, wanted: Edit) -> Change? {
  match wanted {
    :write(char) => @writing(char)
    :erase => @replacing(try @destination(:char_back), [])
    :erase_word => @replacing(try @destination(:word_back), [])
    :flip_case => Change { ..@replacing(@cursor, []), flips_case: not @flips_case }
    :move(motion) => Change { ..@replacing(@cursor, []), cursor: try @destination(motion) }
  }
}

fn Note.writing(self, char: Char) -> Change {
  @replacing(@cursor, [if @is_capital_next() { unicode.upper_char(char) } else { char }])
}

// Replaces what's between `start` and the cursor, and leaves the cursor after it.
fn Note.replacing(self, start: Size, take chars: List<Char>) -> Change {
  Change { start, end: @cursor, cursor: start + chars.size, chars }
}

// Returns none if the cursor is already as far as it can go. Going back stops at the start of a
// word or a line, and going on stops at the end of one.
fn Note.destination(self, motion: Motion) -> Size? {
  (before, after) = (@chars[..@cursor], @chars[@cursor..])
  match motion {
    :char_back | :word_back | :line_back | :top if before.is_empty() => none
    :char_on | :word_on | :line_on | :end if after.is_empty() => none
    :char_back => @cursor - 1
    :char_on => @cursor + 1
    :word_back => words.spans(before).last()?.start else 0
    :word_on => @cursor + (words.spans(after).first()?.end else after.size)
    :line_back =>
      before[..@cursor - 1].find_last_where(char => char == '\n').map(at => at + 1) else 0
    :line_on => @cursor + 1 + (after[1..].find('\n') else after.size - 1)
    :top => 0
    :end => @chars.size
  }
}
