// The text that's being written, with its cursor and all that can be undone.
import unicode
import ./words

// One press chooses a row, and another a choice in it.
const presses_per_choice = 2

pub type Edit =
  | write(Char)
  // Puts a predicted word in place of the one that's being typed.
  | complete(Text)
  // Puts a whole line and its end in place of what's before the cursor on this one.
  | write_line(Text)
  | erase
  | erase_word
  // Makes the next letter a capital, or a small letter where a capital is due.
  | flip_case
  | move(Motion)

pub type Motion = char_back | char_on | word_back | word_on | line_back | line_on | top | end

// `prediction` tells apart the predictions that added characters, and is none for one that was
// spelled. The presses saved are counted from these, so erasing takes back what was saved.
pub data Mark {
  char: Char,
  prediction: u32? = none,
  // A space inside a chosen line is part of its text, so punctuation doesn't take its place.
  is_line_space: Bool = false,
}

// Returns whether this is the space that came with a predicted word.
fn Mark.is_predicted_space(self) -> Bool {
  self is Mark { char: ' ', prediction: some(_), is_line_space: false }
}

// Replaces `start..end` with `marks`, and then sets the other two fields. Every edit is one of
// these, and so is its undoing.
data Change { start: Size, end: Size, marks: List<Mark>, cursor: Size, flips_case: Bool = false }

pub type Note {
  pub readonly marks: List<Mark>,
  pub readonly cursor: Size,
  flips_case: Bool = false,
  // What prediction had saved when the note was opened.
  presses_saved_before: Int,
  // The change that would undo each edit, the latest last.
  undoings: List<Change> = [],
} where cursor <= marks.size

pub fn Note.new(text: Str, presses_saved_before: Int = 0) -> Note {
  marks = text.char_list().map(char => Mark { char })
  Note { marks, cursor: marks.size, presses_saved_before }
}

pub fn Note.chars(self) -> List<Char> { @marks.map(mark => mark.char) }

pub fn Note.before_cursor(self) -> List<Char> { @marks[..@cursor].map(mark => mark.char) }

pub fn Note.after_cursor(self) -> List<Char> { @marks[@cursor..].map(mark => mark.char) }

pub fn Note.text(self) -> Text { words.text_of(@chars()) }

// Spelling takes a choice for each character, and a prediction takes one for all of its own.
pub fn Note.presses_saved(self) -> Int {
  predicted = @marks.filter_map(mark => mark.prediction)
  @presses_saved_before + presses_per_choice * (predicted.size - Set.of(predicted).size)
}

// Returns whether the next letter would be a capital.
pub fn Note.is_capital_next(self) -> Bool {
  before = @before_cursor()
  is_due = words.starts_sentence(before) and not words.touches_stop(before)
  is_due != @flips_case
}

// Gives a predicted word a capital if one was typed for it, or is due.
pub fn Note.in_case(self, word: Str) -> Text {
  before = @before_cursor()
  needs_capital = if before.get(words.unfinished_start(before)) is some(typed) {
    unicode.is_upper(typed)
  } else {
    words.starts_sentence(before) != @flips_case
  }

  var chars = word.char_list()
  if needs_capital and not chars.is_empty() { chars[0] = unicode.upper_char(chars[0]) }
  words.text_of(chars)
}

// Returns false, and leaves nothing to undo, if the edit would change nothing.
pub fn Note.apply(edit self, wanted: Edit) -> Bool {
  claim result or identical(self, old self)

  // Undo restores all of a note, including what could be undone before, so a run of undos retraces
  // any run of edits.
  claim if result { undoes_to(self, old self) }

  // Moving and Capital leave the text alone, and no other edit touches what's after the cursor.
  claim if wanted is :move(_) | :flip_case {
    @marks == old @marks
  } else {
    @marks[@cursor..] == (old @marks)[old @cursor..]
  }

  // A character is always written, and replaces nothing but a predicted word's space.
  claim if wanted is :write(char) {
    result
      and @cursor > 0
      and (@marks[@cursor - 1].char == char or @marks[@cursor - 1].char == unicode.upper_char(char))
      and @cursor - 1 <= old @cursor
      and @marks[..@cursor - 1] == (old @marks)[..@cursor - 1]
      and every mark in (old @marks)[@cursor - 1..old @cursor] {
        mark.char == ' ' and mark.prediction is not none and not mark.is_line_space
      }
  }

  // No predicted word's space is left between a digit and a sign that can be part of its number.
  // Any other space stays before a slash or a dash.
  spec follows_number = old @cursor >= 2
    and (old @marks)[old @cursor - 2].char.is_digit()
    and (old @marks)[old @cursor - 1]
      is Mark { char: ' ', prediction: some(_), is_line_space: false }
  claim if wanted is :write('.' | ',' | ':' | '/' | '-') and follows_number {
    @cursor == old @cursor
  }

  claim if wanted is :write('/' | '-') and not follows_number { @cursor == old @cursor + 1 }

  // A line is always written, just as it is, and replaces only what's before the cursor on its own.
  spec kept = words.line_start((old self).before_cursor())
  claim if wanted is :write_line(line) {
    result
      and @marks[..kept] == (old @marks)[..kept]
      and @before_cursor()[kept..] == line.char_list() + ['\n']
  }

  change = @change_for(wanted) else return false
  undoing = @make(change)
  @undoings.push(undoing)
  true
}

// Returns false if there's nothing to undo.
pub fn Note.undo(edit self) -> Bool {
  claim result or identical(self, old self)
  claim every earlier: Note {
    if undoes_to(old self, earlier) { result and identical(self, earlier) }
  }

  undoing = @undoings.pop() else return false
  _ = @make(undoing)
  true
}

// The latest edit in `later` is recorded as having been made to `earlier`.
pub spec fn undoes_to(later: Note, earlier: Note) -> Bool {
  undoing = later.undoings.last() else return false
  undoing.start <= undoing.end <= later.marks.size
    and earlier.marks == later.marks[..undoing.start] + undoing.marks + later.marks[undoing.end..]
    and earlier.cursor == undoing.cursor
    and earlier.flips_case == undoing.flips_case
    and earlier.presses_saved_before == later.presses_saved_before
    and earlier.undoings == later.undoings[..later.undoings.size - 1]
}

// What `apply` makes of this note, in a form that claims can call.
pub fn Note.edited(self, wanted: Edit) -> Note {
  var next = copy self
  _ = next.apply(wanted)
  next
}

// Returns the change that undoes this one.
fn Note.make(edit self, change: Change) -> Change {
  require change.start <= change.end <= @marks.size

  undoing = Change {
    start: change.start,
    end: change.start + change.marks.size,
    marks: @marks[change.start..change.end],
    cursor: @cursor,
    flips_case: @flips_case,
  }

  self = Note {
    marks: @marks[..change.start] + change.marks + @marks[change.end..],
    cursor: change.cursor,
    flips_case: change.flips_case,
    presses_saved_before: @presses_saved_before,
    undoings: replace(edit @undoings, []),
  }

  undoing
}

fn Note.change_for(self, wanted: Edit) -> Change? {
  match wanted {
    :write(char) => @writing(char)
    :complete(word) => @completing(word)
    :write_line(line) => @writing_line(line)
    :erase => @replacing(try @destination(:char_back), [])
    :erase_word => @replacing(try @destination(:word_back), [])
    :flip_case => Change { ..@replacing(@cursor, []), flips_case: not @flips_case }
    :move(motion) => Change { ..@replacing(@cursor, []), cursor: try @destination(motion) }
  }
}

// Closing punctuation takes the place of the space that came with a predicted word. After a digit,
// so does any sign that carries the number on.
fn Note.writing(self, char: Char) -> Change {
  follows_predicted_space = @marks[..@cursor].last() is some(last) and last.is_predicted_space()
  carries_number_on =
    words.is_number_sign(char) and @cursor >= 2 and @marks[@cursor - 2].char.is_digit()
  takes_its_place =
    follows_predicted_space and (words.is_closing(char) or char is '\n' | '\'' or carries_number_on)
  written = if @is_capital_next() { unicode.upper_char(char) } else { char }
  @replacing(if takes_its_place { @cursor - 1 } else { @cursor }, [Mark { char: written }])
}

// The word comes with whichever spaces it needs.
fn Note.completing(self, word: Str) -> Change? {
  before = @before_cursor()
  start = words.unfinished_start(before)
  typed = @marks[start..@cursor]

  var chars = word.char_list()
  if typed.is_empty() and before.last() is some(last) and words.is_closing(last) {
    chars.insert(0, ' ')
  }

  is_ended = @marks.get(@cursor) is some(next) and (next.char == ' ' or words.is_closing(next.char))
  if not is_ended { chars.push(' ') }

  marks = @predicting(chars, typed)
  if marks == typed { none } else { @replacing(start, marks) }
}

fn Note.writing_line(self, line: Str) -> Change {
  before = @before_cursor()
  marks = @predicting(line.char_list() + ['\n'], @marks[words.indent_end(before)..@cursor])
  @replacing(
    words.line_start(before),
    marks.map(mark => Mark { ..mark, is_line_space: mark.char == ' ' }),
  )
}

// Marks the characters that go beyond those typed as one prediction. The number of edits so far
// names it, since any other edit that had that number has been undone.
fn Note.predicting(self, chars: [Char], typed: [Mark]) -> List<Mark> {
  List.filled_by(chars.size, at => Mark {
    char: chars[at],
    prediction: if at < typed.size { typed[at].prediction } else { u32(@undoings.size) },
  })
}

// Replaces what's between `start` and the cursor, and leaves the cursor after it.
fn Note.replacing(self, start: Size, take marks: List<Mark>) -> Change {
  Change { start, end: @cursor, cursor: start + marks.size, marks }
}

// Returns none if the cursor is already as far as it can go. Going back stops at the start of a
// word or a line, and going on stops at the end of one.
fn Note.destination(self, motion: Motion) -> Size? {
  (before, after) = (@before_cursor(), @after_cursor())
  match motion {
    :char_back | :word_back | :line_back | :top if before.is_empty() => none
    :char_on | :word_on | :line_on | :end if after.is_empty() => none
    :char_back => @cursor - 1
    :char_on => @cursor + 1
    :word_back => words.spans(before).last()?.start else 0
    :word_on => @cursor + (words.spans(after).first()?.end else after.size)
    :line_back => words.line_start(before[..@cursor - 1])
    :line_on => @cursor + 1 + (after[1..].find('\n') else after.size - 1)
    :top => 0
    :end => @marks.size
  }
}
