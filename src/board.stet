// What can be chosen, and where it is on the board.
import printf
import unicode
import ./lines { History }
import ./note { Edit, Motion, Note }
import ./predictor { Counts }
import ./scanner { Scanner }

pub table Page | label: Str {
  letters      | "Keep writing"
  numbers      | "Numbers…"
  moves        | "Move…"
  days         | "Day…"
  quitting     | "Quit…"
  lines        | "Lines…"
}

// A choice that needs the disk, or ends the program.
pub table Request | label: Str {
  save            | "Save"
  quit            | "Save and quit"
  day_before      | "Day before"
  day_after       | "Day after"
  today           | "Today"
}

pub type Action =
  | change(Edit)
  | undo
  | slower
  | faster
  | more_lines
  | turn_to(Page)
  | request(Request)

pub const lines_at_once = 5

// The commonest letters are the fewest steps from the top left.
const letter_rows = [" etihuk", "aosdwvx", "nrcfbjz", "lmgpyq'", ".,\n?!:-"]
const number_rows = [" 123456", "7890:./", "-%(),+\n"]

const motion_rows: List<List<Motion>> = [
  [:word_back, :word_on, :char_back, :char_on],
  [:line_back, :line_on, :top, :end],
]

const editing_row: List<Action> = [
  :undo,
  :change(:erase),
  :change(:erase_word),
  :change(:flip_case),
]

const file_row: List<Action> = [
  :request(:save),
  :slower,
  :faster,
  :turn_to(:days),
  :turn_to(:quitting),
  :turn_to(:lines),
]

const below_lines_row: List<Action> = [:more_lines, :undo, :change(:write('\n'))]

// The page that has to offer each action, apart from predictions and other alphabets' letters.
// It names every case, so a new action has to be given a place.
pub spec fn home_of(action: Action) -> Page? {
  match action {
    :change(:write('a'..='z' | ' ' | '\n' | '.' | ',' | '?' | '!' | ':' | '-' | '\'')) => :letters
    :change(:write('0'..='9' | '/' | '%' | '(' | ')' | '+')) => :numbers
    :change(:write(_) | :complete(_) | :write_line(_)) => none
    :change(:erase | :erase_word | :flip_case) | :undo | :slower | :faster => :letters
    :change(:move(_)) => :moves
    :more_lines => :lines
    :request(:save) => :letters
    :request(:day_before | :day_after | :today) => :days
    :request(:quit) | :turn_to(:letters) => :quitting
    :turn_to(_) => :letters
  }
}

// All that the choices depend on, apart from the open note. The state is copied for each event, so
// what's large is frozen.
pub data Board {
  page: Page = :letters,
  // How many times running More lines has been chosen.
  more_count: Size = 0,
  // Learned from the other notes when this one was opened.
  words: Frozen<Counts>,
  // Read from the earlier notes when their page was last opened. Until then there are none.
  lines: Frozen<History> = Frozen.of(History.new()),
}

pub fn Board.new_scan(self, note: Note) -> Scanner<Action> { Scanner.new(@rows(note)) }

pub fn Board.rows(self, note: Note) -> List<List<Action>> {
  claim scanner.is_board(result)
  claim every action: Action {
    if home_of(action) == @page { result.any(row => row.has(action)) }
  }

  // The predicted words are the first row, in their order.
  spec offers = predictor.predict(@words.value, note.chars(), note.cursor)
  claim if @page is :letters and not offers.is_empty() {
    result[0].size == offers.size
      and every at, word in offers { result[0][at] == :change(:complete(note.in_case(word))) }
  }

  // The page of lines has no line that isn't on offer, and shows each in its turn.
  spec lines = @lines.offers(note.chars(), note.cursor)
  claim if @page is :lines {
    every row in result {
      every action in row {
        if action is :change(:write_line(line)) { lines.has(line) }
      }
    }
  }

  claim every at, line in lines {
    if @page is :lines and at / lines_at_once == @more_count {
      result.any(row => row.has(:change(:write_line(line))))
    }
  }

  match @page {
    :letters => word_rows(note, @words.value)
      + letter_rows.map(row => characters(row))
      + [editing_row + [:turn_to(:numbers), :turn_to(:moves)], file_row]
    :numbers => number_rows.map(row => characters(row)) + [editing_row]
    :moves =>
      motion_rows.map(row => row.map(motion => Action.change(:move(motion)))) + [editing_row]
    :days => [[:request(:day_after), :request(:day_before), :request(:today)]]
    // The switches can't start the program again, so it takes a second choice to quit.
    :quitting => [[:turn_to(:letters)], [:request(:quit)]]
    :lines => line_rows(@lines.offers(note.chars(), note.cursor), @more_count) + [below_lines_row]
  }
}

// With nothing to predict there's no row, since an empty one would waste a step.
fn word_rows(note: Note, learned: Counts) -> List<List<Action>> {
  offers = predictor.predict(learned, note.chars(), note.cursor)
  if offers.is_empty() { return [] }
  [offers.map(word => Action.change(:complete(note.in_case(word))))]
}

// Each line has a row to itself. After the last few come the first again.
fn line_rows(offers: [Text], more_count: Size) -> List<List<Action>> {
  if offers.is_empty() { return [] }
  first = more_count % offers.size.ceil_div(lines_at_once) * lines_at_once
  offers[first..].first_items(lines_at_once).map(line => [Action.change(:write_line(line))])
}

// The highlight stays on a choice that's often wanted several times, so that one press repeats it.
pub fn Action.repeats(self) -> Bool { self is :change(:move(_)) | :slower | :faster }

fn characters(row: Str) -> List<Action> { row.char_list().map(char => Action.change(:write(char))) }

// A letter is shown as it would be written.
pub fn Action.label(self, is_capital_next: Bool) -> Text {
  match self {
    :change(:write(' ')) => "Space"
    :change(:write('\n')) => "New line"
    :change(:write(char)) => "{if is_capital_next { unicode.upper_char(char) } else { char }}"
    :change(:complete(word)) => word
    :change(:write_line(line)) => line_label(line)
    :change(:erase) => "Erase"
    :change(:erase_word) => "Erase word"
    :change(:flip_case) => if is_capital_next { "Small" } else { "Capital" }
    :change(:move(motion)) => motion_label(motion)
    :undo => "Undo"
    :slower => "Slower"
    :faster => "Faster"
    :more_lines => "More lines"
    :request(request) => request.label
    :turn_to(page) => page.label
  }
}

// A line from another editor may have a tab or a control character, whose width isn't known.
fn line_label(line: Str) -> Text { printf.replace_control_chars(line.replace("\t", " ")) }

table motion_label(motion: Motion) -> Str {
  :char_back => "← Letter"
  :char_on   => "Letter →"
  :word_back => "← Word"
  :word_on   => "Word →"
  :line_back => "← Line"
  :line_on   => "Line →"
  :top       => "Top"
  :end       => "End"
}
