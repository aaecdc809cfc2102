// What can be chosen, and where it is on the board.
import unicode
import ./note { Edit }

pub type Action = change(Edit) | undo

// The commonest letters are the fewest steps from the top left.
const letter_rows = [" etihuk", "aosdwvx", "nrcfbjz", "lmgpyq'", ".,\n?!:-"]

const editing_row: List<Action> = [
  :undo,
  :change(:erase),
  :change(:erase_word),
  :change(:flip_case),
]

pub fn rows() -> List<List<Action>> { letter_rows.map(row => characters(row)) + [editing_row] }

fn characters(row: Str) -> List<Action> { row.char_list().map(char => Action.change(:write(char))) }

// A letter is shown as it would be written.
pub fn Action.label(self, is_capital_next: Bool) -> Text {
  match self {
    :change(:write(' ')) => "Space"
    :change(:write('\n')) => "New line"
    :change(:write(char)) => "{if is_capital_next { unicode.upper_char(char) } else { char }}"
    :change(:erase) => "Erase"
    :change(:erase_word) => "Erase word"
    :change(:flip_case) => if is_capital_next { "Small" } else { "Capital" }
    :undo => "Undo"
  }
}
