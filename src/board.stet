// What can be chosen, and where it is on the board.

pub type Action = character(Char)

// The commonest letters are the fewest steps from the top left.
const letter_rows = [" etihuk", "aosdwvx", "nrcfbjz", "lmgpyq'", ".,\n?!:-"]

pub fn rows() -> List<List<Action>> { letter_rows.map(row => characters(row)) }

fn characters(row: Str) -> List<Action> { row.char_list().map(char => Action.character(char)) }

pub fn Action.label(self) -> Text {
  match self {
    :character(' ') => "Space"
    :character('\n') => "New line"
    :character(char) => "{char}"
  }
}
