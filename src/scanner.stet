// Row and column scanning. A highlight steps down the rows, and once a row is chosen, along its
// choices. There's no clock here: the caller says when it's time for a step.

pub type Highlight = resting | row(Size) | cell(Size, Size)

// How often the highlight goes round with no press before it gives up.
const rounds_of_rows = 3
const rounds_of_cells = 2

// No method changes `rows`, so showing other choices takes a new Scanner, and so a new scan.
pub type Scanner<T> {
  pub readonly rows: List<List<T>>,
  pub readonly highlight: Highlight,
  rounds: Size,
}
  claim is_board(@rows)
  claim is_on(@rows, @highlight)

pub fn is_board<T>(rows: [List<T>]) -> Bool { rows.size > 0 and rows.all(row => row.size > 0) }

fn is_on<T>(rows: [List<T>], highlight: Highlight) -> Bool {
  match highlight {
    :resting => true
    :row(row) => row < rows.size
    :cell(row, column) => row < rows.size and column < rows[row].size
  }
}

pub fn Scanner.new<T>(take rows: List<List<T>>) -> Scanner<T> {
  require is_board(rows)

  Scanner { rows, highlight: :row(0), rounds: 0 }
}

// Moves the highlight on. A row that's left alone goes back to the rows, and those come to rest.
pub fn Scanner.step(edit self) {
  claim identical(@rows, old @rows)
  claim is_step(@rows.map(row => row.size), old @highlight, @highlight)

  match @highlight {
    :resting => {}
    :row(row) if row + 1 < @rows.size => @highlight = :row(row + 1)
    :row(_) if @rounds + 1 < rounds_of_rows => @go_round(:row(0))
    :row(_) => @start_at(:resting)
    :cell(row, column) if column + 1 < @rows[row].size => @highlight = :cell(row, column + 1)
    :cell(row, _) if @rounds + 1 < rounds_of_cells => @go_round(:cell(row, 0))
    :cell(_, _) => @start_at(:row(0))
  }
}

// A step skips nothing. After the last row or choice, it goes round again or gives up.
pub spec fn is_step(row_sizes: [Int], from: Highlight, to: Highlight) -> Bool {
  match from {
    :resting => to is :resting
    :row(row) if row + 1 < row_sizes.size => to is :row(next) and next == row + 1
    :row(_) => to is :row(0) | :resting
    :cell(row, column) if column + 1 < (row_sizes.get(row) else 0) =>
      to is :cell(same, next) and same == row and next == column + 1
    :cell(row, _) => to == :cell(row, 0) or to == :row(0)
  }
}

// Wakes the scan, enters the highlighted row, or returns the highlighted choice.
pub fn Scanner.choose<T: Copy>(edit self) -> T? {
  claim identical(@rows, old @rows)
  claim match old @highlight {
    :resting => result is none and @highlight == :row(0)
    :row(row) => result is none and @highlight == :cell(row, 0)
    :cell(row, column) => identical(result, some(@rows[row][column]))
  }

  match @highlight {
    :resting => @start_at(:row(0))
    :row(row) => @start_at(:cell(row, 0))
    :cell(row, column) => {
      @rounds = 0
      return @rows[row][column]
    }
  }

  none
}

pub fn Scanner.restart(edit self) {
  claim identical(@rows, old @rows) and @highlight == :row(0)

  @start_at(:row(0))
}

pub fn Scanner.rest(edit self) { @start_at(:resting) }

fn Scanner.start_at(edit self, highlight: Highlight) {
  require is_on(@rows, highlight)

  (@highlight, @rounds) = (highlight, 0)
}

fn Scanner.go_round(edit self, highlight: Highlight) {
  require is_on(@rows, highlight)

  (@highlight, @rounds) = (highlight, @rounds + 1)
}
