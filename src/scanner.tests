fn small_scanner() -> Scanner<Char> { Scanner.new([['a', 'b'], ['c', 'd', 'e']]) }

// Returns where the highlight is after each of so many steps.
fn path(edit scanner: Scanner<Char>, steps: Size) -> List<Highlight> {
  List.filled_by(steps, _ => {
    scanner.step()
    scanner.highlight
  })
}

test "the rows are scanned three times, and then the highlight rests" {
  var scanner = small_scanner()
  expect path(edit scanner, 7) == [:row(1), :row(0), :row(1), :row(0), :row(1), :resting, :resting]
  expect scanner.choose() is none and scanner.highlight == :row(0)
}

test "a row is scanned twice, and then the rows are again" {
  var scanner = small_scanner()
  expect scanner.choose() is none and scanner.highlight == :cell(0, 0)
  expect path(edit scanner, 4) == [:cell(0, 1), :cell(0, 0), :cell(0, 1), :row(0)]
}

test "one press chooses a row, and the next a choice in it" {
  var scanner = small_scanner()
  scanner.step()
  _ = scanner.choose()
  _ = path(edit scanner, 2)
  expect scanner.choose() == 'e'
}
