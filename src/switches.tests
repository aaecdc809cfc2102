// Returns the times, in milliseconds, at which the choose switch counts.
fn counted(hold: Duration, times: [Int]) -> List<Int> {
  var filter = Filter.new(hold)
  times.filter(ms => filter.is_new_press(:choose, 1ms * ms))
}

test "a switch that's held counts once" {
  repeats = List.filled_by(100, at => 660 + at * 40)
  expect counted(700ms, [0] + repeats + [6000]) == [0, 6000]
}

test "pressing again too soon doesn't lock the switch out" {
  expect counted(700ms, [0, 20, 400, 800, 1200, 1600]) == [0, 800, 1600]
}

test "with no hold, every press counts" { expect counted(0s, [0, 0, 1]) == [0, 0, 1] }

test "the other switch counts at once" {
  var filter = Filter.new(700ms)
  expect filter.is_new_press(:choose, 0s) and filter.is_new_press(:back, 10ms)
}

test "a switch that bounces counts once, even if the other was touched in between" {
  var filter = Filter.new(700ms)
  expect filter.is_new_press(:choose, 0s) and filter.is_new_press(:back, 10ms)
  expect not filter.is_new_press(:choose, 20ms) and not filter.is_new_press(:back, 30ms)
}

// `gap` is the time since the key before, in steps of 5 ms.
data Arrival { switch: Switch, gap: u8 }

test "a key counts unless its own switch is in its hold or is repeating" (keys: List<Arrival>) {
  hold = each(700ms, 100ms, 0s)
  var filter = Filter.new(hold), now = 0s, seen = List<(Switch, Duration, Bool)>()
  for key in keys {
    now += 5ms * Int(key.gap)
    is_too_soon = seen.any(((switch, at, was_press)) => {
      switch == key.switch and now - at < if was_press { hold } else { min(200ms, hold) }
    })

    expect filter.is_new_press(key.switch, now) == not is_too_soon
    seen.push((key.switch, now, not is_too_soon))
  }
}
