// Fires each timer this late, and returns the time of the next step.
fn Timing.next_step(edit self, late: Duration = 0s, chosen: Pace = 1000) -> Duration {
  loop {
    now = @began + @length + late
    if @on_timer(now, chosen) { return now }
  }
}

test "steps come at exactly the pace, and later by the hold after a key" (chosen: Pace) {
  var timing = Timing.new(700ms)
  stop = Duration.from_ms(chosen)
  expect timing.next_step(0s, chosen) == 700ms + stop
  second = timing.next_step(0s, chosen)
  expect second == 700ms + stop * 2
  expect timing.on_key(second)
  expect timing.next_step(0s, chosen) == second + 700ms + stop
}

test "a key is ignored if the program stalled while it drew a step" {
  var timing = Timing.new(700ms)
  resumed = timing.next_step() + 5s
  if each(false, true) { expect not timing.on_timer(resumed, 1000) }
  expect not timing.on_key(resumed + 1ms) and not timing.on_key(resumed + 2ms)

  // The new highlight then gets a whole stop, in which keys count again.
  expect not timing.on_timer(resumed + 121ms, 1000)
  expect timing.length == 1679ms and timing.on_key(resumed + 122ms)
}

test "a key is ignored if the last press was slow to show, as on a slow disk" {
  var timing = Timing.new(0s)
  expect timing.on_key(0s) and not timing.on_timer(3s, 1000) and not timing.on_key(3s)
}

test "of the keys that were pressed in a stall, only the first counts" {
  var timing = Timing.new(0s)
  expect not timing.on_timer(1ms, 1000)
  if each(false, true) { expect not timing.on_timer(5s, 1000) }
  expect timing.on_key(5s) and not timing.on_key(5s)
}

test "on a machine that's always late it still steps, and trusts no key that's waiting" {
  var timing = Timing.new(0s)
  expect not timing.on_key(timing.next_step(each(3ms, 50ms, 5s)))
}

test "a key that's pressed while a step takes 15 ms to draw doesn't get the new row" {
  var timing = Timing.new(700ms)
  drawn = timing.next_step() + 15ms
  expect not timing.on_timer(drawn, 1000) and not timing.on_key(drawn)
}

type SlowFrameMs = Int where 4 <= it <= 1000

test "however long a step takes to draw, past 3 ms, a key that waited is ignored" (
  ms: SlowFrameMs,
) {
  var timing = Timing.new(700ms)
  drawn = timing.next_step() + 1ms * ms
  if each(false, true) { expect not timing.on_timer(drawn, 1000) }
  expect not timing.on_key(drawn)

  // Keys count again before anyone could react to the new highlight.
  ready = drawn + timing.length
  expect timing.length <= 120ms and not timing.on_timer(ready, 1000) and timing.on_key(ready)
}

test "however long the day takes to turn, the keys that waited are ignored" (ms: SlowFrameMs) {
  var timing = Timing.new(0s)
  expect not timing.on_timer(1ms, 1000) and timing.on_key(1m)
  timing.on_work(1m)
  drawn = 1m + 1ms * ms
  if each(false, true) { expect not timing.on_key(drawn) }
  expect not timing.on_timer(drawn, 1000) and not timing.on_key(drawn)
  expect timing.length == 120ms
  expect not timing.on_timer(drawn + 120ms, 1000) and timing.on_key(drawn + 120ms)
}
