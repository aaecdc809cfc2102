// Tells real presses from a switch that's held or that bounces. A terminal never reports a release,
// and sends a held key again and again.
import ./timing

pub type Switch = choose | back

// Once a held key has begun to repeat, the repeats come closer together than this.
const repeat_gap = 200ms

// The times are counted from the start of the program. Until `caught_up`, a key may be a repeat
// that a stall held up.
data Press { began: Duration, last_seen: Duration, caught_up: Duration = 0s }

// A new name starts the timer again.
pub data Timer { name: Text, length: Duration }

// The same switch doesn't count again within `hold` of a press, or for as long as it's repeating.
pub type Filter { pub readonly hold: Duration, choose: Press? = none, back: Press? = none }

pub fn Filter.new(hold: Duration) -> Filter { Filter { hold } }

pub fn Filter.is_new_press(edit self, switch: Switch, now: Duration) -> Bool {
  // A press is ignored only if the same switch was seen within the hold, or the program is still
  // catching up from a stall that began then.
  claim result
    or ((old self).last(switch) is some(last)
      and (now - max(last.began, last.last_seen) < old @hold or now < last.caught_up))

  // Two presses of a switch are at least the hold apart, whatever the other one does.
  claim if (old self).last(switch) is some(last) and result { now - last.began >= old @hold }
  claim @last(switch)?.began == if result { some(now) } else { (old self).last(switch)?.began }
  claim every other: Switch { other == switch or @last(other) == (old self).last(other) }

  if @last(switch) is some(press)
      and (now - press.began < @hold or now - press.last_seen < @gap() or now < press.caught_up) {
    @record(switch, Press { ..press, last_seen: now })
    return false
  }

  @record(switch, Press { began: now, last_seen: now })
  true
}

// A stall leaves a gap in the repeats, just as letting go does. So a timer is set from each key to
// just before the press would end, and if that's late, the press lasts until the keys are read.
pub fn Filter.timer(self, switch: Switch) -> Timer? {
  press = try @last(switch)
  length = @timer_due(press) - press.last_seen
  if length <= 0s { return none }
  Timer { name: "{switch} at {press.last_seen.micros()}", length }
}

pub fn Filter.on_timer(edit self, switch: Switch, now: Duration) {
  claim if @last(switch) is some(last) { last.caught_up <= now + 120ms }

  press = @last(switch) else panic("only a press sets a timer")
  @record(switch, Press { ..press, caught_up: now + timing.catch_up(now - @timer_due(press)) })
}

fn Filter.gap(self) -> Duration { min(repeat_gap, @hold) }

fn Filter.timer_due(self, press: Press) -> Duration {
  max(press.began + @hold, press.last_seen + @gap()) - timing.catch_up(0s)
}

fn Filter.last(self, switch: Switch) -> Press? {
  if switch is :choose { @choose } else { @back }
}

fn Filter.record(edit self, switch: Switch, press: Press) {
  if switch is :choose { @choose = press } else { @back = press }
}
