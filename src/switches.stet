// Tells real presses from a switch that's held or that bounces. A terminal never reports a release,
// and sends a held key again and again.

pub type Switch = choose | back

// Once a held key has begun to repeat, the repeats come closer together than this.
const repeat_gap = 200ms

// The times are counted from the start of the program.
data Press { began: Duration, last_seen: Duration }

// The same switch doesn't count again within `hold` of a press, or for as long as it's repeating.
pub type Filter { pub readonly hold: Duration, choose: Press? = none, back: Press? = none }

pub fn Filter.new(hold: Duration) -> Filter { Filter { hold } }

pub fn Filter.is_new_press(edit self, switch: Switch, now: Duration) -> Bool {
  // A press is ignored only if the same switch was seen within the hold.
  claim result
    or ((old self).last(switch) is some(last) and now - max(last.began, last.last_seen) < old @hold)

  // Two presses of a switch are at least the hold apart, whatever the other one does.
  claim if (old self).last(switch) is some(last) and result { now - last.began >= old @hold }
  claim @last(switch)?.began == if result { some(now) } else { (old self).last(switch)?.began }
  claim every other: Switch { other == switch or @last(other) == (old self).last(other) }

  if @last(switch) is some(press)
      and (now - press.began < @hold or now - press.last_seen < min(repeat_gap, @hold)) {
    @record(switch, Press { ..press, last_seen: now })
    return false
  }

  @record(switch, Press { began: now, last_seen: now })
  true
}

fn Filter.last(self, switch: Switch) -> Press? {
  if switch is :choose { @choose } else { @back }
}

fn Filter.record(edit self, switch: Switch, press: Press) {
  if switch is :choose { @choose = press } else { @back = press }
}
