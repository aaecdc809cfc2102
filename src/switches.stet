// Tells real presses from a switch that's held or that bounces. A terminal never reports a release,
// and sends a held key again and again.

pub type Switch = choose | back

// Once a held key has begun to repeat, the repeats come closer together than this.
const repeat_gap = 200ms

// The times are counted from the start of the program.
data Press { switch: Switch, began: Duration, last_seen: Duration }

// The same switch doesn't count again within `hold` of a press, or for as long as it's repeating.
pub type Filter { pub readonly hold: Duration, last: Press? = none }

pub fn Filter.new(hold: Duration) -> Filter { Filter { hold } }

pub fn Filter.is_new_press(edit self, switch: Switch, now: Duration) -> Bool {
  // A press is ignored only if the same switch was seen within the hold.
  claim result
    or (old @last is some(last)
      and last.switch == switch
      and now - max(last.began, last.last_seen) < old @hold)

  if edit @last is some(press)
      and press.switch == switch
      and (now - press.began < @hold or now - press.last_seen < min(repeat_gap, @hold)) {
    press.last_seen = now
    return false
  }

  @last = Press { switch, began: now, last_seen: now }
  true
}
