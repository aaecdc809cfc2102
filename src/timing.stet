// Decides when the highlight steps, and whether a key was pressed at the highlight that's there
// now. After a stall, an overdue timer fires before a key that's waiting, so a timer that's late is
// the sign that there may be one. All times are counted from the start of the program.
import ./pace { Pace }

// The timer that follows a change can't fire until the change has been drawn.
const time_to_draw = 1ms

// Long enough for a key that's waiting to be read.
const moment = 20ms
const longest_catch_up = 120ms

// How long to allow for reading the keys that waited, after a timer that was this late.
pub fn catch_up(lateness: Duration) -> Duration { min(moment + lateness, longest_catch_up) }

// A stop of the highlight is three waits: for the drawing, for the writer, and a last moment. A
// wait that overruns by more than its `slack` has stalled. A press has more, as it writes the
// draft. `timers_left` is the most that can fire until the next step.
table Wait      | slack: Duration | timers_left: Int {
  drawing_step  | 2ms             | 5
  drawing_press | 200ms           | 5
  showing       | 20ms            | 3
  last_moment   | 2ms             | 2
  // It stalled with this highlight on the screen, so a key that's waiting was meant for it.
  catching_up   | 2ms             | 1
  // It stalled as the screen changed, so nobody can tell what a key that's waiting was meant for.
  unsure        | 0ms             | 4
  // It's unsure, but can't read the keys that are waiting until some work is done and drawn.
  drawing_work  | 0ms             | 5
}

pub type Timing {
  hold: Duration,
  wait: Wait = :drawing_press,
  began: Duration = 0s,
  pub readonly length: Duration = time_to_draw,
  // This names the timer, so that each wait starts from nothing.
  pub readonly number: Size = 0,
  is_after_key: Bool = true,
}

pub fn Timing.new(hold: Duration) -> Timing { Timing { hold } }

pub fn Timing.is_showing(self) -> Bool { @wait is :showing }

// Returns whether the key can be trusted. Each key starts the stop again, so the highlight waits
// for a held switch to be let go.
pub fn Timing.on_key(edit self, now: Duration) -> Bool {
  // A key is ignored only after a stall, and always if the screen may have changed in that stall.
  claim result
    == not (old @wait is :unsure | :drawing_work
      or ((old self).is_drawing() and (old self).has_stalled(now)))
  claim if old @wait is :drawing_work {
    @wait is :drawing_work
  } else if (old self).has_stalled(now) or old @wait is :catching_up | :unsure {
    @wait is :unsure
  }

  @is_after_key = true
  if @wait is :unsure | :drawing_work { return false }

  has_stalled = @has_stalled(now)
  is_trusted = not (has_stalled and @is_drawing())
  if has_stalled or @wait is :catching_up {
    // Any key behind this one was pressed before this one had changed the screen.
    @start(:unsure, now, longest_catch_up)
  } else {
    @start(:drawing_press, now, time_to_draw)
  }

  is_trusted
}

// Call this when the wait has lasted its `length`. Returns whether the highlight should step.
pub fn Timing.on_timer(edit self, now: Duration, chosen: Pace) -> Bool {
  // However late the timers are, one of any five in a row brings a step.
  claim 1 <= @wait.timers_left <= 5 and (result or @wait.timers_left < (old @wait).timers_left)

  // If the screen changes in a stall or straight after it, the keys that waited are ignored.
  claim if (old self).has_stalled(now) and (result or (old self).is_drawing()) { @wait is :unsure }

  // Keys are ignored only after a stall, and only for one short wait.
  claim @wait is not :drawing_work
  claim if @wait is :unsure {
    ((old self).has_stalled(now) or old @wait is :drawing_work)
      and old @wait is not :unsure
      and @length <= 120ms
  }

  // However long the work took, all of that wait comes after it.
  claim if old @wait is :drawing_work { @wait is :unsure and @began == now and @length == 120ms }

  has_stalled = @has_stalled(now)
  time_to_read = catch_up(@lateness(now))
  match @wait {
    :drawing_work => @start(:unsure, now, longest_catch_up)
    :drawing_step | :drawing_press if has_stalled => @start(:unsure, now, time_to_read)
    :drawing_step | :drawing_press | :unsure => {
      // A switch doesn't count during the hold, so the first choice gets that much longer.
      stop = Duration.from_ms(chosen) + if @is_after_key { @hold } else { 0s }
      @start(:showing, now, stop - time_to_draw - moment)
    }
    :showing | :last_moment if has_stalled => @start(:catching_up, now, time_to_read)
    :showing => @start(:last_moment, now, moment)
    // It catches up only once, or on a machine that's always late it would never step.
    :last_moment | :catching_up => {
      if has_stalled {
        @start(:unsure, now, time_to_read)
      } else {
        @start(:drawing_step, now, time_to_draw)
      }

      @is_after_key = false
      return true
    }
  }

  false
}

// Call this when an event may take long. If keys are being ignored, that wait starts again once the
// event has been drawn. Any other wait sees it as a stall. Timing the work wouldn't do, since the
// state that it replaced is freed only after the view returns.
pub fn Timing.on_work(edit self, now: Duration) {
  claim if old @wait is :unsure {
    @wait is :drawing_work and @length == 1ms
  } else {
    identical(self, old self)
  }

  if @wait is :unsure { @start(:drawing_work, now, time_to_draw) }
}

fn Timing.is_drawing(self) -> Bool { @wait is :drawing_step | :drawing_press }

fn Timing.lateness(self, now: Duration) -> Duration { now - @began - @length }

fn Timing.has_stalled(self, now: Duration) -> Bool { @lateness(now) > @wait.slack }

fn Timing.start(edit self, wait: Wait, now: Duration, length: Duration) {
  (@wait, @began, @length, @number) = (wait, now, length, @number + 1)
}
