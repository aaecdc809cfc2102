// Decides when the highlight steps, and whether a key was pressed at the highlight that's there
// now. After a stall, an overdue timer fires before a key that's waiting, so a timer that's late is
// the sign that there may be one. All times are counted from the start of the program.
import ./pace { Pace }

// The timer that follows a change can't fire until the change has been drawn.
const time_to_draw = 1ms

// Long enough for a key that's waiting to be read.
const moment = 20ms
const longest_catch_up = 120ms

// A stop of the highlight is three waits: for the drawing, for the writer, and a last moment. A
// wait that overruns by more than its `slack` has stalled. A press has more, as it writes the
// draft.
table Wait      | slack: Duration {
  drawing_step  | 20ms
  drawing_press | 200ms
  showing       | 20ms
  last_moment   | 2ms
  // It stalled with this highlight on the screen, so a key that's waiting was meant for it.
  catching_up   | 2ms
  // It stalled as the screen changed, so nobody can tell what a key that's waiting was meant for.
  unsure        | 0ms
}

pub type Timing {
  hold: Duration,
  wait: Wait = :drawing_press,
  began: Duration = 0s,
  pub readonly length: Duration = time_to_draw,
  // This names the timer, so that each wait starts from nothing.
  pub readonly number: Size = 0,
  is_after_key: Bool = true,
}

pub fn Timing.new(hold: Duration) -> Timing { Timing { hold } }

pub fn Timing.is_showing(self) -> Bool { @wait is :showing }

// Returns whether the key can be trusted. Each key starts the stop again, so the highlight waits
// for a held switch to be let go.
pub fn Timing.on_key(edit self, now: Duration) -> Bool {
  @is_after_key = true
  if @wait is :unsure { return false }

  has_stalled = @has_stalled(now)
  is_trusted = not (has_stalled and @wait is :drawing_step | :drawing_press)
  if has_stalled or @wait is :catching_up {
    // Any key behind this one was pressed before this one had changed the screen.
    @start(:unsure, now, longest_catch_up)
  } else {
    @start(:drawing_press, now, time_to_draw)
  }

  is_trusted
}

// Call this when the wait has lasted its `length`. Returns whether the highlight should step.
pub fn Timing.on_timer(edit self, now: Duration, chosen: Pace) -> Bool {
  has_stalled = @has_stalled(now)
  catch_up = min(moment + @lateness(now), longest_catch_up)
  match @wait {
    :drawing_step | :drawing_press if has_stalled => @start(:unsure, now, catch_up)
    :drawing_step | :drawing_press | :unsure => {
      // A switch doesn't count during the hold, so the first choice gets that much longer.
      stop = Duration.from_ms(chosen) + if @is_after_key { @hold } else { 0s }
      @start(:showing, now, stop - time_to_draw - moment)
    }
    :showing | :last_moment if has_stalled => @start(:catching_up, now, catch_up)
    :showing => @start(:last_moment, now, moment)
    // It catches up only once, or on a machine that's always late it would never step.
    :last_moment | :catching_up => {
      if has_stalled {
        @start(:unsure, now, catch_up)
      } else {
        @start(:drawing_step, now, time_to_draw)
      }

      @is_after_key = false
      return true
    }
  }

  false
}

fn Timing.lateness(self, now: Duration) -> Duration { now - @began - @length }

fn Timing.has_stalled(self, now: Duration) -> Bool { @lateness(now) > @wait.slack }

fn Timing.start(edit self, wait: Wait, now: Duration, length: Duration) {
  (@wait, @began, @length, @number) = (wait, now, length, @number + 1)
}
