// Turns keys into presses, and the passing of time into steps of the highlight.
import extra/term_ui as ui
import extra/tui { Keystroke }
import ./desk { Desk }
import ./switches { Filter, Switch }

// The end of each wait has a timer of its own. If the machine stalls, an overdue timer fires before
// a key that's waiting, and this lets that key in while the highlight is still where it was seen.
const last_moment = 20ms

pub data Keys { choose: Keystroke, back: Keystroke }

type Wait = after_key | after_step | last_moment

pub type Controls {
  pub readonly keys: Keys,
  filter: Filter,
  wait: Wait = :after_key,
  // This names the timer, so that each wait starts from nothing.
  wait_number: Size = 0,
}

pub fn Controls.new(keys: Keys, hold: Duration) -> Controls {
  Controls { keys, filter: Filter.new(hold) }
}

pub fn Controls.handle_events(edit self, edit desk: Desk) {
  if ui.is_pressed(@keys.choose.key, mods: @keys.choose.mods) { @press(edit desk, :choose) }
  if ui.is_pressed(@keys.back.key, mods: @keys.back.mods) { @press(edit desk, :back) }
  if desk.app.scanner.highlight is not :resting { @keep_time(edit desk) }
}

// The highlight waits for a held switch to be let go.
fn Controls.press(edit self, edit desk: Desk, switch: Switch) {
  if @filter.is_new_press(switch, ui.elapsed()) { desk.press(switch) }
  @start_wait(:after_key)
  if desk.has_quit { ui.quit() }
}

fn Controls.keep_time(edit self, edit desk: Desk) {
  pace = Duration.from_ms(desk.app.pace)
  length = match @wait {
    // A switch doesn't count during the hold, so the first choice gets that much longer.
    :after_key => @filter.hold + pace - last_moment
    :after_step => pace - last_moment
    :last_moment => last_moment
  }

  if not ui.after("wait {@wait_number}", length) { return }
  if @wait is not :last_moment { return @start_wait(:last_moment) }
  desk.app.step()
  @start_wait(:after_step)
}

fn Controls.start_wait(edit self, wait: Wait) { (@wait, @wait_number) = (wait, @wait_number + 1) }
