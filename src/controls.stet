// Turns keys into presses, and the passing of time into steps of the highlight and new days.
import extra/term_ui as ui
import extra/tui { Keystroke }
import ./app { App }
import ./desk { Desk }
import ./switches { Filter, Switch }
import ./timing { Timing }

// A timer for midnight would be late after the computer had slept, so the date is polled. That also
// redraws the title.
const date_period = 10s

// No step is this late unless the computer has slept. It's the time that the day has to turn in.
const shortest_sleep = 1m

pub data Keys { choose: Keystroke, back: Keystroke } where choose != back

pub type Controls {
  pub readonly keys: Keys,
  filter: Filter,
  timing: Timing,
  // The time of the last key or step, by the clock that goes on while the computer sleeps.
  last_awake: Moment,
}

pub fn Controls.new(keys: Keys, hold: Duration) -> Controls {
  Controls { keys, filter: Filter.new(hold), timing: Timing.new(hold), last_awake: Clock.now() }
}

pub fn Controls.handle_events(edit self, edit desk: Desk) {
  claim ui.is_pressed.calls.size == 2 and Controls.keep_time called

  // Each switch is pressed by its own key, and by no other.
  claim after ui.is_pressed(_, _, _) returned true { Controls.press called }
  claim before Desk.press(_, switch) {
    last ui.is_pressed(key, mods, _) returned true
      and Keystroke { key, mods }
        == if switch is :choose { old @keys.choose } else { old @keys.back }
  }

  // The day never turns in a scan that's been shown. At rest a timer is always set for it, and the
  // press that ends a rest looks at the date too.
  claim if Desk.follow_date called { old desk.app.scanner.highlight is :resting }
  claim if old desk.app.scanner.highlight is :resting {
    Desk.follow_date called or (desk.app.scanner.highlight is :resting and ui.every called)
  }

  claim after ui.every(_, _) returned true { Desk.follow_date called }
  claim before ui.every(_, period) { period < 1m }

  was_resting = desk.app.is_resting()
  if ui.is_pressed(@keys.choose.key, mods: @keys.choose.mods) { @press(edit desk, :choose) }
  if ui.is_pressed(@keys.back.key, mods: @keys.back.mods) { @press(edit desk, :back) }
  @watch_hold(:choose)
  @watch_hold(:back)

  // The press that ends a rest may come before the next poll, as when it wakes the computer.
  if was_resting and (not desk.app.is_resting() or ui.every("date", date_period)) {
    desk.follow_date()
    @timing.on_work(ui.elapsed())
  }

  @keep_time(edit desk)
}

fn Controls.press(edit self, edit desk: Desk, switch: Switch) {
  claim Filter.is_new_press called and Timing.on_key called
  claim Desk.press.calls.size
    == if Filter.is_new_press returned true and Timing.on_key returned true { 1 } else { 0 }

  now = ui.elapsed()
  @last_awake = Clock.now()
  is_new = @filter.is_new_press(switch, now)
  is_trusted = @timing.on_key(now)
  if is_new and is_trusted { desk.press(switch) }
  if desk.has_quit() { ui.quit() }
}

fn Controls.watch_hold(edit self, switch: Switch) {
  timer = @filter.timer(switch) else return
  if ui.after(timer.name, timer.length) { @filter.on_timer(switch, ui.elapsed()) }
}

fn Controls.keep_time(edit self, edit desk: Desk) {
  // Each timer that fires is passed on, and the highlight moves just when that says to. It steps,
  // unless the computer has slept into a new day.
  claim after ui.after(_, _) returned true { Timing.on_timer called }
  claim App.step.calls.size + App.rest.calls.size
    == if Timing.on_timer returned true { 1 } else { 0 }
  claim before App.rest(_) {
    Controls.has_slept returned true and Desk.is_turn_due returned true
  }

  claim old desk.app.scanner.highlight is :resting or ui.after called

  // No wait is timed once a rest is on the screen, so the key that ends it is treated as after a
  // stall.
  if desk.app.is_resting() and @timing.is_showing() { return }
  if not ui.after("wait {@timing.number}", @timing.length) { return }
  if not @timing.on_timer(ui.elapsed(), desk.app.pace) { return }

  // A scan from before a sleep could run for minutes, and invite him to write in the old note.
  now = Clock.now()
  if @has_slept(now) and desk.is_turn_due() { desk.app.rest() } else { desk.app.step() }
  @last_awake = now
}

// The first stop after a key is longer by the hold.
fn Controls.has_slept(self, now: Moment) -> Bool {
  now - @last_awake > shortest_sleep + @filter.hold
}
