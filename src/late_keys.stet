// Keeps a switch from being late. A terminal sends a few keys, such as Escape, as bytes that also
// start longer keys. So term_ui waits 50 ms for more, and by then the highlight may have moved on.
import screen_io { ScreenIo }
import extra/tui { Keystroke }
import ./key_names

// A terminal's report that all is well. It isn't a key, but it ends the wait for the rest of one.
const filler = "\x1b[0n"

// Wraps the screen, and takes input that ends with a late switch's bytes to end with that switch.
// A terminal sends a longer key in one piece.
pub type Hurrier { late: List<List<u8>> }

pub fn Hurrier.new(switches: [Keystroke]) -> Hurrier {
  Hurrier { late: switches.filter_map(key => key_names.bytes_if_late(key)) }
}

pub Hurrier is ScreenIo {
  forward size, palette, is_full_screen, hold, release, draw, write, wait_for_resize, suspend

  fn read(self, max_bytes: Size) -> ScreenIo.read {
    room = max_bytes - filler.size
    if room <= 0 { return ScreenIo.read(max_bytes) }
    match ScreenIo.read(room) {
      // A read that's full may have cut a key in two.
      :bytes(input) if input.size < room and @late.any(key => input.ends_with(key)) =>
        :bytes(concat([input, filler]))
      other => other
    }
  }
}
