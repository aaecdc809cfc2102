// Which keys can be switches. A terminal sends some keys as others, and some not at all.
import system
import extra/tui { InputParser, Keystroke, Pane }

// Far more than any key is sent as.
const max_key_bytes = 64

pub type Problem = unknown | sent_as(Keystroke) | not_sent

pub fn Problem.advice(self) -> Text {
  match self {
    :unknown => "no key has that name"
    :sent_as(other) => "a terminal sends it as {other}, so use {other} instead"
    :not_sent => "it doesn't arrive as one key. If it types a character, use that instead"
  }
}

// Returns the key that has this name, and fails unless pressing it would be read as that key.
pub fn read(name: Str) -> Keystroke {
  // An argument's invalid bytes come as private characters, which would pass for keys.
  if system.raw_name_bytes(name).utf8() is none { fail Problem.unknown }
  pressed = Keystroke.read(name) else fail Problem.unknown
  [received] = keys_received(pressed) else fail Problem.not_sent
  if received == pressed { return pressed }
  if depends_on_keyboard(pressed, received) { fail Problem.not_sent }
  fail Problem.sent_as(received)
}

// Returns the bytes that are sent for this key, if they could also be the start of another's.
pub fn bytes_if_late(pressed: Keystroke) -> List<u8>? {
  var parser = InputParser.new(max_key_bytes)
  parser.push(bytes_sent(pressed))
  if parser.next_without_alt() is none { some(bytes_sent(pressed)) } else { none }
}

fn bytes_sent(pressed: Keystroke) -> List<u8> {
  Pane.new(1, 1, 0).encode_event(:key(pressed.key, pressed.mods), 0, 0)
}

// Sends the key as xterm does, and reads it as main does, where Esc never stands for Alt.
fn keys_received(pressed: Keystroke) -> List<Keystroke> {
  var parser = InputParser.new(max_key_bytes), received = List<Keystroke>()
  parser.push(bytes_sent(pressed))
  parser.flush()
  while parser.next_without_alt() is some(event) {
    if Keystroke.from_event(event) is some(stroke) { received.push(stroke) }
  }

  received
}

// The model of a terminal just drops a modifier that it has no code for. But a real shift+1 may
// type !, so advising 1 would give another dead switch.
fn depends_on_keyboard(pressed: Keystroke, received: Keystroke) -> Bool {
  pressed.key is :char(char)
    and char != ' '
    and (pressed.mods.has_shift or received.key == pressed.key)
}
