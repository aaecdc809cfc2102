fn problem_with(name: Str) -> Problem? {
  _ = read(name) catch e { return e }
  none
}

test "a key that's sent as another has that one's name, which is accepted" {
  (name, instead) = each(
    ("ctrl+[", "escape"),
    ("ctrl+@", "ctrl+space"),
    ("ctrl+shift+a", "ctrl+a"),
    ("ctrl+backspace", "ctrl+h"),
    ("shift+space", "space"),
    ("shift+enter", "enter"),
  )
  expect problem_with(name) == :sent_as(read(instead))
}

test "no name is advised for a key that's sent as two, as none, or as its keyboard decides" {
  expect problem_with(each("alt+a", "cmd+a", "f21", "shift+1", "ctrl+shift+3", "ctrl+?"))
    == :not_sent
}

test "a name may be no key's" {
  expect problem_with(each("", "pgup", "f36", "ab")) == :unknown
}

test "a letter that isn't in UTF-8 is refused, since its key couldn't be read" {
  expect problem_with(system.decode_file_name([0xe9])) == :unknown
}
