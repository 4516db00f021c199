// A test's tab has just a US keyboard, so these make their own key events.
fn pressed(key: Str, code: Str) -> Action? {
  var keyboard = shortcuts.Listener()
  action_for(KeyEvent { key, code }, fixed_commands(), edit keyboard)
}

test "the shortcuts work while the keyboard is set to Ukrainian" {
  (key, code, tap) = each(
    ("ш", "KeyI", Tap.interrupt),
    ("и", "KeyB", Tap.back),
    ("з", "KeyP", Tap.pause),
    ("а", "KeyF", Tap.finish),
  )
  expect pressed(key, code) == Action.tap(tap)
}

test "a Latin letter means the same wherever its key is, as on a Dvorak keyboard" {
  expect pressed("i", "KeyG") == Action.tap(:interrupt) and pressed("c", "KeyI") is none
}
