// What the status line says about the last key, and for how long.
import ./player { Player, escape, screen_after }

const up = "\x1b[A"
const ctrl_g = "\x07"

// Returns the status line after these keys, without the stars at its right.
fn Player.status_after(edit self, keys: Str) -> Text {
  screen = @press(keys)
  screen.lines()[19].cut_text("  ").0
}

test "a key that's refused says why, until the next key on the level's page" {
  expect screen_after("+++++").contains("from -4 to +4")
  expect screen_after("{up}+").contains("The start can't be changed.")
  expect not screen_after("{up}+j").contains("The start can't be changed.")
}

test "changing a stuck ring is refused, with the reason" {
  expect screen_after("nnnnh+").contains("That ring is stuck.")
}

test "the message about a copy lasts until the next key, whatever that is" {
  keys = each("z", "h", "+++++", "?z", "q", "qz", ctrl_g, "{escape}\r")
  expect screen_after("-y{keys}") == screen_after("-{keys}")
}

test "a refusal outlasts the rules, the question and a key with a modifier" {
  var player = Player.new()
  for keys in ["+++++", "?z", "qz", ctrl_g] {
    expect player.status_after(keys) == "A ring goes from -4 to +4 volts."
  }

  expect player.status_after("z") == "A cloud spills in step 1."
}

test "a message that another has replaced doesn't come back" {
  var player = Player.new()
  expect player.status_after("p") == "Nothing has been copied yet."
  expect player.status_after("y") == "Copied step 1."
  expect player.status_after("?z") == "Not solved yet."
  expect player.status_after("yb") == "You haven't solved this level yet."
  expect player.status_after("?z") == "You haven't solved this level yet."
}

test "a key on too small a terminal ends the message about a copy, but not a refusal" {
  (first_key, key_while_small, expected) = each(
    ("p", "j", "Nothing has been copied yet."),
    ("y", "j", "Not solved yet."),
    ("y", "", "Copied step 1."),
  )

  var player = Player.after(first_key)
  player.session.resize((60, 8))
  _ = player.press(key_while_small)
  player.session.resize((80, 24))
  expect player.status_after("") == expected
}
