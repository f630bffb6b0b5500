// A key has to do what the screen led the player to expect. These tests go by the words on the
// screen, and not by the page that the game thinks is open.
import random
import extra/tui { Key, Mods }
import ./player { Player, gentle }

const keyboard: List<Text> = [
  "+", "-", "0", "\r", "x", "c", "u", "r", "j", "l", "f", "s", "b", "n", " ", "\x1b", "?", "q", "y",
  "p",
]

const sizes: List<(Int, Int)> = [(80, 24), (80, 24), (120, 40), (79, 24), (80, 23), (60, 8)]

fn expect_as_shown(edit player: Player, key: Str) {
  screen = player.press("")
  before = player.app
  next_screen = player.press(key)

  is_asking = screen.contains("Quit?")
  shows_own_table = screen.contains("shake heating") and not screen.contains("can't be edited")
  if not is_asking and key == "\r" and screen.contains("Enter make this your table") {
    expect player.app.sheet().steps == before.sheet().steps and player.app.records == before.records
    expect not next_screen.contains("can't be edited")
  } else if is_asking or not shows_own_table {
    expect player.app.sheets == before.sheets and player.app.records == before.records
  }

  if is_asking {
    expect player.session.has_quit() == (key == "y")
  } else if key == "q" and (screen.contains("q quit") or screen.contains("q to quit")) {
    // Nothing is saved in this test, so any edit would be lost.
    has_work = before.sheets
      .map(sheet => sheet.saved())
      .any(sheet => not sheet.undos.value.is_empty() or not sheet.redos.value.is_empty())
    expect next_screen.contains("Quit?") == has_work and player.session.has_quit() != has_work
  } else {
    expect not player.session.has_quit()
  }
}

test "a key does what the screen says, and touches no table that's out of sight" (seed: u64) {
  var player = Player.new(), rng = random.new(seed)
  if rng.below(2) == 0 { _ = player.press(gentle) }  // This earns a record.
  for _ in 0..100 {
    if rng.below(4) == 0 { player.session.resize(sizes[rng.below(sizes.size)]) }
    expect_as_shown(edit player, keyboard[rng.below(keyboard.size)])
    if player.session.has_quit() { player = Player.new() }
  }
}

test "any key closes what says that it will, and does nothing else" (drawn: Key, mods: Mods) {
  var player = Player.new()
  behind = player.press(each("-", "-s", "-\x1b"))
  prompt = player.press(each("?", "q"))
  expect prompt.contains("Any key") or prompt.contains("Any other key")

  key: Key = each(drawn, :char('y'), :char('c'))
  player.session.send_event(:key(key, mods))
  expect player.press("") == behind

  is_yes = prompt.contains("Quit?") and key == :char('y') and mods is :plain
  expect player.session.has_quit() == (is_yes or (key == :char('c') and mods is :ctrl))
}

test "Backspace does the same however it's sent, whatever is on the screen" (seed: u64) {
  var one = Player.new(), other = Player.new(), rng = random.new(seed)
  for _ in 0..40 {
    size = sizes[rng.below(sizes.size)]
    key = keyboard[rng.below(keyboard.size)]
    one.session.resize(size)
    other.session.resize(size)
    _ = (one.press(key), other.press(key))
    if one.session.has_quit() { return }
    if rng.below(2) == 0 {
      expect one.press("\x7f") == other.press("\x08") and one.app == other.app
    }
  }
}

// What to type for a key that the screen names. Arrows are listed together, and tried by one.
table keys_named(name: Str) -> Str {
  "←↑↓→" or "↑↓" => "\x1b[A"
  "Enter"        => "\r"
  "Space"        => " "
  "Esc"          => "\x1b"
  else           => name
}

// After this the table has a record, a copy, and something to undo and to redo.
const busy_table = "{gentle}y\r\ru"

test "every key that a page lists does something there" {
  // Any two of these keys reach the list, the table, and each stored solution and record.
  ways = ["", "s", "b", "\x1b"]
  var player = Player.after(busy_table + each(ways) + each(ways))
  lines = player.frame().runs()
  listed = lines.last_items(2).flat_map(line => line.filter(run => run.style.bold))
  expect not listed.is_empty()

  name = each(listed.flat_map(run => run.text.words().map(word => "{word}")))
  _ = player.press(keys_named(name))
  expect player.frame().runs() != lines
}
