// What holds on every page: the terminal's size, the rules and the question, and where a key goes.
import ./player { Player, escape, gentle, screen_after }

type Keys = List<u8> where it.size <= 60

test "each page lists its keys" {
  expect screen_after("").lines().last_items(2) == [
    "←↑↓→ move + - volts Enter add step x remove u undo r redo c clear y copy p paste",
    "Space play  f flip  s solutions  b records  n next  Esc levels  ? rules  q quit",
  ]
  expect screen_after("{gentle}b").lines()[22] == "←↑↓→ move  Enter make this your table  y copy"
  expect screen_after(escape).lines().last() == "↑↓ choose  Enter play  ? rules  q quit"
}

test "the cursor is shown on the cell that a key changes, and on the level that it opens" {
  var player = Player.after("\r\rkll+++")
  expect ui.highlighted_text(player.frame()).lines().last()?.trim() == "+3"
  _ = player.press("{escape}jj")
  expect ui.highlighted_text(player.frame()).trim().starts_with("3  Two into one")
}

test "a large terminal has the page in its middle, and more of a long table" {
  var player = Player.new((120, 40))
  screen = player.press("\r".repeat(30))
  lines = screen.lines().filter(line => not line.is_blank())
  expect lines.all(line => line.starts_with(" ".repeat(20)) and line.char_count() <= 100)
  expect lines[0].starts_with(" ".repeat(20) + "1. First carry") and lines[0].char_count() == 100

  rows = screen.lines()[13..35]
  expect rows.map(row => row.words().first()?.to_int()) == List.filled_by(22, i => some(10 + i))
  expect rows[0].contains("▲") and screen.count("▲") == 1 and not screen.contains("▼")
}

test "a screen of any size can be drawn" (columns: u8, rows: u8) {
  var player = Player.new((Int(columns), Int(rows)))
  expect player.press(gentle).contains("Solved") == (columns >= 80 and rows >= 24)
}

test "keys leave the table alone while the terminal is too small to show it" {
  var player = Player.new()
  before = player.press(gentle)
  player.session.resize((60, 8))
  expect player.press("c\r\r").contains("Please enlarge")
  player.session.resize((80, 24))
  expect player.press("") == before
}

test "the rules fit on the screen, and the key that closes them does nothing else" {
  screen = screen_after("?")
  expect screen.contains("Energy = height + heat") and screen.contains("together.")
  expect screen.contains("Any key") and not screen.contains("…")
  expect screen_after("?+") == screen_after("")

  var player = Player.after(each("?y", "?q"))
  expect not player.session.has_quit()
}

test "Ctrl-G, Shift-Tab and Ctrl-Up close the rules and the question, as any key does" {
  expect screen_after(each("-?", "-q") + each("\x07", "\x1b[Z", "\x1b[1;5A")) == screen_after("-")
}

test "Ctrl-H removes a step, since some terminals send Backspace that way" {
  var player = Player.new()
  expect player.press("{gentle}\x08").contains("Not solved yet.")
  expect player.app.sheet().steps.size == 1
  expect player.press("u").contains("Solved in 2 steps, with heating 8.")

  screen = player.press(each("b", "s", escape))
  before = player.app
  expect player.press("\x08") == screen and player.app == before
}

test "no keys break the interface, or give a table that the wiring can't" (
  level: u8,
  choices: Keys,
) {
  keys = "++--0hjkl\r\rxcurfsbnyp? \x1b".char_list()
  var player = Player.new()
  player.app.choose_level(level)
  for choice in choices {
    _ = player.press("{keys[choice % keys.size]}")
    _ = player.watch(1)
    expect player.app.sheet().steps.all(voltages => player.app.level().allows(voltages))
  }
}
