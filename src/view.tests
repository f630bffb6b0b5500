import extra/tui { Color }
import ./player { Player, changed_by, escape, gentle, keys_for, screen_after }

const up = "\x1b[A"
const left = "\x1b[D"

test "following the first hint solves the first level" {
  expect screen_after("").contains("Not solved yet.")
  screen = screen_after(each(gentle, gentle.replace("h", left)))
  expect screen.contains("Solved in 2 steps, with heating 8.")
  expect screen.contains("     1    0    0   -1●  -1●  -1●   0    0    0    0           0       0")
  expect screen.contains(
    "     2    0    0   -1   -1   -2●   0    0    0    0           0       8 solved"
  )
}

test "a spill is pointed out, and undo takes it back" {
  expect screen_after("hh+").contains("A cloud spills in step 1.")
  expect screen_after("hh+").contains("12 lost")
  expect screen_after("hh+u").contains("Not solved yet.")
}

test "combining the particles that were to be gathered is pointed out" {
  screen = screen_after(
    "n".repeat(5) + keys_for([
      [0, -1, 0, 1, 0, 0, 0, 0, 0],
      [1, 0, -1, 1, 0, 0, 0, 0, 0],
      [0, 1, -1, 1, 0, 0, 0, 0, 0],
      [-1, 1, 0, 0, 0, 0, 0, -1, 1],
    ])
  )

  expect screen.contains("Get exactly 12 positives") and screen.contains("trapped    0     0")
  expect screen.contains("Too many combine in step 4.")
}

test "Ctrl-H removes a step, since some terminals send Backspace that way" {
  var player = Player.new()
  expect player.press("{gentle}\x08").contains("Not solved yet.")
  expect player.app.sheet().steps.size == 1
  expect player.press("u").contains("Solved in 2 steps, with heating 8.")

  screen = player.press(each("b", "s", escape))
  before = player.app
  expect player.press("\x08") == screen and player.app == before
}

test "a key that's refused says why, until the next key" {
  expect screen_after("+++++").contains("from -4 to +4")
  expect screen_after("{up}+").contains("The start can't be changed.")
  expect not screen_after("{up}+j").contains("The start can't be changed.")
}

test "a stuck ring says so" {
  expect screen_after("nnnnh+").contains("That ring is stuck.")
}

test "each page lists its keys" {
  expect screen_after("").lines().last_items(2) == [
    "←↑↓→ move + - volts Enter add step x remove u undo r redo c clear y copy p paste",
    "Space play  f flip  s solutions  b records  n next  Esc levels  ? rules  q quit",
  ]
  expect screen_after("{gentle}b").lines()[22] == "←↑↓→ move  Enter make this your table  y copy"
  expect screen_after(escape).lines().last() == "↑↓ choose  Enter play  ? rules  q quit"
}

test "a stored solution's page lists only the keys that work there" {
  own = screen_after("")
  expect screen_after(each("s", "ss")).lines().last_items(2) == ["←↑↓→ move", own.lines()[23]]
  expect screen_after("s{escape}") == own
}

test "the cursor is shown on the cell that a key changes, and on the level that it opens" {
  var player = Player.after("\r\rkll+++")
  expect ui.highlighted_text(player.frame()).lines().last()?.trim() == "+3"
  _ = player.press("{escape}jj")
  expect ui.highlighted_text(player.frame()).trim().starts_with("3  Two into one")
}

// The colors in which this text is drawn after these keys.
fn colors_of(keys: Str, text: Str) -> List<Color> {
  var player = Player.after(keys)
  runs = player.frame().runs().flat_map(line => line.filter(run => run.text.contains(text)))
  Set.of(runs.map(run => run.style.color)).keys()
}

test "each charge has one color everywhere, success is green and faults are red" {
  both_charges = "nnnnnnss" + each("", "f", "j", "k")
  expect colors_of(both_charges, "●") == [:yellow] and colors_of(both_charges, "○") == [:cyan]
  expect colors_of(gentle, each("Solved", "solved", "★")) == [:green]
  expect colors_of("hh+", each("spills", "12 lost")) == [:red]
}

test "a refusal is red, and the message about a copy is plain" {
  (keys, text) = each(("+++++", "A ring goes"), ("p", "Nothing has"), ("b", "You haven't"))
  expect colors_of(keys, text) == [:red]
  expect colors_of("y", "Copied") == [tui.Style {}.color]
}

test "each level keeps its own table" {
  expect screen_after("{gentle}n").contains("2. Upside down")
  expect screen_after(gentle + "n".repeat(15)).contains("Solved in 2 steps")
}

test "a long table scrolls to the cursor" {
  var player = Player.new()
  expect player.press("\r".repeat(40) + "+").contains("    41    0    0   -1●   0   +1")
  expect ui.highlighted_text(player.frame()).contains("+1")
  expect player.press("").contains("▲") and not player.press("").contains("▼")
  expect player.press("k".repeat(50)).contains(" start")
  expect player.press("").contains("▼") and not player.press("").contains("▲")
}

test "a large terminal has the page in its middle, and more of a long table" {
  var player = Player.new((120, 40))
  screen = player.press("\r".repeat(30))
  lines = screen.lines().filter(line => not line.is_blank())
  expect lines.all(line => line.starts_with(" ".repeat(20)) and line.char_count() <= 100)
  expect lines[0].starts_with(" ".repeat(20) + "1. First carry") and lines[0].char_count() == 100

  rows = screen.lines()[13..35]
  expect rows.map(row => row.words().first()?.to_int()) == List.filled_by(22, i => some(10 + i))
  expect rows[0].contains("▲") and screen.count("▲") == 1 and not screen.contains("▼")
}

test "a table can be left with only its start, which can't be removed" {
  var player = Player.new()
  expect player.press("x").contains("Not solved yet.") and player.app.sheet().steps == []
  expect player.press("x")
    .contains("The start can't be changed. Press Enter to add a step below it.")
  _ = player.press("\r")
  expect player.app.sheet().steps == [player.app.level().start]
  _ = player.press("u")
  expect player.app.sheet().steps == []
  _ = player.press("u")
  expect player.app.sheet().steps == [player.app.level().start]
}

test "a screen of any size can be drawn" (columns: u8, rows: u8) {
  var player = Player.new((Int(columns), Int(rows)))
  expect player.press(gentle).contains("Solved") == (columns >= 80 and rows >= 24)
}

test "keys leave the table alone while the terminal is too small to show it" {
  var player = Player.new()
  before = player.press(gentle)
  player.session.resize((60, 8))
  expect player.press("c\r\r").contains("Please enlarge")
  player.session.resize((80, 24))
  expect player.press("") == before
}

test "q quits from a small terminal, even if the rules were open" {
  var player = Player.after("?")
  player.session.resize((60, 8))
  expect player.press("").contains("press q to quit")
  _ = player.press("q")
  expect player.session.has_quit()
}

test "the ledger accounts for every particle, and gives each cloud's energy" {
  // Ring 5 drops by two volts, and the shake spills the two thirds that were on rings 3 and 4.
  screen = screen_after("{gentle}-")
  for line in [
    "start     12●    0○",
    "trapped    4     0",
    "lost       8     0",
    " 8●      0   spills",
    " 4●     -2   5",
  ] {
    expect screen.contains(line)
  }
}

test "the rules fit on the screen, and the key that closes them does nothing else" {
  screen = screen_after("?")
  expect screen.contains("Energy = height + heat") and screen.contains("together.")
  expect screen.contains("Any key") and not screen.contains("…")
  expect screen_after("?+") == screen_after("")

  var player = Player.after(each("?y", "?q"))
  expect not player.session.has_quit()
}

test "q asks about work on another level, and about an edit that has been undone" {
  expect screen_after(each("-nq", "-uq", "-sq", "-{escape}q")).contains("aren't saved")
}

test "q asks first if there's work to lose" {
  var idle = Player.new(), busy = Player.new()
  _ = idle.press("q")
  expect idle.session.has_quit()
  expect busy.press("-q").contains("aren't saved")
  expect busy.press("q") == screen_after("-") and not busy.session.has_quit()
  _ = busy.press("qy")
  expect busy.session.has_quit()
}

test "Ctrl-G, Shift-Tab and Ctrl-Up close the rules and the question, as any key does" {
  expect screen_after(each("-?", "-q") + each("\x07", "\x1b[Z", "\x1b[1;5A")) == screen_after("-")
}

test "it says so until the next key, whatever that is" {
  keys = each("z", "h", "+++++", "?z", "q", "qz", "\x07", "{escape}\r")
  expect screen_after("-y{keys}") == screen_after("-{keys}")
}

type Keys = List<u8> where it.size <= 60

test "no keys break the interface, or give a table that the wiring can't" (
  level: u8,
  choices: Keys,
) {
  keys = "++--0hjkl\r\rxcurfsbnyp? \x1b".char_list()
  var player = Player.new()
  player.app.choose_level(level)
  for choice in choices {
    _ = player.press("{keys[choice % keys.size]}")
    _ = player.watch(1)
    expect player.app.sheet().steps.all(voltages => player.app.level().allows(voltages))
  }
}

test "when there are too many clouds to list, the ones that roll are listed" {
  screen = screen_after("{escape}k\rsj")
  expect screen.contains("6○      0   2-7") and screen.contains("6●      0   3-8")
  expect screen.contains("and 2 more") and not screen.contains("6○     -2   9")
}
