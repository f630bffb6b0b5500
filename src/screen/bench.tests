import extra/tui { Color }
import ../player { Player, escape, gentle, keys_for, screen_after }

const left = "\x1b[D"

// The colors in which this text is drawn after these keys.
fn colors_of(keys: Str, text: Str) -> List<Color> {
  var player = Player.after(keys)
  runs = player.frame().runs().flat_map(line => line.filter(run => run.text.contains(text)))
  Set.of(runs.map(run => run.style.color)).keys()
}

test "following the first hint solves the first level" {
  expect screen_after("").contains("Not solved yet.")
  screen = screen_after(each(gentle, gentle.replace("h", left)))
  expect screen.contains("Solved in 2 steps, with heating 8.")
  expect screen.contains("     1    0    0   -1●  -1●  -1●   0    0    0    0           0       0")
  expect screen.contains(
    "     2    0    0   -1   -1   -2●   0    0    0    0           0       8 solved"
  )
}

test "a spill is pointed out, and undo takes it back" {
  expect screen_after("hh+").contains("A cloud spills in step 1.")
  expect screen_after("hh+").contains("12 lost")
  expect screen_after("hh+u").contains("Not solved yet.")
}

test "combining the particles that were to be gathered is pointed out" {
  screen = screen_after(
    "n".repeat(5) + keys_for([
      [0, -1, 0, 1, 0, 0, 0, 0, 0],
      [1, 0, -1, 1, 0, 0, 0, 0, 0],
      [0, 1, -1, 1, 0, 0, 0, 0, 0],
      [-1, 1, 0, 0, 0, 0, 0, -1, 1],
    ])
  )

  expect screen.contains("Get exactly 12 positives") and screen.contains("trapped    0     0")
  expect screen.contains("Too many combine in step 4.")
}

test "a table can be left with only its start, which can't be removed" {
  var player = Player.new()
  expect player.press("x").contains("Not solved yet.") and player.app.sheet().steps == []
  expect player.press("x")
    .contains("The start can't be changed. Press Enter to add a step below it.")
  _ = player.press("\r")
  expect player.app.sheet().steps == [player.app.level().start]
  _ = player.press("u")
  expect player.app.sheet().steps == []
  _ = player.press("u")
  expect player.app.sheet().steps == [player.app.level().start]
}

test "each level keeps its own table" {
  expect screen_after("{gentle}n").contains("2. Upside down")
  expect screen_after(gentle + "n".repeat(15)).contains("Solved in 2 steps")
}

test "a long table scrolls to the cursor" {
  var player = Player.new()
  expect player.press("\r".repeat(40) + "+").contains("    41    0    0   -1●   0   +1")
  expect ui.highlighted_text(player.frame()).contains("+1")
  expect player.press("").contains("▲") and not player.press("").contains("▼")
  expect player.press("k".repeat(50)).contains(" start")
  expect player.press("").contains("▼") and not player.press("").contains("▲")
}

test "the ledger accounts for every particle, and gives each cloud's energy" {
  // Ring 5 drops by two volts, and the shake spills the two thirds that were on rings 3 and 4.
  screen = screen_after("{gentle}-")
  for line in [
    "start     12●    0○",
    "trapped    4     0",
    "lost       8     0",
    " 8●      0   spills",
    " 4●     -2   5",
  ] {
    expect screen.contains(line)
  }
}

test "when there are too many clouds to list, the ones that roll are listed" {
  screen = screen_after("{escape}k\rsj")
  expect screen.contains("6○      0   2-7") and screen.contains("6●      0   3-8")
  expect screen.contains("and 2 more") and not screen.contains("6○     -2   9")
}

test "a stored solution's page lists only the keys that work there" {
  own = screen_after("")
  expect screen_after(each("s", "ss")).lines().last_items(2) == ["←↑↓→ move", own.lines()[23]]
  expect screen_after("s{escape}") == own
}

test "each charge has one color everywhere, success is green and faults are red" {
  both_charges = "nnnnnnss" + each("", "f", "j", "k")
  expect colors_of(both_charges, "●") == [:yellow] and colors_of(both_charges, "○") == [:cyan]
  expect colors_of(gentle, each("Solved", "solved", "★")) == [:green]
  expect colors_of("hh+", each("spills", "12 lost")) == [:red]
}

test "a refusal is red, and the message about a copy is plain" {
  (keys, text) = each(("+++++", "A ring goes"), ("p", "Nothing has"), ("b", "You haven't"))
  expect colors_of(keys, text) == [:red]
  expect colors_of("y", "Copied") == [tui.Style {}.color]
}
