// Earning a level's three stars.
import ./levels
import ./player { Player, escape, gentle, keys_for, quick, screen_after }

test "the stars for steps and for heating can come from different tables, and are kept" {
  var player = Player.new()
  expect player.press("").contains("☆ solve  ☆ 1 step  ☆ heating 8")
  expect player.press(gentle).contains("★ solve  ☆ 1 step  ★ heating 8")
  screen = player.press("c{quick}")
  expect screen.contains("Solved in 1 step, with heating 12.")
  expect screen.contains("★ solve  ★ 1 step  ★ heating 8")
  menu_screen = player.press("c{escape}")
  expect menu_screen.contains("3 of 45 ★")
  expect menu_screen.contains("★ ★ ★       1   par 1           8   par 8")
}

test "missing a par by one earns no star for it" {
  // One step more than the par, and then one more of heating.
  expect screen_after("n".repeat(6) + keys_for(levels.all[6].gentle))
    .contains("★ solve  ☆ 1 step  ★ heating 0")
  var warmer = levels.all[11].gentle
  warmer[1][5] = 1
  screen = screen_after("n".repeat(11) + keys_for(warmer))
  expect screen.contains("with heating 3.") and screen.contains("★ solve  ☆ 2 steps  ☆ heating 2")
}

test "typing in the stored solutions earns every star" {
  var player = Player.new()
  for level in levels.all {
    for steps in [level.quick, level.gentle] {
      // The last key clears the message that a stuck ring leaves.
      screen = player.press("c{keys_for(steps)}h")
      expect player.app.sheet().steps == steps
      expect screen.contains("Solved in {steps.size} step") and not screen.contains("…")
    }

    expect player.press("").contains(level.hint.last_bytes(5))
    _ = player.press("n")
  }

  expect player.press(escape).contains("45 of 45 ★")
}
