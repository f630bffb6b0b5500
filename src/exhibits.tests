// Looking at the stored solutions with s and at the records with b, and bringing a record back.
import ./levels
import ./player { Player, changed_by, escape, gentle, keys_for, quick, screen_after }

// The first level then has two records, and the quick one is the player's table.
const both_solutions = "{gentle}c{quick}"

test "looking at the stored solutions earns nothing, and leaves the player's table alone" {
  expect screen_after("-s").contains("stored quick solution")
  expect screen_after("-s").contains("Solved in 1 step, with heating 12.")
  expect screen_after("-ss").contains("stored gentle solution")
  expect screen_after("-ss").contains("Solved in 2 steps, with heating 8.")
  expect screen_after("-s+c\rxu") == screen_after("-s")
  expect screen_after("-sss") == screen_after("-")
  expect screen_after("-sshj+{escape}") == screen_after("-")
  expect screen_after("sn") == screen_after("n")
}

test "b only says that the level isn't solved, if it has no record" {
  keys = each("-", "-s", "{gentle}n")
  expect changed_by(keys, "b") == ["You haven't solved this level yet."]
}

test "b shows a table that holds both records once" {
  screen = screen_after("{gentle}cb")
  expect screen.contains("your record for fewest steps and least heating,")
  expect screen.contains("Solved in 2 steps, with heating 8.") and not screen.contains("…")
  expect screen_after("{gentle}cbb") == screen_after("{gentle}c")
}

test "b shows the record for steps, then the one for heating, and then the player's table" {
  keys = "{both_solutions}c"
  expect screen_after("{keys}b").contains("your record for fewest steps,")
  expect screen_after("{keys}b").contains("Solved in 1 step, with heating 12.")
  expect screen_after("{keys}bb").contains("your record for least heating,")
  expect screen_after("{keys}bb").contains("Solved in 2 steps, with heating 8.")
  expect screen_after(keys + each("bbb", "b{escape}", "bbjh{escape}")) == screen_after(keys)
  expect screen_after("{keys}bb+-0xcur") == screen_after("{keys}bb")
  expect screen_after(keys + each("sb", "ssb")) == screen_after("{keys}b")
  expect screen_after(keys + each("bs", "bbs")) == screen_after("{keys}s")
  expect screen_after("{keys}bn") == screen_after("{keys}n")
}

test "Enter on a record makes it the player's table, as one edit" {
  var player = Player.new()
  quick_screen = player.press(both_solutions)
  expect player.press("bb").contains("Enter make this your table")
  screen = player.press("\r")
  expect player.app.sheets[0].steps == levels.all[0].gentle
  expect screen.contains("Enter add step") and screen.contains("★ solve  ★ 1 step  ★ heating 8")
  expect player.press("u") == quick_screen
  expect player.press("r") == screen
}

test "Enter on a record that's already the player's table leaves the history alone" {
  var player = Player.new()
  screen = player.press("{gentle}cu")
  before = player.app.sheets
  expect player.press("b\r") == screen and player.app.sheets == before
}

test "a record stops at the solving step, and only a better table replaces it" {
  var player = Player.after("\r\rkk" + keys_for([[0, 2, 0, 0, -1, 2, 0, 0, 0]]))
  expect player.app.sheet().steps.size == 3
  expect player.press("b").contains("Solved in 1 step, with heating 24.")
  expect player.app.sheet().steps == [[0, 2, 0, 0, -1, 2, 0, 0, 0]]

  expect player.press("bhhhhhhh-llll-b").contains("Solved in 1 step, with heating 12.")
  expect player.app.sheet().steps == levels.all[0].quick

  expect player.press("blll+").contains("Solved in 1 step, with heating 12.")
  expect player.app.sheet().steps[0][8] == 1
  expect player.press("b").contains("your record for fewest steps and least heating,")
  expect player.app.sheet().steps == levels.all[0].quick
}
