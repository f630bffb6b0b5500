// Copying a row with y, and pasting it with p.
import ./landscape { Voltages }
import ./levels
import ./player { Player, changed_by, escape, gentle, keys_for, screen_after }

// The first level's start, and the steps of `gentle`.
const unchanged: Voltages = [0, 0, -1, 0, 0, 0, 0, 0, 0]
const spread: Voltages = [0, 0, -1, -1, -1, 0, 0, 0, 0]
const gathered: Voltages = [0, 0, -1, -1, -2, 0, 0, 0, 0]

test "y says which row it copied, in the player's table or in a record" {
  keys = gentle + each("", "cbj")
  expect changed_by(keys, "y") == ["Copied step 2."]
  expect changed_by("{keys}k", "y") == ["Copied step 1."]
  expect changed_by("{keys}kk", "y") == ["Copied the start."]
  expect changed_by("x", "y") == ["Copied the start."]
}

test "y copies nothing from a stored solution or on the list, and an earlier copy stays" {
  keys = "-y+" + each("s", "ss", "sk", escape)
  var player = Player.new()
  expect player.press("{keys}y") == screen_after(keys)
  expect player.app.copied == [0, 0, -1, 0, -1, 0, 0, 0, 0]
}

test "y stops the playing, and copies the step that it had reached" {
  var player = Player.after("{gentle} ")
  _ = player.watch(10)
  _ = player.press("y")
  expect player.watch(40).contains("Copied step 1.")
}

test "p adds the copied step below the cursor as one edit, and y leaves the history alone" {
  var player = Player.new()
  expect player.press("{gentle}y").contains("Copied step 2.")
  pasted = player.press("kkp")
  expect pasted.contains("A cloud spills in step 1.")
  expect player.app.sheet().steps == [gathered, spread, gathered]
  expect player.app.sheet().row == 1 and player.app.sheet().ring == 4
  expect player.press("u").contains("Solved in 2 steps, with heating 8.")
  expect player.press("yr") == pasted
}

test "the copy keeps the voltages that its step had, and can be pasted again" {
  var player = Player.new()
  expect player.press("{gentle}ky+p").contains("Solved in 3 steps, with heating 8.")
  edited: Voltages = [0, 0, -1, -1, 0, 0, 0, 0, 0]
  expect player.app.sheet().steps == [edited, spread, gathered]
  _ = player.press("p")
  expect player.app.sheet().steps == [edited, spread, spread, gathered]
  expect player.app.sheet().row == 3
}

test "a record's steps can be copied, and pasted into the player's table" {
  var player = Player.after("{gentle}cbyp")
  expect player.app.sheet().steps == [spread, gathered]
  _ = player.press("{escape}p")
  expect player.app.sheet().steps == [unchanged, spread]
  expect player.press("bjy{escape}p").contains("Solved in 3 steps, with heating 8.")
}

test "a stored solution can't be pasted for its stars" {
  var player = Player.new()
  expect player.press("sy{escape}p").contains("Nothing has been copied yet.")
  expect player.app.star_count() == 0
}

test "a paste counts for the records" {
  var player = Player.new()
  step: Voltages = [0, 1, 0, 0, -1, 1, 0, 0, 0]
  expect player.press("\r{keys_for([step])}").contains("Solved in 2 steps, with heating 12.")
  expect player.app.star_count() == 1
  expect player.press("ykkp").contains("Solved in 1 step, with heating 12.")
  expect player.app.star_count() == 2
  expect player.press("b").contains("your record") and player.app.sheet().steps == [step]
}

test "p only says that nothing has been copied, if nothing has" {
  expect changed_by(each("", "k", gentle), "p") == ["Nothing has been copied yet."]
}

test "p does nothing in a record or a stored solution, or on the list" {
  keys = gentle + each("", "y") + each("b", "s", escape)
  var player = Player.new()
  screen = player.press(keys)
  before = player.app.sheets
  expect player.press("p") == screen and player.app.sheets == before
}

test "p refuses a step that doesn't fit the level's wiring, and keeps the copy and the history" {
  // Level 5 has a stuck ring, and level 10 has shared supplies.
  index = each(4, 9)
  var player = Player.after("y{"n".repeat(index)}h\ru")
  before = player.app.sheets
  expect player.press("p")
    .contains("The copied step doesn't fit this level's stuck rings or shared supplies.")
  expect player.app.sheets == before

  _ = player.press("{"n".repeat(15 - index + 1)}p")
  expect player.app.sheets[1].steps == [levels.all[1].start, unchanged]
}

test "p takes a step from another level that fits this one's wiring" {
  step: Voltages = [1, 1, 0, 2, -3, 2, 0, 1, 1]
  var player = Player.after("{keys_for([step])}y{"n".repeat(each(4, 9))}p")
  expect player.app.sheet().steps == [player.app.level().start, step]
}
