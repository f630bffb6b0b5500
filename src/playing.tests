// Playing a table with Space.
import ./player { Player, gentle }

test "Space plays the table from its start, and stops on its last step" {
  var player = Player.new()
  before = player.press(gentle)
  _ = player.press(" ")
  expect player.app.sheet().row == 0
  expect player.watch(8).contains("●●●●····") and player.app.sheet().row == 1
  expect player.watch(8).contains(" 4● · 4● · 4● ")
  expect player.watch(24) == before and player.app.beat is none
}

test "a record can be flipped and played" {
  var player = Player.new()
  before = player.press("{gentle}cbjf")
  expect before.lines()[2].starts_with("-4")
  _ = player.press(" ")
  expect player.app.sheet().row == 0
  expect player.watch(40) == before
}

test "a key stops the playing where it is" {
  var player = Player.after("{gentle} ")
  _ = player.watch(10)
  stopped = player.press(each(" ", "h", "?"))
  expect player.watch(40) == stopped and player.app.sheet().row == 1
}

test "the playing waits while the rules are open, and then goes on by itself" {
  var player = Player.new()
  before = player.press(gentle)
  _ = player.press(" ?")
  _ = player.watch(67)  // This is four seconds.
  _ = player.press("z")
  expect player.app.sheet().row == 0
  expect player.watch(40) == before
}
