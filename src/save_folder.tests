import file_details
import system { FakeDisk }

with Fs, Disk, FileInfo, FileControl = FakeDisk.new()

test "a missing folder is made, and the next game finds what was saved in it" {
  var first = SaveFolder.open("state/saves")
  expect first.load() == App.new()

  var app = App.new()
  app.choose_level(3)
  first.save(progress.encode(app.progress()))
  _ = take first
  expect SaveFolder.open("state/saves").load() == app
}

test "a folder has one game at a time" {
  first = SaveFolder.open("saves")
  expect SaveFolder.open("saves") fails Trouble { reason: "another game is using it" }
  _ = take first
  expect SaveFolder.open("saves").own_bytes is none
}

test "a save that can't be read isn't taken for a missing one" {
  io.make_folders("saves/{file_name}")
  expect SaveFolder.open("saves") fails Trouble { .. }
}

test "a folder that has gone is made and locked again" {
  var game = SaveFolder.open("saves")
  game.save([1])
  if each(true, false) { io.remove_tree("saves") } else { io.rename("saves", "moved") }
  game.save([2])
  expect io.read("saves/{file_name}") == [2]
  expect SaveFolder.open("saves") fails Trouble { reason: "another game is using it" }
}

test "saving fails while a file is in the folder's place, and works once the folder is back" {
  var game = SaveFolder.open("saves")
  io.rename("saves", "moved")
  io.save("saves", "")
  expect game.save([1]) fails Trouble { .. }
  io.remove("saves")
  io.rename("moved", "saves")
  game.save([2])
  expect io.read("saves/{file_name}") == [2]
}

test "a game whose folder was replaced doesn't overwrite the game that has the new one" {
  var first = SaveFolder.open("saves")
  first.save([1])
  io.remove_tree("saves")
  var second = SaveFolder.open("saves")
  second.save([2])
  expect first.save([3]) fails Trouble { reason: "another game is using it" }
  _ = take second
  expect first.save([3]) fails Trouble { reason: not_own }
  expect io.read("saves/{file_name}") == [2]
}

test "a link or a folder in the save's place isn't the game's own" {
  var game = SaveFolder.open("saves")
  game.save([1])
  io.rename("saves/{file_name}", "saves/moved")
  if each(true, false) {
    file_details.make_symlink("moved", "saves/{file_name}")
  } else {
    io.make_folders("saves/{file_name}")
  }

  expect game.look_at_path() is :blocked(_)
  expect game.save([2]) fails Trouble { reason: not_own }
  expect game.is_missed
  expect io.read("saves/moved") == [1]
}

test "a save that can't be read isn't overwritten" {
  var game = SaveFolder.open("saves")
  game.save([1])
  Fs.denied = ["saves/{file_name}"]
  expect game.look_at_path() is :blocked(_)
  expect game.save([2]) fails Trouble { .. }
  expect game.is_missed
  Fs.denied = []
  expect game.look_at_path() is :as_left
}

test "a check misses a save that has gone or changed, until a save succeeds" {
  var game = SaveFolder.open("saves")
  game.save([1])
  game.check()
  expect not game.is_missed

  if each(true, false) { io.remove_tree("saves") } else { io.save("saves/{file_name}", [2]) }
  game.check()
  expect game.is_missed

  io.make_folders("saves")
  io.save("saves/{file_name}", [1])
  game.check()
  expect game.is_missed
  game.save([3])
  expect not game.is_missed
}

test "after failed saves, the game's own bytes are the last that were in place" {
  var game = SaveFolder.open("saves")
  game.save([1])
  Fs.syncs_before_failure = 1
  expect game.save([2]) fails Trouble { .. }
  expect not game.is_missed
  io.rename("saves/{file_name}", "away", durable: false)
  expect game.save([3]) fails Trouble { .. }
  expect game.is_missed
  Fs.syncs_before_failure = none

  io.save("saves/{file_name}", [1])
  expect game.save([4]) fails Trouble { reason: not_own }
  io.rename("away", "saves/{file_name}")
  game.save([4])
  expect io.read("saves/{file_name}") == [4]
}

test "a failed save is the game's own, even if it couldn't be read back at the time" {
  var game = SaveFolder.open("saves")
  Fs.syncs_before_failure = 1
  Fs.read.answer_next(:failed(:missing))  // This is the read before the write.
  Fs.read.answer_next(:failed(:denied))
  expect game.save([1]) fails Trouble { .. }
  expect game.own_bytes is none and io.read("saves/{file_name}") == [1]

  Fs.syncs_before_failure = none
  game.save([2])
  expect io.read("saves/{file_name}") == [2]
}
