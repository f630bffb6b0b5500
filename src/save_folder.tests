import system { FakeDisk }

with Fs, Disk, FileInfo, FileControl = FakeDisk.new()

test "a missing folder is made, and the next game finds what was saved in it" {
  var first = SaveFolder.open("state/saves")
  expect first.load() == App.new()

  var app = App.new()
  app.choose_level(3)
  first.save(progress.encode(app.progress()))
  _ = take first
  expect SaveFolder.open("state/saves").load() == app
}

test "a folder has one game at a time" {
  first = SaveFolder.open("saves")
  expect SaveFolder.open("saves") fails Trouble { reason: "another game is using it" }
  _ = take first
  expect SaveFolder.open("saves").contents is none
}

test "a save that can't be read isn't taken for a missing one" {
  io.make_folders("saves/{file_name}")
  expect SaveFolder.open("saves") fails Trouble { .. }
}

test "a folder that has gone is made and locked again" {
  var game = SaveFolder.open("saves")
  game.save([1])
  if each(true, false) { io.remove_tree("saves") } else { io.rename("saves", "moved") }
  game.save([2])
  expect io.read("saves/{file_name}") == [2]
  expect SaveFolder.open("saves") fails Trouble { reason: "another game is using it" }
}

test "saving fails while a file is in the folder's place, and works once the folder is back" {
  var game = SaveFolder.open("saves")
  io.rename("saves", "moved")
  io.save("saves", "")
  expect game.save([1]) fails Trouble { .. }
  io.remove("saves")
  io.rename("moved", "saves")
  game.save([2])
  expect io.read("saves/{file_name}") == [2]
}

test "a game whose folder was replaced doesn't overwrite the game that has the new one" {
  var first = SaveFolder.open("saves")
  first.save([1])
  io.remove_tree("saves")
  var second = SaveFolder.open("saves")
  second.save([2])
  expect first.save([3]) fails Trouble { reason: "another game is using it" }
  _ = take second
  expect first.save([3]) fails Trouble { reason: "another game has saved in the folder" }
  expect io.read("saves/{file_name}") == [2]
}
