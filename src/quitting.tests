// Quitting with q. Nothing is saved in these tests, so any edit would be lost.
import ./player { Player, escape, screen_after }

test "q asks first if there's work to lose" {
  var idle = Player.new(), busy = Player.new()
  _ = idle.press("q")
  expect idle.session.has_quit()
  expect busy.press("-q").contains("aren't saved")
  expect busy.press("q") == screen_after("-") and not busy.session.has_quit()
  _ = busy.press("qy")
  expect busy.session.has_quit()
}

test "q asks about work on another level, and about an edit that has been undone" {
  expect screen_after(each("-nq", "-uq", "-sq", "-{escape}q")).contains("aren't saved")
}

test "q quits from a small terminal, even if the rules were open" {
  var player = Player.after("?")
  player.session.resize((60, 8))
  expect player.press("").contains("press q to quit")
  _ = player.press("q")
  expect player.session.has_quit()
}
