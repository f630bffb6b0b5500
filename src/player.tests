// Helpers that play the game for a test. A Session runs the view with no terminal.
import extra/term_ui as ui
import extra/tui { Frame }
import ./app { App }
import ./landscape { Voltages }
import ./progress
import ./view

pub const escape = "\x1b"

// On a fresh table, these keys solve the first level as its hint says: in 2 steps, with heating 8.
pub const gentle = "-h-\rl-"

// These solve it in 1 step, with heating 12.
pub const quick = "-l+hhh+h+"

pub data Player { app: App, session: ui.Session }

// Returns a player who has opened the first level.
pub fn Player.new(size: (Int, Int) = (80, 24)) -> Player {
  var player = Player { app: App.new(), session: ui.Session.new(size) }
  _ = player.press("\r")
  player
}

// Returns a player who has opened the first level, and then pressed these keys.
pub fn Player.after(keys: Str) -> Player {
  var player = Player.new()
  _ = player.press(keys)
  player
}

pub fn Player.frame(edit self) -> Frame {
  @session.render((edit provider) => with ui.View = edit provider { view.show(edit @app) })
}

// Returns the text on the screen after these keys.
pub fn Player.press(edit self, keys: Str) -> Text {
  @session.send_keys(keys, uses_alt: false)
  @frame().text()
}

// Returns the text on the screen after this many beats of playing.
pub fn Player.watch(edit self, beats: Int) -> Text {
  for _ in 0..beats {
    @session.advance(view.beat_time)
    _ = @frame()
  }

  @frame().text()
}

pub fn screen_after(keys: Str) -> Text { Player.new().press(keys) }

// The lines of the screen that a key changes, after these keys.
pub fn changed_by(keys: Str, key: Str) -> List<Text> {
  before = screen_after(keys)
  screen_after(keys + key)
    .lines()
    .filter(line => not before.lines().has(line))
    .map(line => "{line}")
}

pub fn save_after(keys: Str) -> List<u8> { progress.encode(Player.after(keys).app.progress()) }

// Returns the keys that fill in a fresh table with these steps.
pub fn keys_for(steps: [Voltages]) -> Text {
  rows = steps.map(voltages => {
    cells = voltages.map(volts => "0" + (if volts < 0 { "-" } else { "+" }).repeat(volts.abs()))
    "h".repeat(8) + cells.join("l")
  })

  rows.join("\r")
}
