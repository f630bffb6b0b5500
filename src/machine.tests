// Helpers that run whole games for a test, on a simulated machine.
import extra/tui
import server/scenarios { HostProcess, becomes_true, read_file_bytes, start_command }
import ./app { App }
import ./landscape { Voltages }
import ./levels
import ./main
import ./progress

pub const ctrl_c = "\x03"
pub const save_file = "saves/antiparticles.save"

pub fn on_machine(settings: [Str] = [], scene: fn()) {
  scenarios.run(main.main, autostart: false, settings: settings, scene: scene)
}

pub fn screen(game: HostProcess) -> Text {
  var pane = tui.Pane.new(80, 24, 0)
  _ = pane.push(game.terminal_output().bytes)
  pane.frame(0).text()
}

// Types the keys, and waits for the screen to show the text.
pub fn press(game: HostProcess, keys: Str, expected: Str) {
  game.type_text(keys)
  expect becomes_true(1s, () => screen(game).contains(expected))
}

// Starts a game, and waits for the list to show this many stars.
pub fn start(stars: Int, arguments: Str = "--saves saves") -> HostProcess {
  game = start_command(arguments, has_terminal: true)
  press(game, "", " {stars} of 45 ★")
  game
}

pub fn end(game: HostProcess, keys: Str, exit_code: Int) {
  game.type_text(keys)
  expect game.wait_for_exit(1s) == exit_code
}

// The table that the next game would find on this level.
pub fn saved_table(index: Size) -> List<Voltages> {
  contents = read_file_bytes(save_file) else return [levels.all[index].start]
  app = App.restore(progress.decode(contents) else panic("it's damaged")) else panic("it's unsound")
  app.sheets[index].steps
}

// The number of steps in the first level's saved table.
pub fn saved_steps() -> Int { saved_table(0).size }
