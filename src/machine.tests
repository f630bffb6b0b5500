// Helpers that run whole games for a test, on a simulated machine.
import extra/tui
import server/scenarios { HostProcess, becomes_true, read_file_bytes, start_command, wait }
import ./app { App }
import ./landscape { Voltages }
import ./levels
import ./main
import ./player { gentle }
import ./progress

pub const ctrl_c = "\x03"
pub const save_file = "saves/antiparticles.save"

pub const full_disk_warning = "Not saved: antiparticles.save can't be written: the disk is full"

pub const changed_save_warning =
  "Not saved: something else changed the save. Move it away to save this game."

pub fn on_machine(settings: [Str] = [], scene: fn()) {
  scenarios.run(main.main, autostart: false, settings: settings, scene: scene)
}

pub fn screen(game: HostProcess) -> Text {
  var pane = tui.Pane.new(80, 24, 0)
  _ = pane.push(game.terminal_output().bytes)
  pane.frame(0).text()
}

// Types the keys, and waits for the screen to show the text.
pub fn press(game: HostProcess, keys: Str, expected: Str) {
  game.type_text(keys)
  expect becomes_true(1s, () => screen(game).contains(expected))
}

pub fn expect_no_warning_soon(game: HostProcess) {
  expect becomes_true(1s, () => not screen(game).contains("Not saved"))
}

// Starts a game, and waits for the list to show this many stars.
pub fn start(stars: Int, arguments: Str = "--saves saves") -> HostProcess {
  game = start_command(arguments, has_terminal: true)
  press(game, "", " {stars} of 45 ★")
  game
}

// Starts a game on an empty folder, earns two stars, and gives it time to save them.
pub fn solve() -> HostProcess {
  game = start(0)
  press(game, "\r{gentle}", "Solved in 2 steps")
  wait(1s)
  game
}

pub fn end(game: HostProcess, keys: Str, exit_code: Int) {
  game.type_text(keys)
  expect game.wait_for_exit(1s) == exit_code
}

// The ways to leave that never ask.
pub table Ending  | exit_code: Int {
  ctrl_c          | 130
  sigint          | 130
  sigterm         | 143
  hangup          | 129
  end_of_input    | 130
  ctrl_z_and_kill | 137
}

// Here none stands for q.
pub const quit_or_ending: List<Ending?> = [none] + Ending.all.map(ending => some(ending))

pub fn leave(game: HostProcess, ending: Ending, time_limit: Duration = 1s) {
  match ending {
    :ctrl_c => game.type_text(ctrl_c)
    :sigint => game.signal(:int)
    :sigterm => game.signal(:term)
    :hangup => game.signal(:hup)
    :end_of_input => game.close_input()
    :ctrl_z_and_kill => {
      game.type_text("\x1a")
      wait(100ms)
      game.signal(:kill)
    }
  }

  expect game.wait_for_exit(time_limit) == ending.exit_code
}

pub fn saved_bytes() -> List<u8> { read_file_bytes(save_file) else panic("nothing was saved") }

// The table that the next game would find on this level.
pub fn saved_table(index: Size) -> List<Voltages> {
  contents = read_file_bytes(save_file) else return [levels.all[index].start]
  app = App.restore(progress.decode(contents) else panic("it's damaged")) else panic("it's unsound")
  app.sheets[index].steps
}

// The number of steps in the first level's saved table.
pub fn saved_steps() -> Int { saved_table(0).size }
