// Types into the built program, PROGRAM, on a terminal of its own, and checks what it draws.
//
// Keep this to what needs a real process or a real size. Test whole screens with a ui.Session, and
// whole games in src/visits.tests.
//
// The games share one folder for saves, so each goes on from what the one before left. They're
// written in the order that they run.
import exec
import io
import net
import settings
import tasks
import extra/tui

const folder: Path = "state/antiparticles"
const save_file: Path = "state/antiparticles/antiparticles.save"

// `screen` is a terminal emulator.
type Game { child: exec.Child, terminal: net.ConnId, screen: tui.Pane }

// Starts a game, and waits for the list to show this many stars.
fn Game.start(stars: Int) -> Game {
  program = settings.program("PROGRAM") else panic("PROGRAM isn't set")
  options = exec.Start {
    input: :terminal,
    output: :terminal,
    rows: 24,
    columns: 80,
    input_permit: exec.any_input(),
    settings: [exec.EnvVar { name: "XDG_STATE_HOME", value: "state" }],
  }

  :started(child) = exec.start(program, options) else panic("it didn't start")
  terminal = Exec.stream(child, :input) else panic("it has no terminal")
  var game = Game { child, terminal, screen: tui.Pane.new(80, 24, 0) }
  game.press("", "First carry")
  game.press("", " {stars} of 45")
  game
}

// Types the keys, and plays the program's output until the screen shows `text`.
fn Game.press(edit self, keys: Str, text: Str) {
  @terminal.add(keys.bytes)
  while not @screen.frame(0).text().contains(text) {
    output = tasks.limit_waits(60s, () => @terminal.next()) catch _ { none }
    _ = @screen.push(output else panic("it didn't show {text}, but {@screen.frame(0).text()}"))
  }
}

fn Game.quit(take self) {
  @terminal.add("q".bytes)

  // Read to the end, since it can't end while the terminal's buffer is full.
  while tasks.limit_waits(10s, () => @terminal.next()) is not none {}
  if not exec.wait_for_end(@child) is :exited(0) { panic("it didn't end cleanly") }
}

fn Game.wait_until_killed(self) {
  ending = tasks.limit_waits(10s, () => exec.wait_for_end(@child))
  if ending is not :killed(_) { panic("it didn't end by a signal") }
}

// Leaves level 1 solved, with the two stars that every later game expects.
fn solve_and_quit() {
  var game = Game.start(0)
  game.press("\r-h-\rl-", "Solved in 2 steps")
  game.quit()
}

// Leaves level 1's table cleared.
fn clear_and_close_the_terminal() {
  var game = Game.start(2)
  game.press("\r", "Solved in 2 steps")
  game.press("j\rc", "Not solved yet")
  Net.close(game.terminal)
  game.wait_until_killed()
}

// Finds the cleared table, and leaves it solved again.
fn undo_and_be_killed() {
  var game = Game.start(2)
  game.press("\r", "Not solved yet")
  game.press("u", "Solved in 2 steps")
  _ = tasks.sleep(2s)
  _ = Exec.signal(game.child, :kill, false)
  game.wait_until_killed()
}

// Finds level 1 solved. Leaves level 2 chosen, with 1,000 steps and 20,000 edits to undo.
fn make_a_long_history() {
  var game = Game.start(2)
  game.press("\r", "Solved in 2 steps")
  game.press("n", "2. Upside down")
  for _ in 0..19 {
    game.press("+-".repeat(500) + "?", "Any key")
    game.press("z", "2. Upside down")
  }

  game.press("\r".repeat(999) + "+", "  1000    0    0    0    0   +1")
  game.quit()
}

// Makes no edit, so the later games find the long history only if closing wrote the save again.
fn lose_the_folder_and_close_the_terminal() {
  var game = Game.start(2)
  io.remove_tree(folder)
  Net.close(game.terminal)
  game.wait_until_killed()
}

// Removes the changed save at the end, so that quitting writes the long history again.
fn have_the_long_save_changed() {
  var game = Game.start(2)
  var changed = io.read(save_file)
  changed[changed.size / 2] ^= 1
  io.save(save_file, changed)
  game.press("q", "Quit?")
  game.press("n", "something else changed the save. Move it away to save this game.")
  if io.read(save_file) != changed { panic("it overwrote a save that wasn't its own") }
  io.remove(save_file)
  game.quit()
}

// Finds the long table. Takes the paste back, so that the next game finds the same one.
fn paste_into_the_long_table() {
  var game = Game.start(2)
  game.press("\rury", "Copied step 1000.")  // Undo and redo take the cursor to the last step.
  game.press("p", "  1001    0    0    0    0   +1")
  game.press("uky", "Copied step 999.")
  game.quit()
}

// Finds all 20,000 edits, after everything that has happened to their save.
fn undo_the_long_history() {
  var game = Game.start(2)
  game.press("\r" + "u".repeat(1000), "     1    0    0    0    0    0")
  for _ in 0..19 {
    game.press("u".repeat(1000) + "?", "Any key")
    game.press("z", "2. Upside down")
  }

  game.press("ur", "     1    0    0    0    0   +1")
  game.quit()
}

fn main() {
  solve_and_quit()
  clear_and_close_the_terminal()
  undo_and_be_killed()
  make_a_long_history()
  lose_the_folder_and_close_the_terminal()
  have_the_long_save_changed()
  paste_into_the_long_table()
  undo_the_long_history()
}
