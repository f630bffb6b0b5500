// What each key does: in examples, and against a plain game that keeps whole tables for its
// history.
import random
import ./attempt { Score }
import ./landscape { Voltages }
import ./level { Level }
import ./levels
import ./player { Player, keys_for, screen_after }

// Returns ring 5's voltage in each step of the first level's table, after these keys.
fn center_after(keys: Str) -> List<Int> {
  Player.after(keys).app.sheet().steps.map(voltages => Int(voltages[4]))
}

test center_after {
  "+\r+\r+"         => [1, 2, 3]
  "=\r__"           => [1, -1]
  "+\r+\r+k0"       => [1, 0, 3]
  "+\r+k\r"         => [1, 1, 2]
  "+\r+\r+kx"       => [1, 3]
  "+\r+\r+k\x7f"    => [1, 3]
  "+\r+\r+k\x1b[3~" => [1, 3]
  "+\r+\r+c"        => [0]
  "+\r+\r+cu"       => [1, 2, 3]
  "+++uu"           => [1]
  "+++uur"          => [2]
  "+++r"            => [3]
  "+++uu-r"         => [0]
  "x"               => []
  "xu"              => [0]
  "+y\r+\r+kp"      => [1, 2, 1, 3]
  "+y+kp"           => [1, 2]
  "+yxp"            => [1]
  "+yupp"           => [0, 1, 1]
  "+y+ycp"          => [0, 2]
  "+y+upr"          => [1, 1]
  "+y+upur"         => [1, 1]
  "++upr"           => [2]
}

test "f turns the profile upside down, and back" {
  expect screen_after("").lines()[2].starts_with("+4")
  expect screen_after("f").lines()[2].starts_with("-4")
  expect screen_after("ff") == screen_after("")
}

// A table that undo or redo leads to, and the row where it differs.
data Version { steps: List<Voltages>, row: Int }

data Table {
  steps: List<Voltages>,
  row: Int = 1,
  ring: Int = 4,
  past: List<Version> = [],
  future: List<Version> = [],
}

fn Table.become(edit self, take steps: List<Voltages>, row: Int) {
  if steps == @steps { return }
  @past.push(Version { steps: @steps, row })
  @future.clear()
  @steps = steps
  @row = min(row, steps.size)
}

fn Table.set(edit self, level: Level, volts: Int) {
  wire = level.wiring[@ring]
  if @row == 0 or volts.abs() > 4 or wire is :stuck { return }
  var steps = @steps
  for ring in 0..9 {
    if ring == @ring or (wire != :free and level.wiring[ring] == wire) {
      steps[@row - 1][ring] = volts
    }
  }

  @become(steps, @row)
}

fn Table.move(edit self, key: Str) {
  match key {
    "k" | "\x1b[A" => @row = max(@row - 1, 0)
    "j" | "\x1b[B" => @row = min(@row + 1, @steps.size)
    "h" | "\x1b[D" => @ring = max(@ring - 1, 0)
    "l" | "\x1b[C" => @ring = min(@ring + 1, 8)
    else => {}
  }
}

fn Table.here(self, level: Level) -> Voltages {
  if @row == 0 { level.start } else { @steps[@row - 1] }
}

// Whether a step could be typed on this level.
fn can_type(level: Level, step: Voltages) -> Bool {
  for ring, wire in level.wiring {
    if wire is :stuck and step[ring] != level.start[ring] { return false }
    first = level.wiring.find(wire) else panic("it's one of them")
    if wire is :a | :b | :c | :d and step[ring] != step[first] { return false }
  }

  true
}

fn Table.change(edit self, level: Level, key: Str, copied: Voltages?) {
  here = @here(level)
  var steps = @steps
  match key {
    "+" | "=" => @set(level, here[@ring] + 1)
    "-" | "_" => @set(level, here[@ring] - 1)
    "0" => @set(level, 0)
    "\r" => {
      steps.insert(@row, here)
      @become(steps, @row + 1)
    }
    "p" => if copied is some(step) and can_type(level, step) {
      steps.insert(@row, step)
      @become(steps, @row + 1)
    }
    "x" | "\x7f" | "\x08" | "\x1b[3~" if @row > 0 => {
      _ = steps.remove(@row - 1)
      @become(steps, @row)
    }
    "c" => @become([level.start], 1)
    "u" => if @past.pop() is some(version) {
      @future.push(Version { steps, row: version.row })
      (@steps, @row) = (version.steps, min(version.row, version.steps.size))
    }
    "r" => if @future.pop() is some(version) {
      @past.push(Version { steps, row: version.row })
      (@steps, @row) = (version.steps, min(version.row, version.steps.size))
    }
    else => {}
  }
}

// A table that has solved its level, as far as the step that did.
data Solution { steps: List<Voltages>, heating: Size }

data Game {
  tables: List<Table>,
  // For each level, every solution so far, oldest first.
  solutions: List<List<Solution>>,
  level: Int = 0,
  // The stored solution or the record that's shown, and then any that are still to come.
  shown: List<Table> = [],
  shows_records: Bool = false,
  copied: Voltages? = none,
  is_in_menu: Bool = false,
  is_in_rules: Bool = false,
  is_flipped: Bool = false,
}

// The tables with the fewest steps and the least heating. The sorts are stable, so the oldest wins.
fn Game.records(self, level: Int) -> List<List<Voltages>> {
  all = @solutions[level]
  if all.is_empty() { return [] }
  [
    all.sorted_by(each => each.heating).sorted_by(each => each.steps.size)[0].steps,
    all.sorted_by(each => each.steps.size).sorted_by(each => each.heating)[0].steps,
  ]
}

fn Game.best(self, level: Int) -> Score? {
  all = @solutions[level]
  Score {
    steps: try all.map(each => each.steps.size).min(),
    heating: try all.map(each => each.heating).min(),
  }
}

fn Game.press(edit self, key: Str) {
  if @is_in_rules or key == "?" {
    @is_in_rules = not @is_in_rules
  } else if @is_in_menu {
    if key is "k" | "\x1b[A" { @level = (@level + 14) % 15 }
    if key is "j" | "\x1b[B" { @level = (@level + 1) % 15 }
    if key == "\r" { @is_in_menu = false }
  } else {
    @play(key)
  }
}

fn Game.play(edit self, key: Str) {
  level = levels.all[@level]
  match key {
    "f" => @is_flipped = not @is_flipped
    "n" => (@level, @shown) = ((@level + 1) % 15, [])
    "\x1b" => (@is_in_menu, @shown) = (@shown.is_empty(), [])
    "s" if @shown.is_empty() or @shows_records => {
      (@shown, @shows_records) = ([Table { steps: level.quick }], false)
      if level.gentle != level.quick { @shown.push(Table { steps: level.gentle }) }
    }
    "b" if @solutions[@level].is_empty() => {}
    "b" if @shown.is_empty() or not @shows_records => {
      (@shown, @shows_records) = (@records(@level).map(steps => Table { steps }), true)
      @shown.dedup()
    }
    "s" | "b" => _ = @shown.remove(0)
    "\r" if @shows_records and not @shown.is_empty() => {
      @tables[@level].become(@shown[0].steps, 1)
      @shown = []
    }
    "y" if @shown.is_empty() => @copied = @tables[@level].here(level)
    "y" if @shows_records => @copied = @shown[0].here(level)
    _ if not @shown.is_empty() => @shown[0].move(key)
    else => {
      @tables[@level].move(key)
      @tables[@level].change(level, key, @copied)
      if attempt.play(level, @tables[@level].steps).verdict is :solved(score) {
        steps = copy @tables[@level].steps[..score.steps]
        @solutions[@level].push_unique(Solution { steps, heating: score.heating })
      }
    }
  }
}

fn press_both(edit player: Player, edit game: Game, key: Str) {
  _ = player.press(key)
  game.press(key)

  app = player.app
  shown = game.shown.first() else game.tables[game.level]
  expect app.level_index == game.level
  for level, records in app.records {
    tables: List<List<Voltages>> = match records {
      some(kept) => [kept.fewest_steps.steps, kept.least_heating.steps]
      none => []
    }

    expect tables == game.records(level) and app.best(level) == game.best(level)
  }

  expect app.sheets.map(sheet => sheet.steps) == game.tables.map(each => each.steps)
  expect app.sheet().steps == shown.steps
  expect app.sheet().row == shown.row and app.sheet().ring == shown.ring
  expect (app.page is :menu) == game.is_in_menu and (app.overlay == :rules) == game.is_in_rules
  expect (app.up is :negative) == game.is_flipped
  expect app.copied == game.copied
}

// All but Space and q, which playing.tests and quitting.tests try. `z` isn't one of the game's.
const keyboard: List<Text> = [
  "+", "=", "-", "_", "0", "\r", "\r", "\r", "x", "\x7f", "\x1b[3~", "c", "u", "u", "u", "r", "r",
  "h", "j", "k", "l", "\x1b[A", "\x1b[B", "\x1b[C", "\x1b[D", "f", "s", "n", "\x1b", "?", "z",
  "b", "b", "y", "y", "p", "p", "\x08",
]

test "every key does what it does in the plain game" (seed: u64) {
  var player = Player.new(), rng = random.new(seed)
  var game = Game {
    tables: levels.all.map(level => Table { steps: [level.start] }),
    solutions: List.filled(15, []),
  }

  // Random keys seldom earn a star, so start by typing in both solutions.
  for _ in 0..rng.below(15) { press_both(edit player, edit game, "n") }
  level = levels.all[game.level]
  for key in "{keys_for(level.gentle)}c{keys_for(level.quick)}".chars {
    press_both(edit player, edit game, "{key}")
  }

  expect game.best(game.level) is not none

  for _ in 0..200 {
    press_both(edit player, edit game, keyboard[rng.below(keyboard.size)])
  }
}
