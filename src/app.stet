// The state of the interface, and what the player can do to it.
import ./attempt { Attempt }
import ./landscape { Charge }
import ./level { Level }
import ./levels
import ./sheet { Refusal, Sheet }

pub type Edit = nudge(Int) | ground | add_step | remove_step | clear | undo | redo

pub type App {
  // There's one for each level.
  pub readonly sheets: List<Sheet>,
  pub readonly level_index: Size = 0,
  pub is_showing_rules: Bool = false,
  // The charge whose view of the landscape is drawn.
  pub up: Charge = :positive,
  // Why the last key did nothing.
  pub refusal: Refusal? = none,
}

pub fn App.new() -> App {
  App { sheets: levels.all.map(level => Sheet.new([level.start])) }
}

pub fn App.level(self) -> read Level { levels.all[@level_index] }

// The table that's on the screen.
pub fn App.sheet(self) -> read Sheet { @sheets[@level_index] }

pub fn App.attempt(self) -> Attempt { attempt.play(@level(), @sheet().steps) }

// Goes round from the last level to the first.
pub fn App.choose_level(edit self, index: Int) { @level_index = index.floor_mod(levels.all.size) }

pub fn App.move_cursor(edit self, rows: Int, rings: Int) {
  edit sheet = @sheets[@level_index]
  sheet.go_to(sheet.row + rows, sheet.ring + rings)
}

pub fn App.change(edit self, change: Edit) {
  apply(edit @sheets[@level_index], levels.all[@level_index], change) catch reason {
    @refusal = reason
  }
}

fn apply(edit sheet: Sheet, level: Level, change: Edit) {
  match change {
    :nudge(volts) => sheet.set(level, sheet.voltages(level)[sheet.ring] + volts)
    :ground => sheet.set(level, 0)
    :add_step => sheet.add_step(level)
    :remove_step => sheet.remove_step()
    :clear => sheet.clear(level)
    :undo => sheet.undo()
    :redo => sheet.redo()
  }
}
