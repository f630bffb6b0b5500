import ./levels

fn titled(title: Str) -> Level {
  levels.all.first_where(level => level.title == title) else panic("there's no such level")
}

test "a new step copies the row above it, and takes the cursor" {
  level = titled("First carry")
  var sheet = Sheet.new([level.start])
  sheet.set(level, -2)
  sheet.add_step(level)
  sheet.set(level, 3)
  expect sheet.row == 2
  expect sheet.steps == [[0, 0, -1, 0, -2, 0, 0, 0, 0], [0, 0, -1, 0, 3, 0, 0, 0, 0]]
}

test "the start, a stuck ring and a fifth volt are refused" {
  level = titled("The pedestal")
  var sheet = Sheet.new([level.start])
  expect sheet.set(level, 1) fails :ring_is_stuck
  sheet.move_cursor(0, -4)
  expect sheet.set(level, each(5, -5)) fails :out_of_range
  sheet.move_cursor(-1, 0)
  expect sheet.set(level, 1) fails :start_is_fixed
  expect sheet.remove_step() fails :start_is_fixed
  expect sheet.saved() == Sheet.new([level.start]).saved()
}

test "rings that share a supply change together" {
  level = titled("Looking glass")
  var sheet = Sheet.new([level.start])
  sheet.move_cursor(0, 4)
  sheet.set(level, 4)
  expect sheet.steps == [[4, -2, 0, 2, 0, 2, 0, -2, 4]]
}

type Near = Int where -5 <= it <= 9
type Edit = move_cursor(Near, Near) | set(Near) | add_step | remove_step | clear | undo | redo

test "edits keep to the wiring, and undo and redo retrace them" (choice: u8, edits: List<Edit>) {
  level = levels.all[choice % levels.all.size]
  var sheet = Sheet.new([level.start]), versions: List<List<Voltages>> = [sheet.steps], now = 0
  for each_edit in edits {
    match each_edit {
      :move_cursor(rows, rings) => sheet.move_cursor(rows, rings)
      :set(volts) => sheet.set(level, volts) catch _ {}
      :add_step => sheet.add_step(level)
      :remove_step => sheet.remove_step() catch _ {}
      :clear => sheet.clear(level)
      :undo => {
        sheet.undo()
        now = max(now - 1, 0)
      }
      :redo => {
        sheet.redo()
        now = min(now + 1, versions.size - 1)
      }
    }

    if each_edit is not :undo | :redo and sheet.steps != versions[now] {
      now += 1
      versions.truncate(now)
      versions.push(sheet.steps)
    }

    expect sheet.steps == versions[now] and sheet.steps.all(voltages => level.allows(voltages))
  }

  for _ in 0..now { sheet.undo() }
  expect sheet.steps == [level.start]
}
