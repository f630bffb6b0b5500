// The table of voltages that the player fills in, with its cursor and its history.
import ./landscape { Ring, Voltages, Volts, center, ring_count }
import ./level { Level }

// Replaces `count` steps, beginning at index `at`. The history keeps these and not whole tables,
// since the interface copies its state at every key.
pub data Splice { at: Size, count: Size, steps: List<Voltages> }

// Copies of a sheet share its history, so only an edit of that sheet pays for a long one.
pub type History = Frozen<List<Splice>>

pub type Sheet {
  pub readonly steps: List<Voltages>,
  // The cursor. Row 0 is the level's start, and row n is `steps[n - 1]`.
  pub readonly row: Size,
  pub readonly ring: Ring = center,
  undos: History = Frozen.of([]),
  redos: History = Frozen.of([]),
}
  claim @row <= @steps.size
  claim all_fit(@undos.value, @steps) and all_fit(@redos.value, @steps)

  // **No table is lost by accident.** Whatever changes the table, one undo or redo brings it back.
  claim every method {
    @steps == old @steps
      or @past().last() == some(old @steps)
      or @future().last() == some(old @steps)
  }

// The tables that undo leads to, and those that redo leads to. In each list, the nearest is last.
pub spec fn Sheet.past(self) -> [[Voltages]] { versions(@steps, @undos.value) }
pub spec fn Sheet.future(self) -> [[Voltages]] { versions(@steps, @redos.value) }

// If the table has changed, the one before has been added to the history. If not, that's untouched.
pub spec fn Sheet.is_edit_of(self, before: Sheet) -> Bool {
  if @steps == before.steps {
    @past() == before.past() and @future() == before.future()
  } else {
    @past() == before.past() + [before.steps] and @future().size == 0
  }
}

pub spec fn Sheet.is_undo_of(self, before: Sheet) -> Bool {
  if before.past().size == 0 { return self == before }
  @past() + [@steps] == before.past() and @future() == before.future() + [before.steps]
}

pub spec fn Sheet.is_redo_of(self, before: Sheet) -> Bool {
  if before.future().size == 0 { return self == before }
  @future() + [@steps] == before.future() and @past() == before.past() + [before.steps]
}

// One edit has put this step below the cursor's row, and moved the cursor straight down to it.
pub spec fn Sheet.is_paste_of(self, before: Sheet, voltages: Voltages) -> Bool {
  @steps == before.steps[..before.row] + [voltages] + before.steps[before.row..]
    and @row == before.row + 1
    and @ring == before.ring
    and @is_edit_of(before)
}

spec fn fits(splice: Splice, steps: [Voltages]) -> Bool { splice.at + splice.count <= steps.size }

spec fn spliced(steps: [Voltages], splice: Splice) -> [Voltages] {
  if not fits(splice, steps) { return steps }
  steps[..splice.at] + splice.steps + steps[splice.at + splice.count..]
}

// A history's splices are applied from its end.
spec fn all_fit(history: [Splice], steps: [Voltages]) -> Bool {
  splice = history.last() else return true
  fits(splice, steps) and all_fit(history[..history.size - 1], spliced(steps, splice))
}

spec fn versions(steps: [Voltages], history: [Splice]) -> [[Voltages]] {
  claim result.size == history.size

  splice = history.last() else return []
  nearest = spliced(steps, splice)
  versions(nearest, history[..history.size - 1]) + [nearest]
}

// Why an edit can't be made.
pub type Refusal = start_is_fixed | ring_is_stuck | out_of_range | breaks_wiring

pub fn Sheet.new(take steps: List<Voltages>) -> Sheet { Sheet { row: min(steps.size, 1), steps } }

// A sheet without its cursor. One that was read from a file may be nonsense.
pub data SavedSheet { steps: List<Voltages>, undos: History, redos: History }

pub spec fn SavedSheet.is_sound(self, level: Level) -> Bool {
  all_fit(@undos.value, @steps)
    and all_fit(@redos.value, @steps)
    and level.allows_all(@steps)
    and every splice in @undos.value { level.allows_all(splice.steps) }
    and every splice in @redos.value { level.allows_all(splice.steps) }
}

pub fn Sheet.saved(self) -> SavedSheet {
  SavedSheet { steps: @steps, undos: @undos, redos: @redos }
}

// Returns none unless every table that undo and redo lead to could have been typed on this level.
pub fn Sheet.restore(saved: SavedSheet, level: Level) -> Sheet? {
  claim (result is not none) == saved.is_sound(level)
  claim if result is some(sheet) { sheet.saved() == saved and sheet.keeps_to(level) }

  SavedSheet { steps, undos, redos } = saved
  if not can_retrace(undos.value, steps) or not can_retrace(redos.value, steps) { return none }
  sheet = Sheet { ..Sheet.new(steps), undos, redos }
  if sheet.keeps_to(level) { sheet } else { none }
}

// This follows only the table's size, since a history can be long.
fn can_retrace(history: [Splice], steps: [Voltages]) -> Bool {
  claim result == all_fit(history, steps)

  var size: Int = steps.size
  spec var version = steps
  for index, splice in reverse history {
    invariant size == version.size and all_fit(history, steps) == all_fit(history[..index], version)

    if splice.at + splice.count > size { return false }
    size = (size - splice.count).checked_add(splice.steps.size)
      else panic("these steps are all in memory, so they can be counted")
    spec version = spliced(version, splice)
  }

  true
}

// Whether the wiring can give every step of the table and of its history.
pub fn Sheet.keeps_to(self, level: Level) -> Bool {
  level.allows_all(@steps)
    and @undos.value.all(splice => level.allows_all(splice.steps))
    and @redos.value.all(splice => level.allows_all(splice.steps))
}

// **So every table that undo or redo leads to keeps to the wiring too.**
pub proof fn history_keeps_to(sheet: Sheet, level: Level) {
  require sheet.keeps_to(level)
  claim every steps in sheet.past() {
    every voltages in steps { level.allows(voltages) }
  }

  claim every steps in sheet.future() {
    every voltages in steps { level.allows(voltages) }
  }

  versions_keep_to(sheet.steps, sheet.undos.value, level)
  versions_keep_to(sheet.steps, sheet.redos.value, level)
}

proof fn versions_keep_to(steps: [Voltages], history: [Splice], level: Level) {
  require every voltages in steps { level.allows(voltages) }
  require every splice in history { level.allows_all(splice.steps) }
  claim every version in versions(steps, history) {
    every voltages in version { level.allows(voltages) }
  }

  if history.last() is some(splice) {
    versions_keep_to(spliced(steps, splice), history[..history.size - 1], level)
  }
}

pub fn Sheet.voltages(self, level: Level) -> Voltages {
  if @row == 0 { level.start } else { @steps[@row - 1] }
}

// The cursor stops at the edges of the table.
pub fn Sheet.move_cursor(edit self, rows: Int, rings: Int) {
  claim @steps == old @steps and @is_edit_of(old self)

  @row += rows.clamp(-@row, @steps.size - @row)
  @ring += rings.clamp(-@ring, ring_count - 1 - @ring)
}

// Sets the ring under the cursor.
pub fn Sheet.set(edit self, level: Level, volts: Int) {
  claim fails == (old @row == 0 or not -4 <= volts <= 4 or level.wiring[old @ring] is :stuck)
  claim if fails { identical(self, old self) }
  claim @is_edit_of(old self)

  // **Other steps are left alone.**
  claim @row == old @row and @ring == old @ring and @steps.size == old @steps.size
  claim if succeeds {
    every index, before in old @steps {
      if index == @row - 1 {
        level.is_set(before, @ring, volts, @steps[index])
      } else {
        @steps[index] == before
      }
    }
  }

  if @row == 0 { fail Refusal.start_is_fixed }
  checked = Volts.of(volts) else fail Refusal.out_of_range
  changed = level.with_ring(@voltages(level), @ring, checked) else fail Refusal.ring_is_stuck
  @change(Splice { at: @row - 1, count: 1, steps: [changed] })
}

// Adds a copy of the cursor's row below it.
pub fn Sheet.add_step(edit self, level: Level) {
  claim @is_edit_of(old self) and @row == old @row + 1
  claim @steps
    == (old @steps)[..old @row]
      + [([level.start] + old @steps)[old @row]]
      + (old @steps)[old @row..]

  @change(Splice { at: @row, count: 0, steps: [@voltages(level)] })
}

// Adds a step below the cursor's row. It may come from a level that's wired differently.
pub fn Sheet.paste(edit self, level: Level, voltages: Voltages) {
  claim fails == not level.allows(voltages)
  claim if fails { identical(self, old self) } else { @is_paste_of(old self, voltages) }

  if not level.allows(voltages) { fail Refusal.breaks_wiring }
  @change(Splice { at: @row, count: 0, steps: [voltages] })
}

pub fn Sheet.remove_step(edit self) {
  claim @is_edit_of(old self) and fails == (old @row == 0)
  claim if fails { identical(self, old self) } else { @steps == (old @steps).without(old @row - 1) }

  if @row == 0 { fail Refusal.start_is_fixed }
  @change(Splice { at: @row - 1, count: 1, steps: [] })
}

// Goes back to one step, in which nothing changes.
pub fn Sheet.clear(edit self, level: Level) {
  claim @is_edit_of(old self) and @steps == [level.start]

  @replace([level.start])
}

pub fn Sheet.replace(edit self, take steps: List<Voltages>) {
  claim @is_edit_of(old self) and @steps == old steps

  @change(Splice { at: 0, count: @steps.size, steps })
}

pub fn Sheet.undo(edit self) {
  claim @is_undo_of(old self)

  splice = pop(edit @undos) else return
  push(edit @redos, splice_in(edit @steps, edit @row, splice))
}

pub fn Sheet.redo(edit self) {
  claim @is_redo_of(old self)

  splice = pop(edit @redos) else return
  push(edit @undos, splice_in(edit @steps, edit @row, splice))
}

fn Sheet.change(edit self, splice: Splice) {
  proved require fits(splice, @steps)
  claim @is_edit_of(old self) and @steps == spliced(old @steps, splice)

  if @steps[splice.at..splice.at + splice.count] == splice.steps { return }
  push(edit @undos, splice_in(edit @steps, edit @row, splice))
  @redos = Frozen.of([])
}

fn push(edit history: History, splice: Splice) { history.edit_value(all => all.push(splice)) }
fn pop(edit history: History) -> Splice? { history.edit_value(all => all.pop()) }

// Moves the cursor's row to the change, and returns the splice that reverses it.
fn splice_in(edit steps: List<Voltages>, edit row: Size, splice: Splice) -> Splice {
  proved require fits(splice, steps)
  claim steps == spliced(old steps, splice)
  claim fits(result, steps) and spliced(steps, result) == old steps

  end = splice.at + splice.count
  reversal = Splice { at: splice.at, count: splice.steps.size, steps: copy steps[splice.at..end] }
  steps.replace_range(splice.at, end, splice.steps)
  row = min(splice.at + 1, steps.size)
  reversal
}
