// The table of voltages that the player fills in, with its cursor and its history.
import ./landscape { Ring, Voltages, Volts, center, ring_count }
import ./level { Level }

// Replaces `count` steps, beginning at index `at`. The history keeps these and not whole tables,
// since the interface copies its state at every key.
data Splice { at: Size, count: Size, steps: List<Voltages> }

pub type Sheet {
  pub readonly steps: List<Voltages>,
  // The cursor. Row 0 is the level's start, and row n is `steps[n - 1]`.
  pub readonly row: Size,
  pub readonly ring: Ring = center,
  undos: List<Splice> = [],
  redos: List<Splice> = [],
}
  claim @row <= @steps.size

pub type Refusal = start_is_fixed | ring_is_stuck | out_of_range

pub fn Sheet.new(take steps: List<Voltages>) -> Sheet { Sheet { row: min(steps.size, 1), steps } }

pub fn Sheet.is_edited(self) -> Bool { not @undos.is_empty() or not @redos.is_empty() }

pub fn Sheet.voltages(self, level: Level) -> Voltages {
  if @row == 0 { level.start } else { @steps[@row - 1] }
}

// The cursor stops at the edges of the table.
pub fn Sheet.move_cursor(edit self, rows: Int, rings: Int) {
  @row = (@row + rows).clamp(0, @steps.size)
  @ring = (@ring + rings).clamp(0, ring_count - 1)
}

// Sets the ring under the cursor.
pub fn Sheet.set(edit self, level: Level, volts: Int) {
  claim fails == (old @row == 0 or not -4 <= volts <= 4 or level.wiring[old @ring] is :stuck)
  claim if fails { identical(self, old self) }

  // **Other steps are left alone.**
  claim @row == old @row and @ring == old @ring and @steps.size == old @steps.size
  claim if succeeds {
    every index, before in old @steps {
      if index == @row - 1 {
        level.is_set(before, @ring, volts, @steps[index])
      } else {
        @steps[index] == before
      }
    }
  }

  if @row == 0 { fail Refusal.start_is_fixed }
  checked = Volts.of(volts) else fail Refusal.out_of_range
  changed = level.with_ring(@voltages(level), @ring, checked) else fail Refusal.ring_is_stuck
  @change(Splice { at: @row - 1, count: 1, steps: [changed] })
}

// Adds a copy of the cursor's row below it.
pub fn Sheet.add_step(edit self, level: Level) {
  claim @row == old @row + 1
  claim @steps
    == (old @steps)[..old @row]
      + [([level.start] + old @steps)[old @row]]
      + (old @steps)[old @row..]

  @change(Splice { at: @row, count: 0, steps: [@voltages(level)] })
}

pub fn Sheet.remove_step(edit self) {
  claim fails == (old @row == 0)
  claim if fails { identical(self, old self) } else { @steps == (old @steps).without(old @row - 1) }

  if @row == 0 { fail Refusal.start_is_fixed }
  @change(Splice { at: @row - 1, count: 1, steps: [] })
}

// Goes back to one step, in which nothing changes.
pub fn Sheet.clear(edit self, level: Level) {
  claim @steps == [level.start]

  @change(Splice { at: 0, count: @steps.size, steps: [level.start] })
}

pub fn Sheet.undo(edit self) {
  splice = @undos.pop() else return
  redo = @apply(splice)
  @redos.push(redo)
}

pub fn Sheet.redo(edit self) {
  splice = @redos.pop() else return
  undo = @apply(splice)
  @undos.push(undo)
}

fn Sheet.change(edit self, splice: Splice) {
  if @steps[splice.at..splice.at + splice.count] == splice.steps { return }
  undo = @apply(splice)
  @undos.push(undo)
  @redos.clear()
}

// Moves the cursor to the change, and returns the splice that reverses it.
fn Sheet.apply(edit self, splice: Splice) -> Splice {
  end = splice.at + splice.count
  reversal = Splice { at: splice.at, count: splice.steps.size, steps: copy @steps[splice.at..end] }
  @steps.replace_range(splice.at, end, splice.steps)
  @row = min(splice.at + 1, @steps.size)
  reversal
}
