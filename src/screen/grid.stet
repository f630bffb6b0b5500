// Draws the table of voltages, with what came of each step beside it.
import extra/tui { Frame, Style }
import ../attempt { Attempt }
import ../landscape { Charge, center, ring_count }
import ../level { Level, Wire }
import ../sheet { Sheet }
import ../trap { Trap }
import ./look { ring_column, side_column }

pub fn draw(edit frame: Frame, level: Level, sheet: Sheet, run: Attempt) {
  draw_heading(edit frame, level)

  // A table that's too long scrolls to keep the cursor in the middle.
  room = frame.rows - 1
  first = max(min(sheet.row - room / 2, run.traps.size - room), 0)
  end = min(first + room, run.traps.size)
  for row in first..end {
    y = 1 + row - first
    draw_voltages(edit frame, y, level, sheet, row, run.traps[row])
    if row > 0 { draw_outcome(edit frame, y, row, run) }
  }

  edge = ring_column(ring_count) + 1
  if first > 0 { frame.put(edge, 1, "▲", look.muted) }
  if end < run.traps.size { frame.put(edge, room, "▼", look.muted) }
}

fn draw_heading(edit frame: Frame, level: Level) {
  frame.put(2, 0, "ring", look.muted)
  for ring, wire in level.wiring {
    name = if ring == center { "[{ring + 1}]" } else { " {ring + 1}" }
    frame.put(
      ring_column(ring),
      0,
      name + wire_mark(wire),
      if ring == center { look.combined } else { look.strong },
    )
  }

  frame.put(side_column, 0, "shake heating", look.muted)
}

fn wire_mark(wire: Wire) -> Str {
  match wire {
    :free => ""
    :stuck => "#"
    :a | :b | :c | :d => wire.name
  }
}

fn draw_voltages(edit frame: Frame, y: Int, level: Level, sheet: Sheet, row: Size, trap: Trap) {
  name = if row == 0 { "start" } else { "{row}" }
  frame.put(0, y, name.pad_start(6), if row == sheet.row { look.strong } else { look.muted })
  for ring, volts in trap.voltages {
    style = Style {
      reverse: row == sheet.row and ring == sheet.ring,
      dim: row == 0 or level.wiring[ring] is :stuck,
    }

    frame.put(ring_column(ring) - 1, y, "{look.signed(volts).pad_start(3)} ", style)
  }

  for charge in Charge.all {
    for ring, count in trap.swarm(charge).census().on_ring {
      if count > 0 {
        frame.put(ring_column(ring) + 2, y, look.dot(charge), Style { color: look.color(charge) })
      }
    }
  }
}

fn draw_outcome(edit frame: Frame, y: Int, row: Size, run: Attempt) {
  require 0 < row < run.traps.size

  before = run.traps[row - 1]
  after = run.traps[row]
  draw_cost(edit frame, side_column, y, landscape.shake(before.voltages, after.voltages))
  draw_cost(edit frame, side_column + 8, y, after.heating - before.heating)

  lost = after.lost() - before.lost()
  pairs = after.pairs() - before.pairs()
  column = side_column + 14
  if run.verdict is :solved(score) and score.steps == row {
    frame.put(column, y, "solved", look.good)
  } else if lost > 0 {
    frame.put(column, y, "{lost} lost", look.bad)
  } else if pairs > 0 {
    frame.put(column, y, pairs.with_noun("pair", "pairs"), look.combined)
  }
}

fn draw_cost(edit frame: Frame, column: Int, y: Int, cost: Int) {
  frame.put(column, y, "{cost}".pad_start(5), if cost == 0 { look.muted } else { look.plain })
}
