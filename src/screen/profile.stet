// Draws the landscape of one step, how far each cloud rolled, and where it came to rest. Positive
// clouds sit on the line, and negative ones hang under it.
import extra/tui { Frame, Style }
import ../landscape { Charge, Energy, Side, Voltages, center, max_volts, ring_count }
import ../trap { Trap }
import ./look { label_columns, ring_column }

// There's a row for each voltage, and one more at each end for the clouds.
const top = max_volts + 1
pub const rows = 2 * top + 1

// `before` is none at the start. `up` is the charge whose hills point up the screen.
// While the clouds are still rolling, `percent_rolled` is below 100.
pub data Picture { before: Trap?, after: Trap, up: Charge, percent_rolled: Percent = 100 }

pub type Percent = Int where 0 <= it <= 100

pub fn draw(edit frame: Frame, picture: Picture) {
  for volts in -max_volts..=max_volts {
    frame.put(0, picture.row(volts), look.signed(volts).pad_start(2), look.muted)
  }

  for row in 0..rows {
    frame.put(ring_column(center), row, " ╎╎ ", Style { color: :magenta, dim: true })
  }

  if picture.before is some(before) {
    for charge in Charge.all { picture.draw_sweeps(edit frame, before, charge) }
  }

  picture.draw_landscape(edit frame)
  if picture.before is some(before) and picture.percent_rolled < 100 {
    for charge in Charge.all { picture.draw_rolling(edit frame, before, charge) }
    return
  }

  for charge in Charge.all { picture.draw_clouds(edit frame, charge) }
  if picture.before is some(before) {
    picture.draw_pairs(edit frame, before)
    for charge in Charge.all { picture.draw_losses(edit frame, before, charge) }
  }
}

fn Picture.row(self, volts: Int) -> Int {
  require -top <= volts <= top

  top - @up.sign * volts
}

// The row just clear of every hill that this energy can cross. An energy that's off the scale is
// drawn at its edge.
fn Picture.cloud_row(self, charge: Charge, energy: Energy) -> Int {
  @row(charge.sign * min(energy + 1, top))
}

fn volts_at(voltages: Voltages, ring: Int) -> Int {
  if 0 <= ring < ring_count { voltages[ring] } else { landscape.end_height }
}

fn Picture.draw_landscape(self, edit frame: Frame) {
  for ring in -1..=ring_count {
    row = @row(volts_at(@after.voltages, ring))
    is_end = ring == -1 or ring == ring_count
    frame.put(
      ring_column(ring),
      row,
      if is_end { "╌╌╌╌" } else { "─".repeat(label_columns) },
      if is_end { look.muted } else { look.plain },
    )
    if ring >= 0 {
      draw_edge(edit frame, ring_column(ring) - 1, @row(volts_at(@after.voltages, ring - 1)), row)
    }
  }
}

fn draw_edge(edit frame: Frame, column: Int, left_row: Int, right_row: Int) {
  if left_row == right_row { return frame.put(column, left_row, "─", look.plain) }
  for row in min(left_row, right_row)..max(left_row, right_row) {
    frame.put(column, row, "│", look.plain)
  }

  frame.put(column, left_row, if left_row < right_row { "╮" } else { "╯" }, look.plain)
  frame.put(column, right_row, if left_row < right_row { "╰" } else { "╭" }, look.plain)
}

fn Picture.draw_sweeps(self, edit frame: Frame, before: Trap, charge: Charge) {
  counts = before.swarm(charge).census().on_ring
  for ring, sweep in before.sweeps(charge, @after.voltages) {
    if counts[ring] == 0 { continue }
    first = if sweep.exit == :left { -1 } else { sweep.first }
    last = if sweep.exit == :right { ring_count } else { sweep.last }
    width = ring_column(last) + label_columns - ring_column(first)
    frame.put(ring_column(first), @cloud_row(charge, sweep.energy), "·".repeat(width), Style {
      color: look.color(charge),
    })
  }
}

// Draws each particle on its way along its cloud's dotted line.
fn Picture.draw_rolling(self, edit frame: Frame, before: Trap, charge: Charge) {
  sweeps = before.sweeps(charge, @after.voltages)
  for index, place in before.swarm(charge).places {
    :trapped(from) = place else continue
    destination = @after.swarm(charge).places.get(index) else panic("a step keeps every particle")
    to = match destination {
      :trapped(ring) => ring
      :combined => center
      :lost(side) => end_ring(side)
    }

    travelled = (ring_column(to) - ring_column(from)) * @percent_rolled / 100
    column = ring_column(from) + travelled + index % label_columns
    frame.put(column, @cloud_row(charge, sweeps[from].energy), look.dot(charge), Style {
      color: look.color(charge),
      bold: true,
    })
  }
}

fn Picture.draw_clouds(self, edit frame: Frame, charge: Charge) {
  swarm = @after.swarm(charge)
  color = look.color(charge)
  for ring, count in swarm.census().on_ring {
    if count == 0 { continue }
    floor = landscape.height(@after.voltages, charge, ring)
    frame.put(ring_column(ring), @cloud_row(charge, floor), look.cloud(charge, count), Style {
      color,
      reverse: true,
    })

    if swarm.heat[ring] > 0 {
      frame.put(
        ring_column(ring) + 1,
        @cloud_row(charge, floor + 1),
        "~{swarm.heat[ring]}",
        look.bad,
      )
    }
  }
}

fn Picture.draw_pairs(self, edit frame: Frame, before: Trap) {
  pairs = @after.pairs() - before.pairs()
  if pairs == 0 { return }
  label = "{"{pairs}".pad_start(2)}✦ "
  frame.put(ring_column(center), @row(@after.voltages[center]), label, Style {
    ..look.combined,
    reverse: true,
  })
}

// Each loss is shown beside the grounded end that it left by.
fn Picture.draw_losses(self, edit frame: Frame, before: Trap, charge: Charge) {
  for side in Side.all {
    count = lost_by(@after, charge, side) - lost_by(before, charge, side)
    if count == 0 { continue }
    frame.put(
      ring_column(end_ring(side)),
      @cloud_row(charge, landscape.end_height),
      look.cloud(charge, count),
      Style { ..look.bad, reverse: true },
    )
    frame.put(ring_column(end_ring(side)), @row(landscape.end_height), "lost", look.bad)
  }
}

fn lost_by(trap: Trap, charge: Charge, side: Side) -> Int {
  trap.swarm(charge).places.count(place => place == :lost(side))
}

fn end_ring(side: Side) -> Int {
  if side is :left { -1 } else { ring_count }
}
