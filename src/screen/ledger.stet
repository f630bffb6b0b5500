// Draws the numbers beside the profile: where the particles are, and the energy of each cloud.
import extra/tui { Frame, Style }
import ../landscape { Charge, Sweep }
import ../trap { Trap }
import ./look { side_column }
import ./profile

const first_roll_row = 6

// `before` is none at the start.
pub fn draw(edit frame: Frame, before: Trap?, after: Trap) {
  for row, name in ["start", "trapped", "combined", "lost"] {
    frame.put(side_column + 1, row, name, look.muted)
  }

  for charge in Charge.all { draw_counts(edit frame, after, charge) }
  if before is some(trap) { draw_rolls(edit frame, rolls(trap, after)) }
}

fn draw_counts(edit frame: Frame, trap: Trap, charge: Charge) {
  swarm = trap.swarm(charge)
  census = swarm.census()
  column = side_column + 11 + 6 * Int(charge)
  frame.put(column, 0, look.cloud(charge, swarm.places.size), Style { color: look.color(charge) })
  for row, (count, style) in [
    (census.trapped(), look.plain),
    (census.combined, look.combined),
    (census.lost, look.bad),
  ] {
    frame.put(column, 1 + row, "{count}".pad_start(2), if count == 0 { look.muted } else { style })
  }
}

// Particles that rolled together in one step.
data Roll { charge: Charge, sweep: Sweep, count: Int }

// There may not be room for all, so those that spilled come first, and those that stayed put last.
fn rolls(before: Trap, after: Trap) -> List<Roll> {
  var found = List<Roll>()
  for charge in Charge.all {
    counts = before.swarm(charge).census().on_ring
    for ring, sweep in before.sweeps(charge, after.voltages) {
      if counts[ring] == 0 { continue }
      if edit found.first_where(roll => roll.charge == charge and roll.sweep == sweep)
          is some(same) {
        same.count = same.count.checked_add(counts[ring]) else panic("a swarm's size fits an Int")
      } else {
        found.push(Roll { charge, sweep, count: counts[ring] })
      }
    }
  }

  found.sorted_by(
    roll => (roll.sweep.exit is none, roll.sweep.first == roll.sweep.last, roll.sweep.first)
  )
}

fn draw_rolls(edit frame: Frame, all: [Roll]) {
  if all.is_empty() { return }
  frame.put(side_column + 1, first_roll_row - 1, "cloud energy  rings", look.muted)
  room = profile.rows - first_roll_row
  shown = if all.size > room { room - 1 } else { all.size }
  for index, roll in all.first_items(shown) {
    row = first_roll_row + index
    frame.put(side_column + 2, row, look.cloud(roll.charge, roll.count), Style {
      color: look.color(roll.charge),
    })

    frame.put(side_column + 9, row, look.signed(roll.sweep.energy).pad_start(3), look.plain)
    frame.put(
      side_column + 15,
      row,
      stretch(roll.sweep),
      if roll.sweep.exit is none { look.plain } else { look.bad },
    )
  }

  if shown < all.size {
    frame.put(side_column + 2, first_roll_row + shown, "and {all.size - shown} more", look.muted)
  }
}

fn stretch(sweep: Sweep) -> Text {
  if sweep.exit is not none { return "spills" }
  if sweep.first == sweep.last { "{sweep.first + 1}" } else { "{sweep.first + 1}-{sweep.last + 1}" }
}
