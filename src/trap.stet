// The trap, and what one step does to it.
import arrays
import ./landscape { Charge, Ring, Voltages, center, height, ring_count }
import ./swarm { Place, Swarm, Sweeps }

// How many particles start on each ring.
pub type Counts = [u8; ring_count]

pub type Trap {
  pub readonly voltages: Voltages,
  pub readonly positive: Swarm,
  pub readonly negative: Swarm,
  // The heat that every particle has gained so far, added up. Cooling doesn't take it back.
  pub readonly heating: Size = 0,
}

pub fn Trap.new(voltages: Voltages, positive: Counts, negative: Counts) -> Trap {
  Trap { voltages, positive: Swarm.new(positive), negative: Swarm.new(negative) }
}

pub fn Trap.swarm(self, charge: Charge) -> read Swarm {
  match charge {
    :positive => @positive
    :negative => @negative
  }
}

// How each cloud of this charge would roll if the rings changed to `next`.
pub fn Trap.sweeps(self, charge: Charge, next: Voltages) -> Sweeps {
  shake = landscape.shake(@voltages, next)
  heat = @swarm(charge).heat
  arrays.filled_by(ring => landscape.sweep(next, charge, ring, heat[ring] + shake))
}

// Returns the trap after the rings have changed to `next`, and the clouds have come to rest.
pub fn Trap.after(self, next: Voltages) -> Trap {
  positive_sweeps = @sweeps(:positive, next)
  negative_sweeps = @sweeps(:negative, next)
  var positive = @positive, negative = @negative
  positive.spill(positive_sweeps)
  negative.spill(negative_sweeps)

  while positive.next_to_combine(positive_sweeps) is some(one)
      and negative.next_to_combine(negative_sweeps) is some(other) {
    positive.combine(one)
    negative.combine(other)
  }

  positive.settle(next, :positive, positive_sweeps)
  negative.settle(next, :negative, negative_sweeps)
  heating =
    @heating + @heat_gained(:positive, next, positive) + @heat_gained(:negative, next, negative)
  Trap { voltages: next, positive, negative, heating }
}

// Each trapped particle gains the shake, and every volt that it falls.
fn Trap.heat_gained(self, charge: Charge, next: Voltages, after: Swarm) -> Size {
  shake = landscape.shake(@voltages, next)
  var total = 0
  for index, place in @swarm(charge).places {
    if place is :trapped(from) {
      total += shake + fall(next, charge, from, after.places[index])
    }
  }

  total
}

fn fall(voltages: Voltages, charge: Charge, from: Ring, to: Place) -> Size {
  start = height(voltages, charge, from)
  match to {
    :trapped(ring) => start - height(voltages, charge, ring)
    :combined => max(start - height(voltages, charge, center), 0)  // The center may be uphill.
    :lost(_) => 0
  }
}
