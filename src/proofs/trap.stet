// The lemmas behind the claims on a step.
part of trap

// After the spills, the particles that roll over the center are just those that can meet there.
proof fn held_ones_cross(
  trap: Trap,
  charge: Charge,
  next: Voltages,
  sweeps: Sweeps,
  held: [Place],
) {
  require every ring in 0..ring_count {
    is_sweep(sweeps[ring], next, charge, ring, trap.energy(charge, ring, next))
  }

  require held.size == trap.swarm(charge).places.size
  require every index, place in trap.swarm(charge).places {
    held[index]
      == if place is :trapped(ring) and sweeps[ring].exit is some(side) {
        :lost(side)
      } else {
        place
      }
  }

  claim every index, place in trap.swarm(charge).places {
    crosses(held[index], sweeps) == trap.can_meet(charge, next, place)
  }

  claim crossing(held, sweeps) == trap.at_center(charge, next)
}

// What spilling, combining and settling come to for one particle.
spec fn follows(sweeps: Sweeps, before: Place, after: Place) -> Bool {
  :trapped(from) = before else return after == before
  match after {
    :trapped(to) => sweeps[from].exit is none and sweeps[from].covers(to)
    :combined => sweeps[from].exit is none and sweeps[from].covers(center)
    :lost(side) => sweeps[from].exit == some(side)
  }
}

proof fn sweeps_keep_the_rule(
  trap: Trap,
  charge: Charge,
  next: Voltages,
  sweeps: Sweeps,
  after: Swarm,
) {
  require every ring in 0..ring_count {
    is_sweep(sweeps[ring], next, charge, ring, trap.energy(charge, ring, next))
  }

  require after.places.size == trap.swarm(charge).places.size
  require every index, place in trap.swarm(charge).places {
    follows(sweeps, place, after.places[index])
  }

  claim trap.can_become(charge, next, after)
}

// With this energy, a particle on this ring has no way out and nowhere to fall.
spec fn is_snug(voltages: Voltages, charge: Charge, energy: Int, ring: Ring) -> Bool {
  not can_leave(voltages, charge, energy, ring, :left)
    and not can_leave(voltages, charge, energy, ring, :right)
    and every other in 0..ring_count {
      if is_clear(voltages, charge, energy, ring, other) {
        height(voltages, charge, ring) <= height(voltages, charge, other)
      }
    }
}

spec fn Trap.is_at_rest(self, charge: Charge) -> Bool {
  every place in @swarm(charge).places {
    if place is :trapped(ring) {
      is_snug(@voltages, charge, @energy(charge, ring, @voltages), ring)
    }
  }
}

// A cloud has no more energy than its hottest part had, so it can get nowhere that part couldn't.
proof fn comes_to_rest(trap: Trap, charge: Charge, next: Voltages, settled: Trap) {
  require settled.voltages == next
  require trap.can_become(charge, next, settled.swarm(charge))
  require trap.rests_lowest(charge, next, settled.swarm(charge))
  require trap.explains_heat(charge, next, settled.swarm(charge))
  claim settled.is_at_rest(charge)
}

proof fn stays_at_rest(settled: Trap, charge: Charge, after: Swarm) {
  require settled.is_at_rest(charge) and settled.can_become(charge, settled.voltages, after)
  claim loses_none(settled.swarm(charge), after)
  claim settled.total_cost(charge, settled.voltages, after, after.places.size) == 0
}
