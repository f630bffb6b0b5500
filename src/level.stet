// What a level is: its starting trap, its wiring and its goal.
import ./landscape { Charge, Ring, Voltages, Volts, center, ring_count }
import ./trap { Counts, Trap }

// A stuck ring keeps its starting voltage. Rings with the same letter share a supply.
pub type Wire = free | stuck | a | b | c | d

pub type Goal = gather(Charge, Size) | combine(Size)

pub data Level {
  title: Text,
  hint: Text,
  start: Voltages,
  wiring: [Wire; ring_count] = [:free; ring_count],
  positive: Counts = [0; ring_count],
  negative: Counts = [0; ring_count],
  goal: Goal,
  // Two stored sequences that solve it, one with few steps and one with little heating.
  quick: List<Voltages>,
  gentle: List<Voltages>,
}

pub fn Level.trap(self) -> Trap { Trap.new(@start, @positive, @negative) }

pub fn Level.shares_supply(self, one: Ring, other: Ring) -> Bool {
  one == other or (@wiring[one] is not :free | :stuck and @wiring[one] == @wiring[other])
}

// Whether the wiring can give these voltages.
pub fn Level.allows(self, voltages: Voltages) -> Bool {
  every ring in 0..ring_count {
    (@wiring[ring] != :stuck or voltages[ring] == @start[ring]) and every other in 0..ring_count {
      not @shares_supply(ring, other) or voltages[ring] == voltages[other]
    }
  }
}

pub fn Level.allows_all(self, steps: [Voltages]) -> Bool {
  steps.all(voltages => @allows(voltages))
}

// This ring has the new voltage, as has each one with the same letter, and the rest are unchanged.
pub spec fn Level.is_set(self, before: Voltages, ring: Ring, volts: Int, after: Voltages) -> Bool {
  every other in 0..ring_count {
    is_wired = @wiring[ring] is :a | :b | :c | :d and @wiring[other] == @wiring[ring]
    after[other] == if other == ring or is_wired { volts } else { before[other] }
  }
}

// Sets a ring, and those that share its supply. Returns none if it's stuck.
pub fn Level.with_ring(self, voltages: Voltages, ring: Ring, volts: Volts) -> Voltages? {
  claim (result is none) == (@wiring[ring] is :stuck)
  claim if result is some(changed) and @allows(voltages) {
    changed[ring] == volts and @allows(changed)
  }

  // **Unrelated rings are left alone.**
  claim if result is some(changed) { @is_set(voltages, ring, volts, changed) }

  if @wiring[ring] is :stuck { return none }
  var changed = voltages
  for other in 0..ring_count {
    if @shares_supply(ring, other) { changed[other] = volts }
  }

  changed
}

// The amount has to be exact, and nothing may be lost.
pub fn Goal.is_met(self, trap: Trap) -> Bool {
  claim result == (has_everything(trap) and @has_amount(trap))

  trap.lost() == 0 and match self {
    :gather(charge, amount) => trap.swarm(charge).census().on_ring[center] == amount
    :combine(pairs) => trap.pairs() == pairs
  }
}

// The most pairs that can combine without putting the goal out of reach.
pub fn Goal.max_pairs(self, trap: Trap) -> Size {
  match self {
    :gather(charge, amount) => max(trap.swarm(charge).places.size - amount, 0)
    :combine(pairs) => pairs
  }
}

pub spec fn has_everything(trap: Trap) -> Bool {
  every place in trap.positive.places { place is not :lost(_) }
    and every place in trap.negative.places { place is not :lost(_) }
}

spec fn Goal.has_amount(self, trap: Trap) -> Bool {
  match self {
    :gather(charge, amount) =>
      trap.swarm(charge).places.count(place => place == :trapped(center)) == amount
    :combine(pairs) => trap.positive.combined() == pairs and trap.negative.combined() == pairs
  }
}
