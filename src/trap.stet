// The trap, and what one step does to it.
part proofs/trap

import ./landscape {
  Charge, Ring, Voltages, can_leave, center, height, is_clear, is_sweep, ring_count,
}
import ./swarm { Place, Swarm, Sweeps, wins_tie }

// How many particles start on each ring.
pub type Counts = [u8; ring_count]

pub type Trap {
  pub readonly voltages: Voltages,
  pub readonly positive: Swarm,
  pub readonly negative: Swarm,
  // The heat that every particle has gained so far, added up. Cooling doesn't take it back.
  pub readonly heating: Size = 0,
}
  // **In pairs.** As many positive particles have combined as negative ones.
  claim @positive.combined() == @negative.combined()

pub fn Trap.new(voltages: Voltages, positive: Counts, negative: Counts) -> Trap {
  claim result.positive.places.size == positive.sum()
  claim result.negative.places.size == negative.sum()
  claim result.positive.is_start(positive) and result.negative.is_start(negative)
  claim result.voltages == voltages and result.heating == 0

  Trap { voltages, positive: Swarm.new(positive), negative: Swarm.new(negative) }
}

pub fn Trap.swarm(self, charge: Charge) -> read Swarm {
  match charge {
    :positive => @positive
    :negative => @negative
  }
}

pub fn Trap.pairs(self) -> Size { @positive.census().combined }

pub fn Trap.lost(self) -> Size { @positive.census().lost + @negative.census().lost }

// How each cloud of this charge would roll if the rings changed to `next`.
pub fn Trap.sweeps(self, charge: Charge, next: Voltages) -> Sweeps {
  claim every ring in 0..ring_count {
    is_sweep(result[ring], next, charge, ring, @energy(charge, ring, next))
  }

  shake = landscape.shake(@voltages, next)
  heat = @swarm(charge).heat
  var sweeps = [landscape.sweep(next, charge, 0, heat[0] + shake); ring_count]
  for ring in 1..ring_count {
    sweeps[ring] = landscape.sweep(next, charge, ring, heat[ring] + shake)
  }

  sweeps
}

// The energy that the screen explains: the height of a cloud's ring, its heat and the shake.
spec fn Trap.energy(self, charge: Charge, ring: Ring, next: Voltages) -> Int {
  height(next, charge, ring) + @swarm(charge).heat[ring] + landscape.shake(@voltages, next)
}

// Whether a particle has the energy for every hill between two places. One that has combined or is
// lost stays so, and one that has a way out takes it, to the left if it has two.
spec fn Trap.can_go(self, charge: Charge, next: Voltages, before: Place, after: Place) -> Bool {
  :trapped(from) = before else return after == before
  energy = @energy(charge, from, next)
  is_held = not can_leave(next, charge, energy, from, :left)
    and not can_leave(next, charge, energy, from, :right)
  match after {
    :trapped(to) => is_held and is_clear(next, charge, energy, from, to)
    :combined => is_held and is_clear(next, charge, energy, from, center)
    :lost(:left) => can_leave(next, charge, energy, from, :left)
    :lost(:right) => can_leave(next, charge, energy, from, :right)
      and not can_leave(next, charge, energy, from, :left)
  }
}

spec fn Trap.can_become(self, charge: Charge, next: Voltages, after: Swarm) -> Bool {
  before = @swarm(charge).places
  after.places.size == before.size
    and every index, place in before { @can_go(charge, next, place, after.places[index]) }
}

// How many particles of this charge have the energy to get to the center, and no way out.
spec fn Trap.at_center(self, charge: Charge, next: Voltages) -> Int {
  @swarm(charge).places.count(place => @can_meet(charge, next, place))
}

spec fn Trap.can_meet(self, charge: Charge, next: Voltages, place: Place) -> Bool {
  place is :trapped(_) and @can_go(charge, next, place, :combined)
}

// No particle has combined in place of one from further left.
spec fn Trap.combines_leftmost(self, charge: Charge, next: Voltages, after: Swarm) -> Bool {
  before = @swarm(charge).places
  every one, place in before {
    every other, rival in before {
      if place is :trapped(ring)
          and after.places.get(one) == some(:combined)
          and rival is :trapped(left)
          and left < ring
          and @can_meet(charge, next, rival) {
        after.places.get(other) == some(:combined)
      }
    }
  }
}

// No particle has come to rest above a lower ring that it could get to.
spec fn Trap.rests_lowest(self, charge: Charge, next: Voltages, after: Swarm) -> Bool {
  every index, place in @swarm(charge).places {
    if place is :trapped(from) and after.places.get(index) is some(:trapped(to)) {
      every ring in 0..ring_count {
        if is_clear(next, charge, @energy(charge, from, next), from, ring) {
          height(next, charge, to) <= height(next, charge, ring)
        }
      }
    }
  }
}

// Of the equally low rings that it could get to, each particle took the one where fewest had
// stopped.
spec fn Trap.shares_out(self, charge: Charge, next: Voltages, after: Swarm) -> Bool {
  before = @swarm(charge).places
  every index, place in before {
    every rival in 0..ring_count {
      if place is :trapped(from)
          and after.places.get(index) is some(:trapped(to))
          and next[rival] == next[to]
          and is_clear(next, charge, @energy(charge, from, next), from, rival) {
        wins_tie(before, after.places, index, rival)
      }
    }
  }
}

// The heat that a particle brings to the ring that it settles on: what's left of its energy, less
// the 1 that it sheds.
spec fn Trap.heat_brought(self, charge: Charge, next: Voltages, from: Ring, to: Ring) -> Int {
  @energy(charge, from, next) - height(next, charge, to) - 1
}

// Each cloud is at least as hot as every part of it.
spec fn Trap.keeps_heat(self, charge: Charge, next: Voltages, after: Swarm) -> Bool {
  every index, place in @swarm(charge).places {
    if place is :trapped(from) and after.places.get(index) is some(:trapped(to)) {
      after.heat[to] >= @heat_brought(charge, next, from, to)
    }
  }
}

// Each ring is cold, or has just the heat that one of its particles brought.
spec fn Trap.explains_heat(self, charge: Charge, next: Voltages, after: Swarm) -> Bool {
  every to in 0..ring_count {
    after.heat[to] == 0 or any index, place in @swarm(charge).places {
      place is :trapped(from)
        and after.places.get(index) == some(:trapped(to))
        and after.heat[to] == @heat_brought(charge, next, from, to)
    }
  }
}

// What a step adds to the heating for one particle: the shake, and each volt that it falls.
spec fn Trap.cost(self, charge: Charge, next: Voltages, before: Place, after: Place) -> Int {
  :trapped(from) = before else return 0
  shake = landscape.shake(@voltages, next)
  to = match after {
    :trapped(ring) => ring
    :combined => center
    :lost(_) => return shake
  }

  shake + max(height(next, charge, from) - height(next, charge, to), 0)
}

spec fn Trap.total_cost(self, charge: Charge, next: Voltages, after: Swarm, count: Int) -> Int {
  before = @swarm(charge).places
  range_list(0, count).sum(
    index => @cost(
      charge,
      next,
      before.get(index) else :combined,
      after.places.get(index) else :combined,
    )
  )
}

// Returns the trap after the rings have changed to `next`, and the clouds have come to rest.
pub fn Trap.after(self, next: Voltages) -> Trap {
  // **Nothing appears or vanishes.**
  claim result.positive.places.size == @positive.places.size
  claim result.negative.places.size == @negative.places.size

  // **No hill is crossed without the energy for it.**
  claim @can_become(:positive, next, result.positive)
  claim @can_become(:negative, next, result.negative)
  claim result.voltages == next

  // **All that can combine do,** leftmost clouds first.
  claim result.positive.combined() - @positive.combined()
    == min(@at_center(:positive, next), @at_center(:negative, next))
  claim @combines_leftmost(:positive, next, result.positive)
  claim @combines_leftmost(:negative, next, result.negative)

  // **No cloud stays on a slope.**
  claim @rests_lowest(:positive, next, result.positive)
  claim @rests_lowest(:negative, next, result.negative)

  // **A cloud shares itself** among rings that are equally low.
  claim @shares_out(:positive, next, result.positive)
  claim @shares_out(:negative, next, result.negative)

  // **A cloud is as hot as its hottest part,** so no heat comes from nowhere.
  claim @keeps_heat(:positive, next, result.positive)
  claim @keeps_heat(:negative, next, result.negative)
  claim @explains_heat(:positive, next, result.positive)
  claim @explains_heat(:negative, next, result.negative)

  // **The heating is every particle's shakes and falls,** and nothing else.
  claim result.heating
    == @heating
      + @total_cost(:positive, next, result.positive, @positive.places.size)
      + @total_cost(:negative, next, result.negative, @negative.places.size)

  positive_sweeps = @sweeps(:positive, next)
  negative_sweeps = @sweeps(:negative, next)
  var positive = @positive, negative = @negative
  positive.spill(positive_sweeps)
  negative.spill(negative_sweeps)
  proof held_ones_cross(self, :positive, next, positive_sweeps, positive.places)
  proof held_ones_cross(self, :negative, next, negative_sweeps, negative.places)
  combine_pairs(edit positive, positive_sweeps, edit negative, negative_sweeps)
  spec unsettled = (positive.places, negative.places)
  positive.settle(next, :positive, positive_sweeps)
  negative.settle(next, :negative, negative_sweeps)
  proof swarm.ties_ignore_the_gone(@positive.places, unsettled.0, positive.places)
  proof swarm.ties_ignore_the_gone(@negative.places, unsettled.1, negative.places)

  // Every particle has followed its sweep, and a sweep has only what its energy can get to.
  proof sweeps_keep_the_rule(self, :positive, next, positive_sweeps, positive)
  proof sweeps_keep_the_rule(self, :negative, next, negative_sweeps, negative)

  gained = @heat_gained(:positive, next, positive) + @heat_gained(:negative, next, negative)
  heating = Size.of(@heating + gained) else panic("no table is long enough to heat so much")
  Trap { voltages: next, positive, negative, heating }
}

// **Waiting does no harm.** Whatever a step has done, a copy of it loses and heats nothing more.
pub proof fn waiting_is_safe(trap: Trap, next: Voltages) {
  claim if trap.after(next) returns settled and settled.after(next) returns waited {
    waited.heating == settled.heating
      and loses_none(settled.positive, waited.positive)
      and loses_none(settled.negative, waited.negative)
  }

  if trap.after(next) returns settled and settled.after(next) returns waited {
    comes_to_rest(trap, :positive, next, settled)
    comes_to_rest(trap, :negative, next, settled)
    stays_at_rest(settled, :positive, waited.positive)
    stays_at_rest(settled, :negative, waited.negative)
  }
}

spec fn loses_none(before: Swarm, after: Swarm) -> Bool {
  every index, place in after.places {
    if place is :lost(_) { before.places.get(index) == some(place) }
  }
}

// Combines the particles that roll over the center, until one charge has none left there.
fn combine_pairs(edit one: Swarm, one_sweeps: Sweeps, edit other: Swarm, other_sweeps: Sweeps) {
  claim one.combined() - (old one).combined() == other.combined() - (old other).combined()
  claim is_combining(old one.places, one.places, one_sweeps)
  claim is_combining(old other.places, other.places, other_sweeps)
  claim one.combined() - (old one).combined()
    == min(crossing(old one.places, one_sweeps), crossing(old other.places, other_sweeps))

  while one.next_to_combine(one_sweeps) is some(first)
      and other.next_to_combine(other_sweeps) is some(second) {
    decreases crossing(one.places, one_sweeps)
    invariant one.combined() + crossing(one.places, one_sweeps)
      == (old one).combined() + crossing(old one.places, one_sweeps)
    invariant other.combined() + crossing(other.places, other_sweeps)
      == (old other).combined() + crossing(old other.places, other_sweeps)

    one.combine(first)
    other.combine(second)
  }
}

spec fn crosses(place: Place, sweeps: Sweeps) -> Bool {
  place is :trapped(ring) and sweeps[ring].covers(center)
}

spec fn crossing(places: [Place], sweeps: Sweeps) -> Int {
  places.count(place => crosses(place, sweeps))
}

// The only particles that have changed rolled over the center, and have combined. So have all that
// rolled over it from further left.
spec fn is_combining(before: [Place], after: [Place], sweeps: Sweeps) -> Bool {
  after.size == before.size and every index, place in before {
    after[index] == place
      or (after[index] is :combined
        and place is :trapped(ring)
        and sweeps[ring].covers(center)
        and every rival in after {
          if rival is :trapped(left) and left < ring { not sweeps[left].covers(center) }
        })
  }
}

// Each trapped particle gains the shake, and every volt that it falls.
fn Trap.heat_gained(self, charge: Charge, next: Voltages, after: Swarm) -> Size {
  require after.places.size == @swarm(charge).places.size
  proved require @rests_lowest(charge, next, after)
  claim result == @total_cost(charge, next, after, @swarm(charge).places.size)

  shake = landscape.shake(@voltages, next)
  var total = 0
  for index, place in @swarm(charge).places {
    invariant total == @total_cost(charge, next, after, index)

    if place is :trapped(from) {
      total += shake + fall(next, charge, from, after.places[index])
    }
  }

  total
}

fn fall(voltages: Voltages, charge: Charge, from: Ring, to: Place) -> Size {
  proved require if to is :trapped(ring) {
    height(voltages, charge, ring) <= height(voltages, charge, from)
  }

  start = height(voltages, charge, from)
  match to {
    :trapped(ring) => start - height(voltages, charge, ring)
    :combined => max(start - height(voltages, charge, center), 0)  // The center may be uphill.
    :lost(_) => 0
  }
}
