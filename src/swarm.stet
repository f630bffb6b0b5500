// All the particles of one charge. Each keeps its position in a list for the whole run, so that
// claims can follow it from one step to the next.
part proofs/swarm

import ./landscape { Charge, Heat, Ring, Side, Sweep, Voltages, center, height, ring_count }

// How much heat a cloud sheds in each step.
pub const cooling = 1

pub type Place = trapped(Ring) | combined | lost(Side)

// How the cloud on each ring rolls in one step.
pub type Sweeps = [Sweep; ring_count]

pub type Swarm {
  pub readonly places: List<Place>,
  // The particles on a ring make one cloud, and share one heat.
  pub readonly heat: [Heat; ring_count],
}

// Returns cold clouds of these sizes.
pub fn Swarm.new(counts: [u8; ring_count]) -> Swarm {
  claim result.places.size == counts.sum()
  claim result.is_start(counts)

  var places = List<Place>()
  for ring in 0..ring_count {
    invariant places.size == counts[..ring].sum()
    invariant every other in 0..ring_count {
      places.count(place => place == :trapped(other))
        == if other < ring { counts[other] } else { 0 }
    }

    places.grow_by(counts[ring], :trapped(ring))
  }

  Swarm { places, heat: [0; ring_count] }
}

// Every particle is trapped, and each ring has a cold cloud of the given size.
pub spec fn Swarm.is_start(self, counts: [u8; ring_count]) -> Bool {
  every place in @places { place is :trapped(_) } and every ring in 0..ring_count {
    @places.count(place => place == :trapped(ring)) == counts[ring] and @heat[ring] == 0
  }
}

pub spec fn Swarm.trapped(self) -> Int { @places.count(place => place is :trapped(_)) }
pub spec fn Swarm.combined(self) -> Int { @places.count(place => place is :combined) }

// The numbers that the player sees.
pub data Census { on_ring: [Size; ring_count], combined: Size, lost: Size }

pub fn Census.trapped(self) -> Int { @on_ring.sum() }

pub fn Swarm.census(self) -> Census {
  claim result.trapped() + result.combined + result.lost == @places.size
  claim every ring in 0..ring_count {
    result.on_ring[ring] == @places.count(place => place == :trapped(ring))
  }

  claim result.combined == @combined()
  claim result.lost == @places.count(place => place is :lost(_))

  var census = Census { on_ring: [0; ring_count], combined: 0, lost: 0 }
  for place in @places {
    match place {
      :trapped(ring) => census.on_ring[ring] += 1
      :combined => census.combined += 1
      :lost(_) => census.lost += 1
    }
  }

  census
}

// Loses every cloud that has a way out.
pub fn Swarm.spill(edit self, sweeps: Sweeps) {
  claim @places.size == old @places.size and @combined() == (old self).combined()
  claim every index, before in old @places {
    @places[index]
      == if before is :trapped(ring) and sweeps[ring].exit is some(side) {
        :lost(side)
      } else {
        before
      }
  }

  for edit place in @places {
    if place is :trapped(ring) and sweeps[ring].exit is some(side) { place = :lost(side) }
  }
}

// Returns a particle of the leftmost cloud that rolls over the center.
pub fn Swarm.next_to_combine(self, sweeps: Sweeps) -> Size? {
  claim if result is some(index) {
    index < @places.size and @places[index] is :trapped(ring) and sweeps[ring].covers(center)
  }

  claim every place in @places {
    if place is :trapped(ring) and sweeps[ring].covers(center) {
      result is some(index) and @places[index] is :trapped(leftmost) and leftmost <= ring
    }
  }

  for ring in 0..ring_count {
    if sweeps[ring].covers(center) and @places.find(:trapped(ring)) is some(index) { return index }
  }

  none
}

pub fn Swarm.combine(edit self, index: Size) {
  require index < @places.size

  @places[index] = :combined
}

// Trapped particles have stayed inside their sweeps, and the others haven't changed.
spec fn is_settling(before: [Place], after: [Place], sweeps: Sweeps) -> Bool {
  after.size == before.size and every index, place in before {
    if place is :trapped(from) {
      after[index] is :trapped(to) and sweeps[from].covers(to)
    } else {
      after[index] == place
    }
  }
}

// No ring of the sweep is lower than this one.
pub spec fn is_lowest(voltages: Voltages, charge: Charge, sweep: Sweep, ring: Ring) -> Bool {
  every other in 0..ring_count {
    if sweep.covers(other) {
      height(voltages, charge, ring) <= height(voltages, charge, other)
    }
  }
}

// Particles settle in the order of their rings, and then of their indexes.
spec fn is_earlier(before: [Place], other: Int, from: Int, index: Int) -> Bool {
  before.get(other) is some(:trapped(source))
    and (source < from or (source == from and other < index))
}

// How many have stopped on this ring by the turn of the particle at `index`, which is on `from`.
spec fn crowd(before: [Place], after: [Place], from: Int, index: Int, ring: Ring) -> Int {
  range_list(0, before.size).count(
    other => is_earlier(before, other, from, index) and after.get(other) == some(:trapped(ring))
  )
}

// In its turn, this particle's new ring was emptier than the rival, or as empty and no further
// right.
pub spec fn wins_tie(before: [Place], after: [Place], index: Int, rival: Ring) -> Bool {
  opaque

  before.get(index) is some(:trapped(from))
    and after.get(index) is some(:trapped(to))
    and (crowd(before, after, from, index, to), to)
      <= (crowd(before, after, from, index, rival), rival)
}

// Brings each trapped particle to rest, taking the clouds from left to right.
pub fn Swarm.settle(edit self, voltages: Voltages, charge: Charge, sweeps: Sweeps) {
  require every ring in 0..ring_count { sweeps[ring].covers(ring) }
  proved require every place in @places {
    if place is :trapped(ring) { sweeps[ring].energy < landscape.max_volts }
  }

  claim is_settling(old @places, @places, sweeps)
  claim @combined() == (old self).combined()
  claim every index, place in old @places {
    if place is :trapped(from) and @places[index] is :trapped(to) {
      is_lowest(voltages, charge, sweeps[from], to)
        and @heat[to] >= sweeps[from].energy - height(voltages, charge, to) - cooling
    }
  }

  claim every to in 0..ring_count {
    @heat[to] == 0 or any index, place in old @places {
      place is :trapped(from)
        and @places[index] == :trapped(to)
        and @heat[to] == sweeps[from].energy - height(voltages, charge, to) - cooling
    }
  }

  claim every index, place in old @places {
    every rival in 0..ring_count {
      if place is :trapped(from)
          and @places[index] is :trapped(to)
          and sweeps[from].covers(rival)
          and voltages[rival] == voltages[to] {
        wins_tie(old @places, @places, index, rival)
      }
    }
  }

  before = @places
  var crowds: [Size; ring_count] = [0; ring_count]
  @heat = [0; ring_count]

  // For each ring, the particle that has brought it the most heat so far.
  spec var hottest: [Size; ring_count] = [0; ring_count]
  proof starts_empty(voltages, sweeps, before)
  for from in 0..ring_count {
    invariant has_shared(voltages, sweeps, before, @places, crowds, from, 0)

    for index, place in before {
      invariant has_shared(voltages, sweeps, before, @places, crowds, from, index)
      invariant every ring in 0..ring_count {
        @heat[ring] == 0
          or (hottest[ring] < before.size
            and before[hottest[ring]] is :trapped(source)
            and (source < from or (source == from and hottest[ring] < index))
            and @places[hottest[ring]] == :trapped(ring)
            and @heat[ring] == sweeps[source].energy - height(voltages, charge, ring) - cooling)
      }

      proof skips_one(voltages, sweeps, before, @places, crowds, from, index)
      if place != :trapped(from) { continue }
      to = resting_ring(voltages, charge, sweeps[from], crowds)
      spec unsettled = @places
      spec earlier_crowds = crowds
      @places[index] = :trapped(to)
      crowds[to] += 1
      proof shares_one(
        voltages, sweeps, before, unsettled, @places, earlier_crowds, crowds, from, index, to,
      )
      heat = sweeps[from].energy - height(voltages, charge, to) - cooling
      spec hottest[to] = if heat > @heat[to] { index } else { hottest[to] }
      @heat[to] = max(@heat[to], heat)
    }

    proof ends_cloud(voltages, sweeps, before, @places, crowds, from)
  }
}

// Returns the lowest ring of the sweep. Like charges repel, so a tie goes to the emptiest ring, and
// after that to the leftmost.
fn resting_ring(
  voltages: Voltages,
  charge: Charge,
  sweep: Sweep,
  crowds: [Size; ring_count],
) -> Ring {
  require sweep.first <= sweep.last
  claim sweep.covers(result) and is_lowest(voltages, charge, sweep, result)
  claim every rival in 0..ring_count {
    if sweep.covers(rival) and voltages[rival] == voltages[result] {
      (crowds[result], result) <= (crowds[rival], rival)
    }
  }

  var best = sweep.first
  for ring in sweep.first..=sweep.last {
    if (height(voltages, charge, ring), crowds[ring])
        < (height(voltages, charge, best), crowds[best]) {
      best = ring
    }
  }

  best
}
