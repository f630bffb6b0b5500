// The lemmas behind the claim on ties.
part of swarm

// Up to the turn of the particle at `index` on `from`, the crowds are counted and each tie is fair.
spec fn has_shared(
  voltages: Voltages,
  sweeps: Sweeps,
  before: [Place],
  after: [Place],
  crowds: [Size; ring_count],
  from: Int,
  index: Int,
) -> Bool {
  opaque

  after.size == before.size
    and every ring in 0..ring_count { crowds[ring] == crowd(before, after, from, index, ring) }
    and every other, place in before {
      every rival in 0..ring_count {
        if is_earlier(before, other, from, index)
            and place is :trapped(source)
            and after[other] is :trapped(to)
            and sweeps[source].covers(rival)
            and voltages[rival] == voltages[to] {
          wins_tie(before, after, other, rival)
        }
      }
    }
}

proof fn starts_empty(voltages: Voltages, sweeps: Sweeps, before: [Place]) {
  claim has_shared(voltages, sweeps, before, before, [0; ring_count], 0, 0)
}

proof fn same_crowd(
  before: [Place],
  one: [Place],
  from: Int,
  index: Int,
  two: [Place],
  next_from: Int,
  next_index: Int,
) {
  require every other in 0..before.size {
    is_earlier(before, other, from, index) == is_earlier(before, other, next_from, next_index)
      and (not is_earlier(before, other, from, index) or one.get(other) == two.get(other))
  }

  claim every ring in 0..ring_count {
    crowd(before, one, from, index, ring) == crowd(before, two, next_from, next_index, ring)
  }
}

proof fn skips_one(
  voltages: Voltages,
  sweeps: Sweeps,
  before: [Place],
  after: [Place],
  crowds: [Size; ring_count],
  from: Ring,
  index: Size,
) {
  require index < before.size and has_shared(voltages, sweeps, before, after, crowds, from, index)
  claim if before[index] != :trapped(from) {
    has_shared(voltages, sweeps, before, after, crowds, from, index + 1)
  }
}

proof fn ends_cloud(
  voltages: Voltages,
  sweeps: Sweeps,
  before: [Place],
  after: [Place],
  crowds: [Size; ring_count],
  from: Ring,
) {
  require has_shared(voltages, sweeps, before, after, crowds, from, before.size)
  claim has_shared(voltages, sweeps, before, after, crowds, from + 1, 0)
}

proof fn shares_one(
  voltages: Voltages,
  sweeps: Sweeps,
  before: [Place],
  now: [Place],
  next: [Place],
  crowds: [Size; ring_count],
  next_crowds: [Size; ring_count],
  from: Ring,
  index: Size,
  to: Ring,
) {
  require index < before.size and before[index] == :trapped(from)
  require has_shared(voltages, sweeps, before, now, crowds, from, index)
  require now.size == before.size and next == now.with_item_at(index, :trapped(to))
  require every ring in 0..ring_count { next_crowds[ring] == crowds[ring] + Int(ring == to) }
  require every rival in 0..ring_count {
    if sweeps[from].covers(rival) and voltages[rival] == voltages[to] {
      (crowds[to], to) <= (crowds[rival], rival)
    }
  }

  claim has_shared(voltages, sweeps, before, next, next_crowds, from, index + 1)

  same_crowd(before, now, from, index, next, from, index)
  prove every ring in 0..ring_count {
    next_crowds[ring] == crowd(before, next, from, index + 1, ring)
  } by {
    count_differs_at(
      range_list(0, before.size),
      index,
      other => is_earlier(before, other, from, index) and next.get(other) == some(:trapped(ring)),
      other => is_earlier(before, other, from, index + 1)
        and next.get(other) == some(:trapped(ring)),
    )
  }

  prove every other in 0..before.size {
    if is_earlier(before, other, from, index) {
      every rival in 0..ring_count {
        wins_tie(before, next, other, rival) == wins_tie(before, now, other, rival)
      }
    }
  } by {
    if is_earlier(before, other, from, index) and before[other] is :trapped(source) {
      same_crowd(before, now, source, other, next, source, other)
    }
  }
}

// Particles that spill or combine before the rest settle make no difference to a tie.
pub proof fn ties_ignore_the_gone(before: [Place], held: [Place], after: [Place]) {
  require held.size == before.size and after.size == before.size
  require every index, place in after {
    if place is :trapped(_) { held[index] == before[index] }
  }

  claim every index in 0..before.size {
    every rival in 0..ring_count {
      wins_tie(before, after, index, rival) == wins_tie(held, after, index, rival)
    }
  }
}
