import ./counts { Few, nobody }

const left_valley: Voltages = [0, 0, -1, 0, 0, 0, 0, 0, 0]

fn twelve_positive() -> Trap { Trap.new(left_valley, [0, 0, 12, 0, 0, 0, 0, 0, 0], nobody) }

fn clouds(trap: Trap, charge: Charge) -> [Size; ring_count] { trap.swarm(charge).census().on_ring }

test "a cloud spreads over a wider floor without heating" {
  trap = twelve_positive().after([0, 0, -1, -1, -1, 0, 0, 0, 0])
  expect clouds(trap, :positive) == [0, 0, 4, 4, 4, 0, 0, 0, 0] and trap.heating == 0
}

test "odd particles go to the left, and stay there" {
  wide: Voltages = [0, 0, -1, -1, -1, -1, -1, 0, 0]
  trap = twelve_positive().after(wide)
  expect clouds(trap, :positive) == [0, 0, 3, 3, 2, 2, 2, 0, 0]
  expect trap.after(wide).positive.census() == trap.positive.census()
}

test "a falling cloud makes room for one that rests on its left, but not on its right" {
  valleys: Voltages = [0, 0, 1, -1, 0, -1, 1, 0, 0]
  expect clouds(Trap.new(valleys, [0, 0, 0, 4, 8, 0, 0, 0, 0], nobody).after(valleys), :positive)
    == [0, 0, 0, 6, 0, 6, 0, 0, 0]
  expect clouds(Trap.new(valleys, [0, 0, 0, 0, 8, 4, 0, 0, 0], nobody).after(valleys), :positive)
    == [0, 0, 0, 4, 0, 8, 0, 0, 0]
}

test "a hill that rises under a cloud splits it, and one valley merges it again" {
  deep = Trap.new([0, -2, -2, -2, 0, 0, 0, 0, 0], [0, 0, 12, 0, 0, 0, 0, 0, 0], nobody)
  halves = deep.after([0, -2, -1, -2, 0, 0, 0, 0, 0])
  expect clouds(halves, :positive) == [0, 6, 0, 6, 0, 0, 0, 0, 0] and halves.heating == 12
  whole = halves.after([0, -1, -2, -1, 0, 0, 0, 0, 0])
  expect clouds(whole, :positive) == [0, 0, 12, 0, 0, 0, 0, 0, 0] and whole.heating == 24
}

test "a shake and a fall heat a cloud, which then cools by one in each step" {
  pit: Voltages = [0, 0, -2, -4, 0, 0, 0, 0, 0]
  shaken = Trap.new([0, 0, -2, -2, 0, 0, 0, 0, 0], [0, 0, 5, 0, 0, 0, 0, 0, 0], nobody).after(pit)
  expect shaken.heating == 5 * (1 + 2) and shaken.positive.heat[3] == 2
  expect shaken.after(pit).positive.heat[3] == 1 and shaken.after(pit).heating == 15
}

test "a shake spills a cloud from a shallow valley" {
  trap = twelve_positive().after([0, 0, -1, 0, 0, 0, 0, 0, 2])
  expect trap.positive.places.all(place => place == :lost(:left))
}

test "opposite clouds combine in pairs at the center, and the rest settle" {
  walled: Voltages = [-1, 1, 0, 0, 0, 0, 0, 1, -1]
  trap = Trap.new(walled, [0, 0, 12, 0, 0, 0, 0, 0, 0], [0, 0, 0, 0, 0, 0, 7, 0, 0]).after(walled)
  expect trap.positive.census().combined == 7 and trap.negative.census().combined == 7
  expect clouds(trap, :positive) == [0, 0, 1, 1, 1, 1, 1, 0, 0]
}

test "away from the center, opposite clouds share a ring without combining" {
  ramp: Voltages = [3, 2, 1, 4, 0, 0, 0, 0, 0]
  trap = Trap.new(ramp, [0, 3, 0, 0, 0, 0, 0, 0, 0], [0, 3, 0, 0, 0, 0, 0, 0, 0]).after(ramp)
  expect clouds(trap, :positive) == [0, 0, 3, 0, 0, 0, 0, 0, 0]
  expect clouds(trap, :negative) == [3, 0, 0, 0, 0, 0, 0, 0, 0]
}

test "clouds that are on their way out don't combine" {
  flat: Voltages = [0; ring_count]
  both: Counts = [0, 0, 0, 0, 6, 0, 0, 0, 0]
  trap = Trap.new(flat, both, both).after(flat)
  expect trap.positive.census().lost == 6 and trap.negative.census().lost == 6
}

test "once the clouds have settled, waiting never spills or heats them" (
  start: Voltages,
  next: Voltages,
  positive: Few,
  negative: Few,
) {
  settled = Trap.new(start, positive, negative).after(if each(true, false) { start } else { next })
  waited = settled.after(settled.voltages)
  expect waited.lost() == settled.lost() and waited.heating == settled.heating
}
