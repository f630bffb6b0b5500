// The hills and valleys that the rings make, and how far a particle can roll among them.

pub const ring_count = 9
pub const center = 4
pub const max_volts = 4

// Rings count from 0 here, and from 1 on the screen.
pub type Ring = Int where 0 <= it < ring_count
pub type Volts = Int where -max_volts <= it <= max_volts
pub type Voltages = [Volts; ring_count]

// A cloud with any more heat would cross every hill, and no shake is larger either.
pub type Heat = Int where 0 <= it < 2 * max_volts

// A height, a cloud's heat and a shake, added up.
pub type Energy = Int where -max_volts <= it < 5 * max_volts

pub table Charge | sign: Int {
  positive       | 1
  negative       | -1
}

pub type Side = left | right

// Negative particles see the landscape upside down.
pub fn height(voltages: Voltages, charge: Charge, ring: Ring) -> Volts {
  claim result == if charge is :positive { voltages[ring] } else { -voltages[ring] }

  charge.sign * voltages[ring]
}

// Both ends of the tube are grounded.
pub const end_height = 0

// The rings that a cloud rolls over in one step. `exit` is the end that it spills from, if any.
pub data Sweep { energy: Energy, first: Ring, last: Ring, exit: Side? }

pub fn Sweep.covers(self, ring: Ring) -> Bool { @first <= ring <= @last }

// No ring from `a` to `b`, in either direction, is too high for this energy.
pub spec fn is_clear(voltages: Voltages, charge: Charge, energy: Int, a: Ring, b: Ring) -> Bool {
  every ring in 0..ring_count {
    if a <= ring <= b or b <= ring <= a { height(voltages, charge, ring) <= energy }
  }
}

pub spec fn can_leave(
  voltages: Voltages,
  charge: Charge,
  energy: Int,
  from: Ring,
  by_side: Side,
) -> Bool {
  energy >= 0 and is_clear(voltages, charge, energy, from, if by_side is :left { 0 } else { 8 })
}

// The sweep has just the rings that this energy can get to, and an exit if there's a way out.
// If there are two, it's the left one.
pub spec fn is_sweep(
  rolled: Sweep,
  voltages: Voltages,
  charge: Charge,
  from: Ring,
  energy: Int,
) -> Bool {
  rolled.energy == energy
    and every ring in 0..ring_count {
      rolled.covers(ring) == is_clear(voltages, charge, energy, from, ring)
    }
    and match rolled.exit {
      some(:left) => can_leave(voltages, charge, energy, from, :left)
      some(:right) => can_leave(voltages, charge, energy, from, :right)
        and not can_leave(voltages, charge, energy, from, :left)
      none => every side: Side { not can_leave(voltages, charge, energy, from, side) }
    }
}

// Rolls a cloud both ways from its ring, until it meets a hill that's higher than its energy.
pub fn sweep(voltages: Voltages, charge: Charge, from: Ring, heat: Size) -> Sweep {
  require heat < 4 * max_volts
  claim is_sweep(result, voltages, charge, from, height(voltages, charge, from) + heat)

  energy = height(voltages, charge, from) + heat
  var first: Ring = from, last: Ring = from
  while first > 0 and height(voltages, charge, first - 1) <= energy { first -= 1 }
  while last < ring_count - 1 and height(voltages, charge, last + 1) <= energy { last += 1 }

  exit: Side? = if energy < end_height {
    none
  } else if first == 0 {
    :left
  } else if last == ring_count - 1 {
    :right
  } else {
    none
  }

  Sweep { energy, first, last, exit }
}

// The heat that every cloud gains when the rings change. A ring can move one volt for free.
pub fn shake(before: Voltages, after: Voltages) -> Heat {
  claim every ring in 0..ring_count { (after[ring] - before[ring]).abs() <= result + 1 }
  claim result == 0
    or any ring in 0..ring_count { (after[ring] - before[ring]).abs() == result + 1 }

  var largest_jump = 1
  for ring in 0..ring_count {
    largest_jump = max(largest_jump, (after[ring] - before[ring]).abs())
  }

  largest_jump - 1
}
