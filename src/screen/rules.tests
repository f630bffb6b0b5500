// The page has to describe the trap that the player gets, so its numbers are measured on that trap.
import extra/tui { Frame }
import ../counts { nobody }
import ../landscape { Charge, Voltages }
import ../player { screen_after }
import ../trap { Counts, Trap }
import ./profile

fn one_on(ring: Int) -> Counts {
  var counts = nobody
  counts[ring] = 1
  counts
}

// The most that a ring can jump without heating a cloud elsewhere.
fn free_jump() -> Int {
  before = Trap.new([0, -4, 0, 0, 0, 0, 0, 0, 0], one_on(1), nobody)
  [1, 2, 3, 4].count(volts => before.after([0, -4, 0, 0, 0, 0, 0, volts, 0]).heating == 0)
}

// The height of the lowest level floor that a cold cloud rolls off.
fn end_height() -> Int {
  [-4, -3, -2, -1, 0, 1, 2, 3, 4].first_where(volts => {
    flat: Voltages = [volts; 9]
    Trap.new(flat, one_on(4), nobody).after(flat).lost() > 0
  }) else panic("it never rolls off")
}

// The ring on which opposite clouds combine, counting from 1. In each trial the positive particle
// is held on one ring, and the negative one rolls over it and its neighbors.
fn combining_ring() -> Int {
  working = [2, 3, 4, 5, 6].filter(ring => {
    var walled: Voltages = [0; 9]
    (walled[ring - 2], walled[ring - 1], walled[ring + 1], walled[ring + 2]) = (-1, 1, 1, -1)
    Trap.new(walled, one_on(ring), one_on(ring)).after(walled).pairs() > 0
  })

  [ring] = working else panic("they combine on {working}")
  ring + 1
}

// How much of a fall of four volts is gone at the end of the step.
fn heat_shed() -> Int {
  pit: Voltages = [4, 0, -4, 4, 0, 0, 0, 0, 0]
  4 - Trap.new(pit, one_on(1), nobody).after(pit).positive.heat[2]
}

// If you change these words, change the plain model in model.tests to say the same.
test "the ? page gives the whole model, with the trap's own numbers" {
  page = """
    How the trap works
    The height of a positive cloud (●) is its ring's voltage, and that of a negative one (○) is the
    opposite. Both ends of the tube are at height {end_height()}. Each row of your table is one
    step, in five stages:
    1 Shake    The rings take their new voltages, and the clouds ride them. If any ring jumps more
               than {free_jump()} volt, every cloud gains heat: the largest jump, less
               {free_jump()}.
    2 Roll     Energy = height + heat. A cloud rolls both ways, over every ring that's no higher
               than its energy. If it gets onto an end of the tube, it's lost. Its path (····) is
               drawn 1 higher than its energy.
    3 Combine  Of the rest, any ● and ○ that roll over ring {combining_ring()} combine in pairs (✦),
               leftmost clouds first.
    4 Settle   From left to right, each particle stops on the lowest ring that it can reach. Ties go
               to the ring where fewest have stopped so far in this step, then the leftmost. Each
               volt that it falls becomes heat (~), and a merged cloud is as hot as its hottest part.
    5 Cool     Every cloud sheds {heat_shed()} heat.
    Your heating adds up every particle's shakes and falls, including a fall to ring
    {combining_ring()} to combine. A ring marked # is stuck, and rings with the same letter move
    together.
    Any key goes back
    """

  expect screen_after("?").words().list() == page.words().list()
}

test "by the profile's own scale, the dots are where the page says, for every energy" {
  (charge, energy) = (each(Charge.all), each(-4..=3))
  flat: Voltages = [charge.sign * energy; 9]
  before = if charge is :positive {
    Trap.new(flat, one_on(1), nobody)
  } else {
    Trap.new(flat, nobody, one_on(1))
  }

  var frame = Frame.new((80, profile.rows))
  profile.draw(edit frame, profile.Picture {
    before,
    after: before.after(flat),
    up: each(Charge.all),
  })

  drawing = frame.text()
  [dotted] = drawing.lines().filter(line => line.contains("·")) else panic("one row has dots")
  volts = dotted[..2].trim().to_int() else panic("that row is on the scale")
  offset = charge.sign * volts - energy
  page = screen_after("?").words().list().join(" ")
  expect page.contains(
    if offset == 0 { "its energy (····)" } else { "(····) is drawn {offset} higher" }
  )
}
