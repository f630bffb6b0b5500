// A plain version of the model, written from its description for the player. It counts clouds where
// the real code follows particles, and calls none of that code.
import ./counts { Few }
import ./landscape { Charge, Voltages }
import ./trap { Counts, Trap }

pub data Cloud { ring: Int, sign: Int, count: Int, heat: Int }

// How one cloud rolled. `exit` is the end that it left by.
pub data Roll { sign: Int, count: Int, energy: Int, rings: List<Int>, exit: Int? }

pub data Model {
  voltages: Voltages,
  clouds: List<Cloud>,
  pairs: Int = 0,
  heating: Int = 0,
  spills: List<Roll> = [],
  // What happened in the last step.
  shake: Int = 0,
  rolls: List<Roll> = [],
}

pub fn Model.new(voltages: Voltages, positive: Counts, negative: Counts) -> Model {
  var clouds = List<Cloud>()
  for ring in 0..9 {
    clouds.push(Cloud { ring, sign: 1, count: positive[ring], heat: 0 })
    clouds.push(Cloud { ring, sign: -1, count: negative[ring], heat: 0 })
  }

  Model { voltages, clouds: clouds.filter(cloud => cloud.count > 0) }
}

pub fn Model.trapped(self, sign: Int) -> Int {
  @clouds.filter(cloud => cloud.sign == sign).sum(cloud => cloud.count)
}

pub fn Model.lost(self, sign: Int) -> Int {
  @spills.filter(roll => roll.sign == sign).sum(roll => roll.count)
}

// Rings -1 and 9 are the grounded ends.
fn Model.height(self, cloud: Cloud, ring: Int) -> Int {
  if 0 <= ring <= 8 { cloud.sign * @voltages[ring] } else { 0 }
}

fn Model.energy(self, cloud: Cloud) -> Int { @height(cloud, cloud.ring) + cloud.heat }

fn Model.reaches(self, cloud: Cloud, goal: Int) -> Bool {
  for ring in min(cloud.ring, goal)..=max(cloud.ring, goal) {
    if @height(cloud, ring) > @energy(cloud) { return false }
  }

  true
}

pub fn Model.count(self, sign: Int, ring: Int) -> Int {
  @clouds.filter(cloud => cloud.sign == sign and cloud.ring == ring).sum(cloud => cloud.count)
}

fn Model.roll(self, cloud: Cloud) -> Roll {
  Roll {
    sign: cloud.sign,
    count: cloud.count,
    energy: @energy(cloud),
    rings: List.filled_by(9, ring => ring).filter(ring => @reaches(cloud, ring)),
    exit: [-1, 9].first_where(end => @reaches(cloud, end)),
  }
}

pub fn Model.step(edit self, next: Voltages) {
  var shake = 0
  for ring in 0..9 { shake = max(shake, (next[ring] - @voltages[ring]).abs() - 1) }
  @voltages = next
  @shake = shake
  @rolls.clear()

  var held = List<Cloud>()
  for cold in copy @clouds {
    cloud = Cloud { ..cold, heat: cold.heat + shake }
    @heating += shake * cloud.count
    roll = @roll(cloud)
    @rolls.push(roll)
    if roll.exit is none { held.push(cloud) } else { @spills.push(roll) }
  }

  crossing = [1, -1].map(
    sign => held
      .filter(cloud => cloud.sign == sign and @reaches(cloud, 4))
      .sum(cloud => cloud.count)
  )
  pairs = min(crossing[0], crossing[1])
  @pairs += pairs
  @clouds.clear()
  for sign in [1, -1] {
    var unpaired = pairs
    for cloud in held.filter(each => each.sign == sign).sorted_by(each => each.ring) {
      paired = if @reaches(cloud, 4) { min(unpaired, cloud.count) } else { 0 }
      unpaired -= paired
      @heating += paired * max(@height(cloud, cloud.ring) - @height(cloud, 4), 0)
      for _ in paired..cloud.count { @settle_one(cloud) }
    }
  }
}

fn Model.settle_one(edit self, cloud: Cloud) {
  reached = List.filled_by(9, ring => ring).filter(ring => @reaches(cloud, ring))
  ring = reached.sorted_by(each => (@height(cloud, each), @count(cloud.sign, each), each))[0]
  fall = @height(cloud, cloud.ring) - @height(cloud, ring)
  @heating += fall
  heat = max(cloud.heat + fall - 1, 0)
  if @clouds.find_where(each => each.ring == ring and each.sign == cloud.sign) is some(index) {
    @clouds[index].count += 1
    @clouds[index].heat = max(@clouds[index].heat, heat)
  } else {
    @clouds.push(Cloud { ring, sign: cloud.sign, count: 1, heat })
  }
}

fn expect_same(real: Trap, model: Model) {
  expect real.heating == model.heating
  for charge in Charge.all {
    census = real.swarm(charge).census()
    expect census.combined == model.pairs and census.lost == model.lost(charge.sign)
    for ring in 0..9 {
      expect census.on_ring[ring] == model.count(charge.sign, ring)
    }
  }

  for cloud in model.clouds {
    expect real.swarm(if cloud.sign > 0 { :positive } else { :negative }).heat[cloud.ring]
      == cloud.heat
  }
}

type Low = Int where -2 <= it <= 2

// Most landscapes spill everything at once, so these have a wall for each charge at both ends.
fn walled(middle: [Low; 5]) -> Voltages {
  [-4, 4, middle[0], middle[1], middle[2], middle[3], middle[4], 4, -4]
}

fn compare(start: Voltages, positive: Few, negative: Few, steps: [Voltages]) {
  var real = Trap.new(start, positive, negative)
  var model = Model.new(start, positive, negative)
  for next in steps {
    real = real.after(next)
    model.step(next)
    expect_same(real, model)
  }
}

test "the trap agrees with the plain model" (
  start: Voltages,
  positive: Few,
  negative: Few,
  steps: List<Voltages>,
) {
  compare(start, positive, negative, [start] + steps)
}

test "the trap agrees with the plain model between high walls" (
  positive: Few,
  negative: Few,
  steps: List<[Low; 5]>,
) {
  compare(walled([0; 5]), positive, negative, steps.map(walled))
}
