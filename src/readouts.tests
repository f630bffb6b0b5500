// Compares what the player reads with the plain model, at each step of a table. It takes nothing
// from the code that draws.
import random
import ./landscape { Voltages }
import ./level { Goal, Level }
import ./levels
import ./model { Model, Roll }
import ./player { Player, keys_for, screen_after }

// Where things are on a screen of 80 by 24.
const side_column = 58
const first_table_line = 13
const status_line = 19

// The plain model at the start, and after each step.
data Run { level: Level, states: List<Model> }

fn Run.new(level: Level, steps: [Voltages]) -> Run {
  var state = Model.new(level.start, level.positive, level.negative)
  var states: List<Model> = [state]
  for voltages in steps {
    state.step(voltages)
    states.push(state)
  }

  Run { level, states }
}

fn Run.solved_at(self) -> Size? {
  @states.find_where(
    state => state.spills.is_empty() and match @level.goal {
      :gather(charge, amount) => state.count(charge.sign, 4) == amount
      :combine(pairs) => state.pairs == pairs
    }
  )
}

fn Run.new_pairs(self, row: Size) -> Int {
  if row == 0 { 0 } else { @states[row].pairs - @states[row - 1].pairs }
}

fn Run.status(self) -> Text {
  if @solved_at() is some(step) {
    return "Solved in {step.with_noun("step", "steps")}, with heating {@states[step].heating}."
  }

  for step, state in @states {
    if not state.spills.is_empty() { return "A cloud spills in step {step}." }
    has_too_many = match @level.goal {
      :gather(charge, amount) => state.trapped(charge.sign) < amount
      :combine(pairs) => state.pairs > pairs
    }

    if has_too_many { return "Too many combine in step {step}." }
  }

  "Not solved yet."
}

fn goal_line(goal: Goal) -> Text {
  match goal {
    :gather(:positive, amount) => "Get exactly {amount} positives onto ring 5, and lose none"
    :gather(:negative, amount) => "Get exactly {amount} negatives onto ring 5, and lose none"
    :combine(pairs) => "Combine exactly {pairs} pairs on ring 5, and lose none"
  }
}

fn dot(sign: Int) -> Str {
  if sign > 0 { "●" } else { "○" }
}

fn signed(number: Int) -> Text {
  if number > 0 { "+{number}" } else { "{number}" }
}

// Returns a line's text from one column up to another, with blanks where the line has ended.
fn cut(line: Str, from: Size, to: Size) -> Text {
  line.pad_end(80).char_list()[from..to].map(char => "{char}").join("")
}

// Returns the words in those columns, with one space between them.
fn words(line: Str, from: Size, to: Size = 80) -> Text {
  cut(line, from, to).words().list().join(" ")
}

fn expect_counts(lines: [Str], run: Run, row: Size) {
  state = run.states[row]
  (positive, negative) = (run.level.positive.sum(n => Int(n)), run.level.negative.sum(n => Int(n)))
  expect lines[1..5].map(line => words(line, side_column)) == [
    "start {positive}● {negative}○",
    "trapped {state.trapped(1)} {state.trapped(-1)}",
    "combined {state.pairs} {state.pairs}",
    "lost {state.lost(1)} {state.lost(-1)}",
  ]
}

// Clouds that rolled alike share a line.
fn roll_line(roll: Roll, all: [Roll]) -> Text {
  count = all.filter(other => Roll { ..other, count: roll.count } == roll).sum(other => other.count)
  (first, last) = (roll.rings[0] + 1, roll.rings[roll.rings.size - 1] + 1)
  stretch = if roll.exit is not none {
    "spills"
  } else if first == last {
    "{first}"
  } else {
    "{first}-{last}"
  }

  "{count}{dot(roll.sign)} {signed(roll.energy)} {stretch}"
}

fn expect_rolls(lines: [Str], rolls: [Roll]) {
  groups = Set.of(rolls.map(roll => Roll { ..roll, count: 0 })).keys()
  expected = groups.map(roll => roll_line(roll, rolls))
  shown = lines[7..12].map(line => words(line, side_column)).filter(line => not line.is_empty())
  if expected.size <= 5 {
    expect shown.sorted() == expected.sorted()
  } else {
    expect shown[4] == "and {expected.size - 4} more" and shown[..4].all(line => expected.has(line))
    expect shown.count(line => line.ends_with("spills"))
      == min(groups.count(roll => roll.exit is not none), 4)
  }
}

fn expect_table_row(line: Str, run: Run, row: Size) {
  state = run.states[row]
  var expected: List<Text> = [if row == 0 { "start" } else { "{row}" }]
  for ring, volts in state.voltages {
    expected.push(
      signed(volts)
        + [1, -1].filter(sign => state.count(sign, ring) > 0).map(sign => dot(sign)).join("")
    )
  }

  if row > 0 {
    expected.push("{state.shake} {state.heating - run.states[row - 1].heating}")
    lost = state.rolls.filter(roll => roll.exit is not none).sum(roll => roll.count)
    if run.solved_at() == row {
      expected.push("solved")
    } else if lost > 0 {
      expected.push("{lost} lost")
    } else if run.new_pairs(row) > 0 {
      expected.push(run.new_pairs(row).with_noun("pair", "pairs"))
    }
  }

  expect words(line.replace("▲", " ").replace("▼", " "), 0) == expected.join(" ")
}

// What the profile has over a ring, level with this voltage. Rings -1 and 9 are the ends.
fn profile_cell(run: Run, row: Size, ring: Int, volts: Int) -> Text {
  state = run.states[row]
  is_end = ring == -1 or ring == 9
  floor = if is_end { 0 } else { state.voltages[ring] }
  leaving = state.rolls.filter(roll => roll.exit == ring)
  if volts == floor {
    if is_end {
      return if leaving.is_empty() { "╌╌╌╌" } else { "lost" }
    }

    return if ring == 4 and run.new_pairs(row) > 0 {
      label(run.new_pairs(row), "✦")
    } else {
      "────"
    }
  }

  // Positive clouds are just above the line, and negative ones just below.
  sign = volts - floor
  lost = leaving.filter(roll => roll.sign == sign).sum(roll => roll.count)
  count = lost + state.count(sign, ring)
  if count > 0 { return label(count, dot(sign)) }

  is_dotted = state.rolls.any(
    roll => volts == roll.sign * min(roll.energy + 1, 5)
      and (roll.rings.has(ring) or roll.exit == ring)
  )
  margin = if is_dotted { "·" } else { " " }
  if state.clouds.first_where(cloud => cloud.ring == ring and volts == floor + 2 * cloud.sign)
        is some(cloud)
      and cloud.heat > 0 {
    return "{margin}~{cloud.heat}{margin}"
  }

  if ring == 4 and not is_dotted { " ╎╎ " } else { margin.repeat(4) }
}

fn label(count: Int, mark: Str) -> Text { "{count}".pad_start(2) + "{mark} " }

// `up` is 1 if higher voltages are higher on the screen, and -1 if it's flipped.
fn expect_profile(lines: [Str], run: Run, row: Size, up: Int) {
  for volts in -5..=5 {
    line = lines[6 - up * volts]
    expect words(line, 0, 4) == if volts.abs() == 5 { "" } else { signed(volts) }
    for ring in -1..=9 {
      expect cut(line, 9 + 5 * ring, 13 + 5 * ring) == profile_cell(run, row, ring, volts)
    }
  }
}

// Types these keys on a level, and then walks down its table, comparing each screen.
fn expect_model(index: Size, keys: Str) {
  var player = Player.after("n".repeat(index) + keys)
  run = Run.new(levels.all[index], player.app.sheet().steps)
  _ = player.press("k".repeat(run.states.size))
  for row in 0..run.states.size {
    screen = player.press(if row == 0 { "" } else { "j" })
    lines = screen.lines()
    expect words(lines[0], 0) == "{index + 1}. {run.level.title} {goal_line(run.level.goal)}"
    expect lines[status_line].starts_with(run.status())
    expect_counts(lines, run, row)
    expect_rolls(lines, run.states[row].rolls)
    expect_profile(lines, run, row, 1)
    expect_profile(player.press("f").lines(), run, row, -1)
    _ = player.press("f")

    name = if row == 0 { "start" } else { "{row}" }
    line = lines[first_table_line..status_line].first_where(each => words(each, 0, 6) == name)
      else panic("the cursor's row isn't shown")
    expect_table_row(line, run, row)
  }
}

test "the screen gives the model's numbers for every stored solution" {
  expect_model(each(0..levels.all.size), each("s", "ss"))
}

test "the screen gives the model's numbers when too many combine" {
  expect Run.new(levels.all[7], levels.all[6].gentle).status() == "Too many combine in step 2."
  expect_model(7, keys_for(levels.all[6].gentle))
}

// Most tables spill everything at once, so these are solutions with slips in them.
test "the screen gives the model's numbers for tables that go wrong" (seed: u64) {
  var rng = random.new(seed)
  index = rng.below(levels.all.size)
  level = levels.all[index]
  var keys = keys_for(if rng.below(2) == 0 { level.quick } else { level.gentle })
  for _ in 0..rng.below(30) { keys.push("++--hhhlllkj\r".bytes[rng.below(13)]) }
  expect_model(index, keys + "h")  // The last key clears any refusal from the status line.
}

test "the screen gives the model's numbers when both charges spill, by both ends" {
  expect_model(14, keys_for([
    each([0; 9], [0, 0, 0, 0, 4, 0, 0, 0, 0], [0, 0, 0, 4, 0, -4, 0, 0, 0]),
  ]))
}

test "the table's heading marks the center, stuck rings and shared supplies" {
  expect screen_after("nnnn")
    .contains("ring    1    2    3    4#  [5]   6    7    8    9       shake heating")
  expect screen_after("n".repeat(9)).contains("ring    1a   2b   3c   4d  [5]   6d   7c   8b   9a ")
}

test "when there are too many clouds to list, one that spills isn't left out" {
  steps: List<Voltages> = [[-2, 2, -1, 0, 0, 0, 1, -1, 1], [-1, 1, -1, 0, 0, 0, 1, -1, 0]]
  rolls = Run.new(levels.all[14], steps).states[2].rolls
  expect rolls.size == 6 and rolls.count(roll => roll.exit is not none) == 1
  expect_model(14, keys_for(steps))
}
