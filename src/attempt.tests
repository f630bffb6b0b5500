const lifted: Voltages = [0, 1, -1, 0, 0, 0, 1, -1, 0]
const opened: Voltages = [-1, 1, 0, 0, 0, 0, 0, -1, 1]
const flat: Voltages = [0; 9]

fn verdict(goal: Goal, steps: [Voltages]) -> Verdict {
  level = Level {
    title: "",
    hint: "",
    start: [0, 0, -2, 0, 0, 0, 2, 0, 0],
    positive: [0, 0, 12, 0, 0, 0, 0, 0, 0],
    negative: [0, 0, 0, 0, 0, 0, 9, 0, 0],
    goal,
    quick: [],
    gentle: [],
  }

  play(level, steps).verdict
}

test "the exact amount solves a level, and too few or too many don't" {
  // The three positives that are left over each fall a volt, to ring 8.
  expect verdict(:combine(9), []) == :unfinished
  expect verdict(:combine(9), [lifted, opened]) == :solved(Score { steps: 2, heating: 3 })
  expect verdict(:combine(10), [lifted, opened]) == :unfinished
  expect verdict(:combine(8), [lifted, opened, flat]) == :overshot(2)
}

test "pairs spoil a gathering only if they leave too few" {
  // Nine pairs combine, which leaves three positives and no negatives.
  expect verdict(:gather(:positive, 3), [lifted, opened]) == :unfinished
  expect verdict(:gather(:positive, 4), [lifted, opened]) == :overshot(2)
  expect verdict(:gather(:negative, 1), [lifted, opened]) == :overshot(2)
}

test "steps after the goal is met don't count" {
  expect verdict(:combine(9), [lifted, opened, flat]) == :solved(Score { steps: 2, heating: 3 })
}

test "a spill spoils the run, even if the amount is right" {
  expect verdict(:combine(9), [lifted, flat, opened]) == :spilled(2)
  expect verdict(:gather(:positive, 4), [[0, 0, -1, -1, -1, 0, 1, 0, 0]]) is :solved(_)
  expect verdict(:gather(:positive, 4), [lifted, [0, 0, -1, -1, -1, 0, 0, 0, 0]]) == :spilled(2)
  expect verdict(:gather(:negative, 4), [[0, 0, -1, -1, -1, 0, 1, 0, 0]]) == :unfinished
}

test "a step that both spills and overshoots counts as a spill" {
  level = Level {
    title: "",
    hint: "",
    start: opened,
    positive: [0, 0, 12, 0, 0, 0, 0, 0, 1],
    negative: [0, 0, 0, 0, 0, 0, 9, 0, 0],
    goal: :combine(8),
    quick: [],
    gentle: [],
  }

  run = play(level, [opened])
  expect run.traps[1].pairs() == 9 and run.verdict == :spilled(1)
}
