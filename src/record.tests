import ./levels

test "a record is cut after the step that solves the level" {
  level = levels.all[0]
  expect Record.of(level, level.gentle + [[0; 9]])
    == Record { steps: level.gentle, score: Score { steps: 2, heating: 8 } }
  expect Record.of(level, level.gentle[..each(0, 1)]) is none
}

// Offers tables with these steps and heatings in turn, and returns the positions of the records.
fn winners(scores: [(Size, Size)]) -> (Int, Int) {
  var records: Records? = none
  for index, (steps, heating) in scores {
    new = Record { steps: List.filled(index, [0; 9]), score: Score { steps, heating } }
    keep_better(edit records, new)
  }

  kept = records else panic("nothing was kept")
  (kept.fewest_steps.steps.size, kept.least_heating.steps.size)
}

test winners {
  [(2, 8)]                  => (0, 0)
  [(2, 8), (1, 12)]         => (1, 0)
  [(1, 12), (2, 8)]         => (0, 1)
  [(2, 8), (2, 7)]          => (1, 1)
  [(2, 8), (1, 8)]          => (1, 1)
  [(2, 8), (2, 8)]          => (0, 0)
  [(2, 8), (2, 9), (3, 8)]  => (0, 0)
  [(1, 24), (3, 8), (2, 9)] => (0, 1)
}
