test "both stored sequences solve their level at their last step, within its wiring" {
  level = all[each(0..all.size)]
  steps = if each(true, false) { level.quick } else { level.gentle }
  expect attempt.play(level, steps).verdict is :solved(score) and score.steps == steps.size
  expect level.allows(level.start) and steps.all(voltages => level.allows(voltages))
}

test "the quick sequence is no longer than the gentle one, and the gentle one no hotter" {
  level = all[each(0..all.size)]
  par = attempt.par(level)
  expect par.steps <= level.gentle.size
  expect attempt.play(level, level.quick).verdict is :solved(quick) and par.heating <= quick.heating
}

test "every level starts unsolved and at rest" {
  level = all[each(0..all.size)]
  waited = attempt.play(level, [level.start])
  expect waited.verdict == :unfinished and waited.traps[1].heating == 0
  expect waited.traps[1].positive.census() == waited.traps[0].positive.census()
  expect waited.traps[1].negative.census() == waited.traps[0].negative.census()
}

test "the pars are as they were designed" {
  expect pars.map(par => par.steps) == [1, 1, 1, 1, 1, 1, 1, 2, 1, 2, 2, 2, 4, 3, 6]
  expect pars.map(par => par.heating) == [8, 9, 10, 2, 9, 18, 0, 0, 0, 0, 2, 2, 4, 56, 4]
}
