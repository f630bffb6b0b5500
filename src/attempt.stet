// Plays a table of voltages on a level, and judges it.
import ./landscape { Voltages }
import ./level { Goal, Level, has_everything }
import ./swarm { Census }
import ./trap { Trap }

pub data Score { steps: Size, heating: Size }

pub type Verdict =
  | unfinished
  | solved(Score)
  | spilled(step: Size)   // the first step that lost a particle
  | overshot(step: Size)  // the first step after which too many have combined

// `traps` has the start, and then the trap after each step.
pub data Attempt { traps: List<Trap>, verdict: Verdict }

pub fn play(level: Level, steps: [Voltages]) -> Attempt {
  claim terminates
  claim result.traps.size == steps.size + 1 and result.traps[0] == level.trap()
  claim every done, voltages in steps {
    result.traps[done + 1] == result.traps[done].after(voltages)
  }

  // **A run starts as its level says:** with its voltages, and cold clouds on their own rings.
  claim result.traps[0].voltages == level.start and result.traps[0].heating == 0
  claim result.traps[0].positive.is_start(level.positive)
  claim result.traps[0].negative.is_start(level.negative)

  // **Everything adds up,** after every step and for each charge.
  claim every trap in result.traps {
    adds_up(trap.positive.census(), level.positive.sum())
      and adds_up(trap.negative.census(), level.negative.sum())
  }

  // **Solved means that the goal is met.**
  claim (result.verdict is :solved(_)) == result.traps.any(trap => level.goal.is_met(trap))

  // **The verdict names the right step.**
  claim is_fair(result.verdict, level.goal, result.traps)

  // **A run that has lost a particle is never solved later.**
  claim if result.verdict is :solved(score) {
    every step, trap in result.traps {
      if step <= score.steps { has_everything(trap) }
    }
  }

  // **"Not solved yet" is never said of a run that has used up what its goal needs,** and "too
  // many" is never said of one that hasn't.
  claim if result.verdict is :unfinished and has_enough(level.goal, result.traps[0]) {
    every trap in result.traps { has_enough(level.goal, trap) }
  }

  claim if result.verdict is :overshot(step) { not has_enough(level.goal, result.traps[step]) }

  var traps: List<Trap> = [level.trap()]
  for done, voltages in steps {
    invariant traps.size == done + 1 and traps[0] == level.trap()
    invariant every earlier in 0..done {
      traps[earlier + 1] == traps[earlier].after(steps[earlier])
    }

    invariant every trap in traps {
      trap.positive.places.size == level.positive.sum()
        and trap.negative.places.size == level.negative.sum()
    }

    invariant every earlier, trap in traps {
      every later in earlier..traps.size {
        if has_everything(traps[later]) { has_everything(trap) }
      }
    }

    next = traps[done].after(voltages)

    // A lost particle stays lost.
    prove if has_everything(next) { has_everything(traps[done]) }
    traps.push(next)
  }

  prove every trap in traps {
    if has_everything(trap) {
      trap.positive.trapped() + trap.positive.combined() == trap.positive.places.size
        and trap.negative.trapped() + trap.negative.combined() == trap.negative.places.size
    }
  }

  verdict = judge(level.goal, traps)
  Attempt { traps, verdict }
}

// The steps after the one that solves a level make no difference to the score.
pub proof fn cut_keeps_score(level: Level, steps: [Voltages], score: Score) {
  require play(level, steps).verdict == :solved(score), score.steps <= steps.size
  claim if play(level, steps[..score.steps]) returns cut { cut.verdict == :solved(score) }

  if play(level, steps[..score.steps]) returns cut {
    runs_agree(play(level, steps).traps, cut.traps, steps, score.steps)
  }
}

proof fn runs_agree(one: [Trap], other: [Trap], steps: [Voltages], count: Size) {
  require count <= steps.size, count < one.size, count < other.size, one[0] == other[0]
  require every done in 0..count { one[done + 1] == one[done].after(steps[done]) }
  require every done in 0..count { other[done + 1] == other[done].after(steps[done]) }
  claim every done in 0..=count { one[done] == other[done] }

  if count > 0 { runs_agree(one, other, steps, count - 1) }
}

spec fn adds_up(census: Census, starting_count: Int) -> Bool {
  census.on_ring.sum() + census.combined + census.lost == starting_count
}

// The particles that are still trapped could make up the goal's amount.
spec fn has_enough(goal: Goal, trap: Trap) -> Bool {
  match goal {
    :gather(charge, amount) => amount <= trap.swarm(charge).trapped()
    :combine(pairs) =>
      0 <= pairs - trap.positive.combined() <= min(trap.positive.trapped(), trap.negative.trapped())
  }
}

spec fn has_too_many(goal: Goal, trap: Trap) -> Bool {
  match goal {
    :gather(charge, amount) => trap.positive.combined() > 0
      and trap.swarm(charge).places.size - trap.swarm(charge).combined() < amount
    :combine(pairs) => trap.positive.combined() > pairs
  }
}

// Nothing is lost, and not too many have combined, in the first `count` traps.
spec fn is_unspoiled(goal: Goal, traps: [Trap], count: Int) -> Bool {
  every step, trap in traps {
    if step < count { has_everything(trap) and not has_too_many(goal, trap) }
  }
}

// A score is that of the first step that meets the goal. A fault is the first that there is, and a
// step that both spills and overshoots counts as a spill.
spec fn is_fair(verdict: Verdict, goal: Goal, traps: [Trap]) -> Bool {
  match verdict {
    :solved(score) => score.steps < traps.size
      and goal.is_met(traps[score.steps])
      and score.heating == traps[score.steps].heating
      and every step in 0..score.steps { not goal.is_met(traps[step]) }
    :spilled(step) =>
      step < traps.size and not has_everything(traps[step]) and is_unspoiled(goal, traps, step)
    :overshot(step) => step < traps.size
      and has_everything(traps[step])
      and has_too_many(goal, traps[step])
      and is_unspoiled(goal, traps, step)
    :unfinished => is_unspoiled(goal, traps, traps.size)
  }
}

// The run counts up to the first step that meets the goal, whatever comes after.
fn judge(goal: Goal, traps: [Trap]) -> Verdict {
  claim (result is :solved(_)) == traps.any(trap => goal.is_met(trap))
  claim is_fair(result, goal, traps)

  if traps.find_where(trap => goal.is_met(trap)) is some(steps) {
    return :solved(Score { steps, heating: traps[steps].heating })
  }

  for step, trap in traps {
    invariant is_unspoiled(goal, traps, step)

    if trap.lost() > 0 { return :spilled(step) }
    if trap.pairs() > goal.max_pairs(trap) { return :overshot(step) }
  }

  :unfinished
}

// The steps of the level's quick sequence, and the heating of its gentle one.
pub fn par(level: Level) -> Score {
  for voltages in [level.start] + level.quick + level.gentle {
    if not level.allows(voltages) { panic("a stored sequence breaks the wiring") }
  }

  :solved(quick) = play(level, level.quick).verdict else panic("the quick sequence fails")
  :solved(gentle) = play(level, level.gentle).verdict else panic("the gentle sequence fails")
  Score { steps: quick.steps, heating: gentle.heating }
}
