// Plays a table of voltages on a level, and judges it.
import ./landscape { Voltages }
import ./level { Goal, Level }
import ./swarm { Census }
import ./trap { Trap }

pub data Score { steps: Size, heating: Size }

pub type Verdict =
  | unfinished
  | solved(Score)
  | spilled(step: Size)   // the first step that lost a particle
  | overshot(step: Size)  // the first step after which too many have combined

// `traps` has the start, and then the trap after each step.
pub data Attempt { traps: List<Trap>, verdict: Verdict }

pub fn play(level: Level, steps: [Voltages]) -> Attempt {
  claim result.traps.size == steps.size + 1 and result.traps[0] == level.trap()
  claim every done, voltages in steps {
    result.traps[done + 1] == result.traps[done].after(voltages)
  }

  // **A run starts as its level says:** with its voltages, and cold clouds on their own rings.
  claim result.traps[0].voltages == level.start and result.traps[0].heating == 0
  claim result.traps[0].positive.is_start(level.positive)
  claim result.traps[0].negative.is_start(level.negative)

  // **Everything adds up,** after every step and for each charge.
  claim every trap in result.traps {
    adds_up(trap.positive.census(), level.positive.sum())
      and adds_up(trap.negative.census(), level.negative.sum())
  }

  // **Solved means that the goal is met.**
  claim (result.verdict is :solved(_)) == result.traps.any(trap => level.goal.is_met(trap))

  var traps: List<Trap> = [level.trap()]
  for done, voltages in steps {
    invariant traps.size == done + 1 and traps[0] == level.trap()
    invariant every earlier in 0..done {
      traps[earlier + 1] == traps[earlier].after(steps[earlier])
    }

    invariant every trap in traps {
      trap.positive.places.size == level.positive.sum()
        and trap.negative.places.size == level.negative.sum()
    }

    traps.push(traps[done].after(voltages))
  }

  verdict = judge(level.goal, traps)
  Attempt { traps, verdict }
}

spec fn adds_up(census: Census, starting_count: Int) -> Bool {
  census.on_ring.sum() + census.combined + census.lost == starting_count
}

// The run counts up to the first step that meets the goal, whatever comes after.
fn judge(goal: Goal, traps: [Trap]) -> Verdict {
  claim (result is :solved(_)) == traps.any(trap => goal.is_met(trap))

  if traps.find_where(trap => goal.is_met(trap)) is some(steps) {
    return :solved(Score { steps, heating: traps[steps].heating })
  }

  for step, trap in traps {
    if trap.lost() > 0 { return :spilled(step) }
    if goal is :combine(pairs) and trap.pairs() > pairs { return :overshot(step) }
  }

  :unfinished
}

// The steps of the level's quick sequence, and the heating of its gentle one.
pub fn par(level: Level) -> Score {
  :solved(quick) = play(level, level.quick).verdict else panic("the quick sequence fails")
  :solved(gentle) = play(level, level.gentle).verdict else panic("the gentle sequence fails")
  Score { steps: quick.steps, heating: gentle.heating }
}
