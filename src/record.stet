// The player's best tables for a level.
import ./attempt { Score, Verdict }
import ./landscape { Voltages }
import ./level { Level }

// A table that ends at the step that solves its level.
pub type Record { pub readonly steps: List<Voltages>, pub readonly score: Score }

// It could be typed in, and would then get its score at its last step.
pub spec fn Record.is_earned(self, level: Level) -> Bool {
  level.allows_all(@steps)
    and @score.steps == @steps.size
    and if attempt.play(level, @steps) returns run { run.verdict == :solved(@score) }
}

// Returns none unless the table solves the level.
pub fn Record.of(level: Level, steps: [Voltages]) -> Record? {
  claim is_cut_from(result, steps, attempt.play(level, steps).verdict)
  claim if result is some(record) and level.allows_all(steps) { record.is_earned(level) }

  :solved(score) = attempt.play(level, steps).verdict else return none
  proof attempt.cut_keeps_score(level, steps, score)
  Record { steps: copy steps[..score.steps], score }
}

spec fn is_cut_from(record: Record?, steps: [Voltages], verdict: Verdict) -> Bool {
  :solved(score) = verdict else return record is none
  record is some(cut)
    and cut.score == score
    and score.steps <= steps.size
    and cut.steps == steps[..score.steps]
}

// They may be the same table.
pub data Records { fewest_steps: Record, least_heating: Record }

// Both are earned, and neither beats the other at its own game. If they tie, they're one table.
pub spec fn Records.are_earned(self, level: Level) -> Bool {
  (quick, gentle) = (@fewest_steps, @least_heating)
  quick.is_earned(level)
    and gentle.is_earned(level)
    and (quick == gentle
      or (is_quicker(quick.score, gentle.score) and is_gentler(gentle.score, quick.score)))
}

pub fn Records.best(self) -> Score {
  Score { steps: @fewest_steps.score.steps, heating: @least_heating.score.heating }
}

// Scores aren't saved, so that every star comes from playing a table.
pub data SavedRecords { fewest_steps: List<Voltages>, least_heating: List<Voltages> }

pub fn Records.saved(self) -> SavedRecords {
  SavedRecords { fewest_steps: @fewest_steps.steps, least_heating: @least_heating.steps }
}

// Returns none unless typing in these two tables would make them the records.
pub fn Records.restore(saved: SavedRecords, level: Level) -> Records? {
  claim if result is some(kept) { kept.are_earned(level) and kept.saved() == saved }
  claim every kept: Records {
    if kept.are_earned(level) and kept.saved() == saved { result == kept }
  }

  if not level.allows_all(saved.fewest_steps) or not level.allows_all(saved.least_heating) {
    return none
  }

  var records: Records? = none
  keep_better(edit records, try Record.of(level, saved.fewest_steps))
  keep_better(edit records, try Record.of(level, saved.least_heating))
  if records is some(kept) and kept.saved() == saved { kept } else { none }
}

// Puts `new` in the place of each record that it beats.
pub fn keep_better(edit records: Records?, new: Record) {
  edit kept = records else {
    records = Records { fewest_steps: new, least_heating: new }
    return
  }

  if by_steps(new) < by_steps(kept.fewest_steps) { kept.fewest_steps = new }
  if by_heating(new) < by_heating(kept.least_heating) { kept.least_heating = new }
}

fn by_steps(record: Record) -> (Size, Size) { (record.score.steps, record.score.heating) }
fn by_heating(record: Record) -> (Size, Size) { (record.score.heating, record.score.steps) }

spec fn is_quicker(one: Score, other: Score) -> Bool {
  one.steps < other.steps or (one.steps == other.steps and one.heating < other.heating)
}

spec fn is_gentler(one: Score, other: Score) -> Bool {
  one.heating < other.heating or (one.heating == other.heating and one.steps < other.steps)
}

// Each record is the same one as before, or a better one.
pub spec fn is_no_worse(now: Records?, before: Records?) -> Bool {
  earlier = before else return true
  kept = now else return false
  (kept.fewest_steps == earlier.fewest_steps
      or is_quicker(kept.fewest_steps.score, earlier.fewest_steps.score))
    and (kept.least_heating == earlier.least_heating
      or is_gentler(kept.least_heating.score, earlier.least_heating.score))
}

// A table that solves the level replaces just the records that it beats. No other counts at all.
pub spec fn is_recorded(
  now: Records?,
  before: Records?,
  steps: [Voltages],
  verdict: Verdict,
) -> Bool {
  :solved(score) = verdict else return now == before
  kept = now else return false
  is_fewest_new = is_cut_from(kept.fewest_steps, steps, verdict)
  is_least_new = is_cut_from(kept.least_heating, steps, verdict)
  earlier = before else return is_fewest_new and is_least_new
  (if is_quicker(score, earlier.fewest_steps.score) {
    is_fewest_new
  } else {
    kept.fewest_steps == earlier.fewest_steps
  })
    and (if is_gentler(score, earlier.least_heating.score) {
      is_least_new
    } else {
      kept.least_heating == earlier.least_heating
    })
}
