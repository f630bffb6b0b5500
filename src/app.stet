// The state of the interface, and what the player can do to it.
import ./attempt { Attempt, Score }
import ./landscape { Charge, Voltages, Volts }
import ./level { Level }
import ./levels
import ./progress { Progress, Work }
import ./record { Record, Records, is_no_worse, is_recorded }
import ./sheet { Refusal, Sheet }

pub type Edit = nudge(Volts) | ground | add_step | paste | remove_step | clear | undo | redo

pub type Page = menu | bench
pub type Overlay = rules | quit_question

// What the status line says about a key, in place of the verdict.
pub type Message = copied(row: Size) | refused(Refusal) | no_record | nothing_copied

// A stored sequence or a record that's on the screen in place of the player's table.
pub data Exhibit { kind: ExhibitKind, sheet: Sheet }
pub type ExhibitKind = stored(StoredKind) | record(RecordKind)
pub type StoredKind = quick | gentle
pub type RecordKind = fewest_steps | least_heating | both

fn Exhibit.new(kind: ExhibitKind, take steps: List<Voltages>) -> Exhibit {
  Exhibit { kind, sheet: Sheet.new(steps) }
}

// When a table is played, the clouds of each step roll for some beats, and then rest for some.
pub const rolling_beats = 8
const resting_beats = 8

pub type App {
  // Each level's table, and its records if it has been solved.
  pub readonly sheets: List<Sheet>,
  pub readonly records: List<Records?>,
  pub readonly level_index: Size = 0,
  pub readonly exhibit: Exhibit? = none,
  // How long the cursor's step has been playing.
  pub readonly beat: Size? = none,
  // The voltages that were last copied, on any level.
  pub readonly copied: Voltages? = none,
  pub page: Page = :menu,
  pub overlay: Overlay? = none,
  // The charge whose view of the landscape is drawn.
  pub up: Charge = :positive,
  // `view.is_ended_by` says how long this stays.
  pub message: Message? = none,
}
  claim @sheets.size == levels.all.size and @records.size == levels.all.size
  claim @level_index < levels.all.size

  // **Every table keeps to its level's wiring,** whether typed, pasted into, brought back or
  // loaded.
  claim every index, sheet in @sheets { sheet.keeps_to(levels.all[index]) }

  // **Every record earns its score,** and one that's on the screen is the one that it says it is.
  claim every index, records in @records {
    if records is some(kept) { kept.are_earned(levels.all[index]) }
  }

  claim if @exhibit is some(shown) and shown.kind is :record(kind) {
    @records[@level_index] is some(kept)
      and (kind is :least_heating or shown.sheet.steps == kept.fewest_steps.steps)
      and (kind is :fewest_steps or shown.sheet.steps == kept.least_heating.steps)
  }

  // **No method loses work,** whether a key calls it, a timer or anything else.
  claim every method {
    every index, before in old @sheets {
      now = @sheets[index]
      if index == old @level_index {
        is_no_worse(@records[index], (old @records)[index])
          and (now.is_edit_of(before) or now.is_undo_of(before) or now.is_redo_of(before))
      } else {
        now == before and @records[index] == (old @records)[index]
      }
    }
  }

  // **Only copying changes the copy.**
  claim every method except [copy_row] { @copied == old @copied }

// Only the level that was open can have changed, and its records are no worse.
pub spec fn App.is_safe_after(self, before: App) -> Bool {
  every index in 0..levels.all.size {
    if index == before.level_index {
      is_no_worse(@records[index], before.records[index])
    } else {
      @sheets[index] == before.sheets[index] and @records[index] == before.records[index]
    }
  }
}

// Every table, its history and its records are as they were. A cursor may have moved.
pub spec fn App.has_same_work(self, before: App) -> Bool {
  @records == before.records and every index in 0..levels.all.size {
    @sheets[index].steps == before.sheets[index].steps
      and @sheets[index].is_edit_of(before.sheets[index])
  }
}

// If the open table has changed, one undo or one redo takes that back.
pub spec fn App.can_take_back(self, before: App) -> Bool {
  now = @sheets[before.level_index]
  earlier = before.sheets[before.level_index]
  now.is_edit_of(earlier) or now.is_undo_of(earlier) or now.is_redo_of(earlier)
}

pub fn App.new() -> App {
  claim every records in result.records { records is none }

  App {
    sheets: levels.all.map(level => Sheet.new([level.start])),
    records: List.filled(levels.all.size, none),
  }
}

spec fn App.is_saved_as(self, progress: Progress) -> Bool {
  progress.level_index == @level_index
    and progress.work.size == levels.all.size
    and every index, work in progress.work {
      work.sheet == @sheets[index].saved()
        and work.records == @records[index].map(records => records.saved())
    }
}

pub fn App.progress(self) -> Progress {
  claim @is_saved_as(result)

  work = List.filled_by(levels.all.size, index => Work {
    sheet: @sheets[index].saved(),
    records: @records[index].map(records => records.saved()),
  })

  Progress { work, level_index: @level_index }
}

// Returns none if anything in it couldn't have come from playing.
pub fn App.restore(progress: Progress) -> App? {
  claim if result is some(app) {
    app.page is :menu and app.copied is none and app.progress() == progress
  }

  // **Whatever game is saved, it's loaded again as it was.**
  claim every left: App {
    if left.is_saved_as(progress) {
      result is some(app)
        and app.level_index == left.level_index
        and app.records == left.records
        and every index, sheet in left.sheets {
          app.sheets[index].steps == sheet.steps
            and app.sheets[index].past() == sheet.past()
            and app.sheets[index].future() == sheet.future()
        }
    }
  }

  Progress { work, level_index } = progress
  if work.size != levels.all.size or level_index >= levels.all.size { return none }
  var sheets = List<Sheet>(), records = List<Records?>()
  for index, level in levels.all {
    sheets.push(try Sheet.restore(work[index].sheet, level))
    records.push(match work[index].records {
      some(saved) => some(try Records.restore(saved, level))
      none => none
    })
  }

  App { sheets, records, level_index }
}

pub fn App.level(self) -> read Level { levels.all[@level_index] }

// The table that's on the screen.
pub fn App.sheet(self) -> read Sheet {
  if @exhibit is some(shown) { shown.sheet } else { @sheets[@level_index] }
}

pub fn App.attempt(self) -> Attempt { attempt.play(@level(), @sheet().steps) }

// A level's fewest steps and least heating, which may be from different tables.
pub fn App.best(self, index: Size) -> Score? {
  require index < levels.all.size

  @records[index].map(records => records.best())
}

// Whether a level has been solved, solved in its par of steps, and solved with its par of heating.
pub fn App.stars(self, index: Size) -> [Bool; 3] {
  require index < levels.all.size
  claim result[0] == (@records[index] is not none)
  claim result[1]
    == (@records[index] is some(mine) and mine.fewest_steps.score.steps <= levels.pars[index].steps)
  claim result[2]
    == (@records[index] is some(mine)
      and mine.least_heating.score.heating <= levels.pars[index].heating)

  best = @best(index) else return [false; 3]
  par = levels.pars[index]
  [true, best.steps <= par.steps, best.heating <= par.heating]
}

pub fn App.star_count(self) -> Int {
  var total = 0
  for index in 0..levels.all.size { total += @stars(index).count(is_earned => is_earned) }
  total
}

// Goes round from the last level to the first.
pub fn App.choose_level(edit self, index: Int) {
  claim @sheets == old @sheets

  @level_index = index.floor_mod(levels.all.size)
  @exhibit = none
}

// Goes from the player's table to the quick sequence, then to the gentle one, and then back.
pub fn App.show_next_stored(edit self) {
  claim @sheets == old @sheets and @records == old @records

  level = @level()
  @exhibit = match @exhibit?.kind {
    none | some(:record(_)) => Exhibit(:stored(:quick), level.quick)
    some(:stored(:quick)) if level.gentle != level.quick => Exhibit(:stored(:gentle), level.gentle)
    some(:stored(_)) => none
  }
}

// Goes to the record for steps, then to the one for heating if that's another table, and then back.
pub fn App.show_next_record(edit self) {
  claim @sheets == old @sheets and @records == old @records

  // **Both records can be looked at.**
  claim if @records[@level_index] is some(kept) and not (old self).shows_record() {
    @exhibit?.kind is some(:record(:fewest_steps | :both))
      and @sheet().steps == kept.fewest_steps.steps
  }

  claim if old @exhibit?.kind == some(:record(:fewest_steps)) {
    @exhibit?.kind == some(:record(:least_heating))
  }

  Records { fewest_steps, least_heating } = @records[@level_index] else {
    @message = :no_record
    return
  }

  @exhibit = match @exhibit?.kind {
    none | some(:stored(_)) => {
      is_both = fewest_steps.steps == least_heating.steps
      Exhibit(:record(if is_both { :both } else { :fewest_steps }), fewest_steps.steps)
    }
    some(:record(:fewest_steps)) => Exhibit(:record(:least_heating), least_heating.steps)
    some(:record(:least_heating | :both)) => none
  }
}

pub fn App.shows_record(self) -> Bool { @exhibit?.kind is some(:record(_)) }

// Makes the record that's on the screen the player's table, and goes back there.
pub fn App.bring_back_record(edit self) {
  require @shows_record()
  claim @exhibit is none and @records == old @records and @level_index == old @level_index
  claim @sheet().steps == (old self).sheet().steps
  claim @sheets[@level_index].is_edit_of((old @sheets)[@level_index])

  steps = copy @sheet().steps
  @sheets[@level_index].replace(steps)
  @exhibit = none
}

// A stored solution can't be copied from, since it has to be typed in.
pub fn App.copy_row(edit self) {
  if @exhibit?.kind is some(:stored(_)) { return }
  @copied = @sheet().voltages(@level())
  @message = :copied(@sheet().row)
}

pub fn App.go_back(edit self) {
  if @exhibit is none { @page = :menu } else { @exhibit = none }
}

pub fn App.move_cursor(edit self, rows: Int, rings: Int) {
  if edit @exhibit is some(shown) {
    shown.sheet.move_cursor(rows, rings)
  } else {
    @sheets[@level_index].move_cursor(rows, rings)
  }
}

pub fn App.start_playing(edit self) {
  @move_cursor(-@sheet().row, 0)
  @beat = rolling_beats  // Nothing rolls at the start.
}

pub fn App.stop_playing(edit self) { @beat = none }

pub fn App.play_beat(edit self) {
  claim @has_same_work(old self)

  beat = @beat else return
  if beat + 1 < rolling_beats + resting_beats {
    @beat = beat + 1
  } else if @sheet().row < @sheet().steps.size {
    @move_cursor(1, 0)
    @beat = 0
  } else {
    @stop_playing()
  }
}

pub fn App.change(edit self, change: Edit) {
  // An exhibit can't be edited, and earns no stars.
  claim if old @exhibit is not none { identical(self, old self) }
  claim @level_index == old @level_index and @can_take_back(old self)

  // **Stars are earned by the player's own table,** as soon as it solves its level.
  claim if old @exhibit is none {
    steps = @sheets[@level_index].steps
    run = attempt.play(levels.all[@level_index], steps)
    is_recorded(@records[@level_index], old @records[@level_index], steps, run.verdict)
  }

  if @exhibit is not none { return }
  @message = make_edit(edit @sheets[@level_index], levels.all[@level_index], change, @copied)
  if Record.of(@level(), @sheet().steps) is some(new) {
    record.keep_better(edit @records[@level_index], new)
  }
}

// Returns why the edit wasn't made, if it wasn't.
fn make_edit(edit sheet: Sheet, level: Level, change: Edit, copied: Voltages?) -> Message? {
  {
    match change {
      :nudge(volts) => sheet.set(level, sheet.voltages(level)[sheet.ring] + volts)
      :ground => sheet.set(level, 0)
      :add_step => sheet.add_step(level)
      :paste => sheet.paste(level, copied else return :nothing_copied)
      :remove_step => sheet.remove_step()
      :clear => sheet.clear(level)
      :undo => sheet.undo()
      :redo => sheet.redo()
    }
  } catch reason {
    return :refused(reason)
  }

  none
}
