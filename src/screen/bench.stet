// The page on which a level is played, and its keys.
import extra/term_ui as ui
import extra/tui { Key }
import ../app { App, Edit, Message, RecordKind, rolling_beats }
import ../attempt { Verdict }
import ../level { Goal }
import ../levels
import ./grid
import ./ledger
import ./look
import ./profile

pub fn show(app: App) {
  level = app.level()
  run = app.attempt()
  ui.row(() => {
    ui.label("{app.level_index + 1}. {level.title}", style: look.strong, width: :fill)
    ui.label(describe(level.goal))
  })

  row = app.sheet().row
  percent_rolled = if app.beat is some(beat) {
    100 * min(beat, rolling_beats) / rolling_beats
  } else {
    100
  }

  picture = profile.Picture {
    before: run.traps.get(row - 1),
    after: run.traps[row],
    up: app.up,
    percent_rolled,
  }

  ui.canvas(height: :fixed(profile.rows), (edit frame) => {
    profile.draw(edit frame, picture)
    ledger.draw(edit frame, picture.before, picture.after)
  })

  ui.canvas((edit frame) => grid.draw(edit frame, level, app.sheet(), run))
  show_status(app, run.verdict)

  ui.column(height: :fixed(2), () => ui.text(advice(app)))
  show_table_keys(app)
  look.show_keys([
    ("Space", "play"),
    ("f", "flip"),
    ("s", "solutions"),
    ("b", "records"),
    ("n", "next"),
    ("Esc", "levels"),
    ("?", "rules"),
    ("q", "quit"),
  ])
}

fn show_table_keys(app: App) {
  if app.exhibit is some(shown) {
    return match shown.kind {
      :stored(_) => look.show_keys([("←↑↓→", "move")])
      :record(_) =>
        look.show_keys([("←↑↓→", "move"), ("Enter", "make this your table"), ("y", "copy")])
    }
  }

  // These only fit in 80 columns with a narrow gap, and another line would cost the table a row.
  look.show_keys(
    [
      ("←↑↓→", "move"),
      ("+ -", "volts"),
      ("Enter", "add step"),
      ("x", "remove"),
      ("u", "undo"),
      ("r", "redo"),
      ("c", "clear"),
      ("y", "copy"),
      ("p", "paste"),
    ],
    gap: " ",
  )
}

fn describe(goal: Goal) -> Text {
  match goal {
    :gather(charge, amount) => "Get exactly {amount} {charge.name}s onto ring 5, and lose none"
    :combine(pairs) => "Combine exactly {pairs} pairs on ring 5, and lose none"
  }
}

fn advice(app: App) -> Text {
  exhibit = app.exhibit else return app.level().hint
  match exhibit.kind {
    :stored(kind) => "This is the stored {kind.name} solution, which can't be edited. Press Esc to go back to your own table."
    :record(kind) => "This is your record for {merit(kind)}, which can't be edited. Press Esc to go back to your own table."
  }
}

table merit(kind: RecordKind) -> Str {
  :fewest_steps  => "fewest steps"
  :least_heating => "least heating"
  :both          => "fewest steps and least heating"
}

table wording(message: Message) -> Text {
  :copied(0)                => "Copied the start."
  :copied(row)              => "Copied step {row}."
  :refused(:start_is_fixed) => "The start can't be changed. Press Enter to add a step below it."
  :refused(:ring_is_stuck)  => "That ring is stuck."
  :refused(:out_of_range)   => "A ring goes from -4 to +4 volts."
  :refused(:breaks_wiring)  => "The copied step doesn't fit this level's stuck rings or shared supplies."
  :no_record                => "You haven't solved this level yet."
  :nothing_copied           => "Nothing has been copied yet."
}

fn show_status(app: App, verdict: Verdict) {
  if app.message is some(message) {
    return ui.label(
      wording(message),
      style: if message is :copied(_) { look.plain } else { look.bad },
    )
  }

  par = levels.pars[app.level_index]
  stars = app.stars(app.level_index)
  ui.row(() => {
    show_verdict(verdict)
    ui.spacer()
    for index, task in ["solve", count_steps(par.steps), "heating {par.heating}"] {
      ui.label(
        "  {look.star(stars[index])} {task}",
        style: if stars[index] { look.good } else { look.muted },
      )
    }
  })
}

fn count_steps(steps: Int) -> Text { steps.with_noun("step", "steps") }

fn show_verdict(verdict: Verdict) {
  match verdict {
    :unfinished => ui.label("Not solved yet.", style: look.muted)
    :solved(score) => ui.label(
      "Solved in {count_steps(score.steps)}, with heating {score.heating}.",
      style: look.good,
    )
    :spilled(step) => ui.label("A cloud spills in step {step}.", style: look.bad)
    :overshot(step) => ui.label("Too many combine in step {step}.", style: look.bad)
  }
}

table edit_for(key: Key) -> Edit? {
  :char('+') or :char('=')            => :nudge(1)
  :char('-') or :char('_')            => :nudge(-1)
  :char('0')                          => :ground
  :enter                              => :add_step
  :char('p')                          => :paste
  :char('x') or :delete or :backspace => :remove_step
  :char('c')                          => :clear
  :char('u')                          => :undo
  :char('r')                          => :redo
  else                                => none
}

pub fn press(edit app: App, key: Key) {
  was_playing = app.beat is not none
  app.stop_playing()
  if key is :enter and app.shows_record() { return app.bring_back_record() }
  if edit_for(key) is some(change) { return app.change(change) }
  match key {
    :up | :char('k') => app.move_cursor(-1, 0)
    :down | :char('j') => app.move_cursor(1, 0)
    :left | :char('h') => app.move_cursor(0, -1)
    :right | :char('l') => app.move_cursor(0, 1)
    :char(' ') if not was_playing => app.start_playing()
    :char('f') => app.up = if app.up is :positive { :negative } else { :positive }
    :char('n') => app.choose_level(app.level_index + 1)
    :char('s') => app.show_next_stored()
    :char('b') => app.show_next_record()
    :char('y') => app.copy_row()
    :escape => app.go_back()
    else => {}
  }
}
