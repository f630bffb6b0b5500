// The list of levels, and its keys.
import extra/term_ui as ui
import extra/tui { Key, Style }
import ../app { App }
import ../levels
import ./look

pub fn show(app: App) {
  ui.row(() => {
    ui.label("Carry the Antiparticles", style: look.combined, width: :fill)
    ui.label("{app.star_count()} of {3 * levels.all.size} ★")
  })

  ui.text(
    "Nine rings make hills and valleys along a tube. Set their voltages step by step, and bring the clouds "
      + "together in the center. Each level has a star for solving it, one for few steps and one for little heating."
  )
  ui.label("")
  ui.label(columns("", "", "", "fewest steps", "least heating"), style: look.muted)
  for index in 0..levels.all.size {
    ui.label(describe(app, index), style: Style { reverse: index == app.level_index })
  }

  ui.spacer()
  look.show_keys([("↑↓", "choose"), ("Enter", "play"), ("?", "rules"), ("q", "quit")])
}

fn describe(app: App, index: Size) -> Text {
  require index < levels.all.size

  best = app.best(index)
  par = levels.pars[index]
  columns(
    "{index + 1}",
    levels.all[index].title,
    app.stars(index).map(is_earned => look.star(is_earned)).join(" "),
    against_par(best?.steps, par.steps),
    against_par(best?.heating, par.heating),
  )
}

fn against_par(best: Size?, par: Size) -> Text {
  mine = if best is some(number) { "{number}" } else { "-" }
  "{mine.pad_start(3)}   par {par}"
}

fn columns(number: Str, title: Str, stars: Str, steps: Str, heating: Str) -> Text {
  "{number.pad_start(4)}  {title.pad_end(22)}{stars.pad_end(10)}{steps.pad_end(20)}{heating.pad_end(22)}"
}

pub fn press(edit app: App, key: Key) {
  match key {
    :up | :char('k') => app.choose_level(app.level_index - 1)
    :down | :char('j') => app.choose_level(app.level_index + 1)
    :enter | :char(' ') => app.page = :bench
    else => {}
  }
}
