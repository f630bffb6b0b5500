// Chooses what the screen shows, and where each key goes.
import extra/term_ui as ui
import extra/tui { Event, Key, Mods }
import ./app { App, Message }
import ./attempt
import ./levels
import ./record { is_recorded }
import ./saver { Saves }
import ./screen/bench
import ./screen/look { screen_columns, screen_rows }
import ./screen/menu
import ./screen/rules

pub const beat_time = 60ms

// This runs again after every key or timer, so the state changes only inside a handler.
pub fn show(edit app: App) {
  keep_playing(edit app)
  ui.with_size((columns, rows) => {
    has_room = columns >= screen_columns and rows >= screen_rows
    ui.intercept_keys(event => handle(edit app, event, has_room))
    if has_room {
      ui.column(height: :fill, padding: ((columns - screen_columns) / 2, 0), () => show_page(app))
    } else {
      show_request_for_room()
    }
  })

  if app.overlay == :quit_question { show_quit_question() }
}

// A table that's playing waits while the rules or the question are open.
fn keep_playing(edit app: App) {
  if app.beat is not none and app.overlay is none and ui.every("beat", beat_time) {
    app.play_beat()
  }
}

fn show_page(app: App) {
  if app.overlay == :rules { return rules.show() }
  match app.page {
    :menu => menu.show(app)
    :bench => bench.show(app)
  }

  if Saves.failure() is some(reason) { ui.text("Not saved: {reason}", style: look.bad) }
}

fn show_request_for_room() {
  ui.text("Please enlarge the terminal to {screen_columns} by {screen_rows}, or press q to quit.")
}

fn show_quit_question() {
  ui.dialog("quit", "Quit?", () => {
    ui.text("Your tables and stars aren't saved.")
    look.show_keys([("y", "quit"), ("Any other key", "keep playing")])
  })
}

// Returns false if the event goes on to the library.
fn handle(edit app: App, event: Event, has_room: Bool) -> Bool {
  (key, mods) = key_in(event) else return false
  press(edit app, key, mods, has_room)
  save_after_key(app, key, mods)
  not goes_on_to_library(mods)
}

fn key_in(event: Event) -> (Key, Mods)? {
  match event {
    :key(:char('h'), :ctrl) => (:backspace, :plain)  // Some terminals send Backspace this way.
    :key(key, mods) => (key, mods)
    else => none
  }
}

// Nothing runs while Ctrl-Z has the game suspended, so that key's save can't wait.
fn save_after_key(app: App, key: Key, mods: Mods) {
  if key == :char('z') and mods is :ctrl {
    saver.save_now(app.progress())
  } else {
    saver.save_soon(app.progress())
  }
}

// The library quits at Ctrl-C, redraws at Ctrl-L and suspends the game at Ctrl-Z.
fn goes_on_to_library(mods: Mods) -> Bool { mods != :plain }

// The keys that README.md and NOTES.md give for editing a table.
spec fn is_editing(key: Key) -> Bool {
  key is :enter | :delete | :backspace
    or key is :char('+' | '=' | '-' | '_' | '0' | 'p' | 'x' | 'c' | 'u' | 'r')
}

// A level's page is in sight, and the key has no modifier.
spec fn reaches_bench(app: App, mods: Mods, has_room: Bool) -> Bool {
  mods is :plain and has_room and app.page is :bench and app.overlay is none
}

spec fn reaches_table(app: App, mods: Mods, has_room: Bool) -> Bool {
  reaches_bench(app, mods, has_room) and app.exhibit is none
}

spec fn takes_record(app: App, key: Key, mods: Mods, has_room: Bool) -> Bool {
  key is :enter and reaches_bench(app, mods, has_room) and app.shows_record()
}

spec fn copies_row(app: App, key: Key, mods: Mods, has_room: Bool) -> Bool {
  key == :char('y')
    and (reaches_table(app, mods, has_room)
      or (reaches_bench(app, mods, has_room) and app.shows_record()))
}

// `has_room` is false while the terminal is too small for a page.
fn press(edit app: App, key: Key, mods: Mods, has_room: Bool) {
  // **No key touches another level, takes a star away, or does what can't be taken back.**
  claim app.is_safe_after(old app) and app.can_take_back(old app)

  // **Only an editing key changes a table or a star,** and only while that table is on the screen.
  // The exception is Enter on a record, which makes that the table, as one edit.
  claim if takes_record(old app, key, mods, has_room) {
    app.exhibit is none
      and app.level_index == old app.level_index
      and app.records == old app.records
      and app.sheet().steps == (old app).sheet().steps
      and app.sheet().is_edit_of((old app.sheets)[app.level_index])
  } else {
    app.has_same_work(old app) or (is_editing(key) and reaches_table(old app, mods, has_room))
  }

  // **No key gives a record that the player's own table hasn't earned.**
  claim if app.records != old app.records {
    index = old app.level_index
    run = attempt.play(levels.all[index], app.sheets[index].steps)
    is_recorded(app.records[index], old app.records[index], app.sheets[index].steps, run.verdict)
  }

  // **The history is always in reach:** on the player's own table, u undoes and r redoes.
  claim if reaches_table(old app, mods, has_room) {
    now = app.sheets[old app.level_index]
    earlier = (old app.sheets)[old app.level_index]
    (key != :char('u') or now.is_undo_of(earlier))
      and (key != :char('r') or now.is_redo_of(earlier))
  }

  // **Only y changes the copy,** to the cursor's row of the player's table or of a record.
  claim if copies_row(old app, key, mods, has_room) {
    shown = (old app).sheet()
    app.copied == ([(old app).level().start] + shown.steps)[shown.row]
  } else {
    app.copied == old app.copied
  }

  // **Copying never changes a table, its history or a record.**
  claim if key == :char('y') {
    app.sheets == old app.sheets and app.records == old app.records
  }

  // **p adds exactly what was copied,** if the wiring can give it, and otherwise changes no table.
  claim if key == :char('p') {
    if reaches_table(old app, mods, has_room)
        and old app.copied is some(voltages)
        and (old app).level().allows(voltages) {
      app.sheets[old app.level_index].is_paste_of((old app).sheet(), voltages)
    } else {
      app.sheets == old app.sheets
    }
  }

  // **Work isn't thrown away without a yes.** Ctrl-C is the library's, and doesn't ask.
  claim before ui.quit() {
    (old app.overlay == :quit_question and key == :char('y'))
      or (last Saves.saved_work() returned saved and saved == (old app).progress().work)
  }

  action = action_for(app, key, mods, has_room)
  if app.message is some(message) and is_ended_by(message, action) { app.message = none }
  match action {
    :open_rules => app.overlay = :rules
    :close_overlay => app.overlay = none
    :quit_or_ask => quit_or_ask(edit app)
    :confirm_quit => {
      app.overlay = none
      ui.quit()
    }
    :to_menu => menu.press(edit app, key)
    :to_bench => bench.press(edit app, key)
    :ignore => {}
  }
}

// What a key does, or the page that it goes to.
type Action = open_rules | close_overlay | quit_or_ask | confirm_quit | to_menu | to_bench | ignore

fn action_for(app: App, key: Key, mods: Mods, has_room: Bool) -> Action {
  is_plain = mods is :plain
  if app.overlay == :quit_question {
    return if is_plain and key is :char('y') { :confirm_quit } else { :close_overlay }
  }

  // A terminal that's too small shows neither a page nor the rules, and offers only to quit.
  if not has_room {
    return if is_plain and key is :char('q') { :quit_or_ask } else { :ignore }
  }

  if app.overlay == :rules { return :close_overlay }
  if not is_plain { return :ignore }
  match key {
    :char('?') => :open_rules
    :char('q') => :quit_or_ask
    _ if app.page is :menu => :to_menu
    else => :to_bench
  }
}

// The message about a copy goes at any key. The others stay until one goes to the level's page.
fn is_ended_by(message: Message, action: Action) -> Bool {
  message is :copied(_) or action is :to_bench
}

fn quit_or_ask(edit app: App) {
  saver.save_now(app.progress())
  if Saves.saved_work() == app.progress().work { ui.quit() } else { app.overlay = :quit_question }
}
