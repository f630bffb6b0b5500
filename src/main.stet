// antiparticles [--saves FOLDER | --no-save]
//
// Plays Carry the Antiparticles on the terminal, until the player quits.
must only panic explicitly

import cli
import io
import screen_io { ScreenIo }
import system { unquoted_line }
import tasks
import terminal
import extra/term_ui as ui
import ./app { App }
import ./save_folder { SaveFolder }
import ./saver { Outbox, Saves }
import ./view

// **A save is only written by the saver.** Opening the folder just makes, locks and reads it.
claim never uses files except [SaveFolder.open, saver.run]

// A puzzle: carry clouds of antimatter to the center of a trap. Press ? in the game for the rules.
data Options {
  saves: cli.File?,  // keep your progress here, not in $XDG_STATE_HOME or ~/.local/state
  no_save: Bool,     // read and write nothing
} where saves is none or not no_save, "--saves and --no-save can't be used together"

Options is cli.Cli { saves as "--saves FOLDER" }

// How long the program has to finish after a signal such as SIGTERM: enough for a save that's
// under way, and then the last one.
const time_to_stop = saver.time_to_save * 2 + 5s

// Nothing uses Alt or the mouse, so Esc and a quick second key count as two keys.
const ui_options = ui.Options {
  uses_mouse: false,
  uses_alt: false,
  redraw_on: saver.failure_changed,
}

// Runs the view until it ends, however it does, and then hands over the last save.
fn run_view(edit app: App) -> ui.Ending {
  ending = ui.run(
    edit app,
    ui_options,
    (edit draft, edit provider) => with ui.View = edit provider { view.show(edit draft) },
  )

  saver.save_soon(app.progress())
  Saves.close()
  ending
}

// Takes over the terminal, plays, and puts the terminal back. That comes after the last save, which
// a second Ctrl-C would otherwise interrupt.
fn run_on_screen(edit app: App) -> ui.Ending {
  (ending, received) = terminal.full_screen(time_to_stop, screen => with ScreenIo = screen.io() {
    tasks.all(() => run_view(edit app), saver.run).0
  })

  // If a signal stopped the program, it exits by that signal once main has returned.
  if received is some(signal) { Signals.exit_with_signal(signal) }
  ending
}

fn play(edit app: App) -> u8 {
  ending = run_on_screen(edit app) catch e {
    return io.report(1, "antiparticles: can't use the terminal: {e}")
  }

  match ending {
    :quit => 0
    :interrupted => 130  // as a shell reports Ctrl-C
  }
}

fn refuse_to_start(problem: Str) -> u8 {
  io.report(1, "antiparticles: {unquoted_line(problem)}. To play without saving, use --no-save.")
}

fn main() -> u8 {
  options = cli.read<Options>("antiparticles") catch e { return cli.report(e) }
  var app = App.new()
  if options.no_save { return play(edit app) }

  path = (options.saves?.path() else save_folder.default_path()) catch e {
    return refuse_to_start("there's no folder for saves: {e}")
  }

  folder = {
    opened = SaveFolder.open(path)
    app = opened.load()
    opened
  } catch e {
    return refuse_to_start("can't use the saves in {path.display()}: {e.reason}")
  }

  with Saves = Outbox.new(app.progress(), folder) {
    exit_code = play(edit app)
    if Saves.failure() is some(reason) {
      Log.line("antiparticles: Not saved in {path}: {unquoted_line(reason)}")
    }

    exit_code
  }
}
