// Whole games, one after another or side by side, on a simulated machine.
import sim
import server/scenarios { becomes_true, main_host, run_command, wait, write_file }
import ./app { App }
import ./landscape { Voltages }
import ./levels
import ./machine {
  Ending, ctrl_c, end, expect_no_warning_soon, full_disk_warning, leave, on_machine, press,
  save_file, saved_bytes, saved_steps, saved_table, screen, solve, start,
}
import ./player { gentle, keys_for }
import ./progress
import ./record { SavedRecords }
import ./sheet { Splice }

// An earlier build wrote this, after the keys of the test that uses it.
const earlier_save: [u8] = embed "golden/two_stars.save"

fn files() -> List<Text> { main_host().edit_disk(disk => disk.files.keys()) }

fn expect_refusal(arguments: Str, words: [Str]) {
  ran = run_command(arguments)
  expect ran.exit_code == 1 and ran.stderr.contains("--no-save")
  for word in words { expect ran.stderr.contains(word) }
}

test "tables, history, records and the chosen level come back" with scenarios {
  on_machine(() => {
    end(start(0), "\r{gentle}cnq", 0)

    second = start(2)
    expect screen(second)
      .contains("First carry           ★ ☆ ★       2   par 1           8   par 8")
    press(second, "\r", "2. Upside down")
    press(second, "\x1bk\r", "     1    0    0   -1●   0    0    0    0    0    0")
    expect not screen(second).contains("\n     2 ")
    press(second, "u", "Solved in 2 steps, with heating 8.")
    leave(second, :ctrl_c)

    third = start(2)
    press(third, "\r", "Solved in 2 steps, with heating 8.")
    press(third, "r", "Not solved yet.")
    press(third, "b", "Solved in 2 steps, with heating 8.")
    leave(third, :ctrl_c)
  })
}

test "a save has the same bytes as an earlier build's, and opens as it was left" with scenarios {
  on_machine(() => {
    end(start(0), "\r{gentle}cnq", 0)
    expect earlier_save.size == 472 and saved_bytes() == earlier_save

    second = start(2)
    press(second, "k\ru", "Solved in 2 steps, with heating 8.")  // Level 2 was chosen.
    end(second, "q", 0)
  })
}

test "looking at a stored solution leaves nothing to come back to" with scenarios {
  on_machine(() => {
    end(start(0), "\rs\r\x1bq", 0)
    second = start(0)
    press(second, "\rb", "You haven't solved this level yet.")
    expect screen(second).contains("     1    0    0   -1●   0    0    0    0    0    0")
    end(second, "q", 0)
  })
}

test "copying isn't work that q would ask about" with scenarios {
  on_machine(() => {
    game = start(0, "--no-save")
    press(game, "\rp", "Nothing has been copied yet.")
    expect screen(game).contains("     1    0    0   -1●   0    0    0    0    0    0")
    expect not screen(game).contains("\n     2 ")
    press(game, "y", "Copied step 1.")
    press(game, "ky", "Copied the start.")
    end(game, "q", 0)
  })
}

test "a step that's pasted from another level comes back, and the copy doesn't" with scenarios {
  on_machine(() => {
    step: Voltages = [0, 0, -1, -1, 0, 1, 1, -1, 0]
    end(start(0), "jjjjjj\r{keys_for([step])}ynpq", 0)
    expect saved_table(6) == [step] and saved_table(7) == [levels.all[7].start, step]

    second = start(0)
    press(second, "\r", "8. Half measures")
    press(second, "p", "Nothing has been copied yet.")
    expect screen(second).contains("     1    0    0   -2●   0    0    0   +2○   0    0")
    expect screen(second).contains("     2    0    0   -1●  -1●   0   +1○  +1○  -1    0")
    end(second, "uq", 0)
    expect saved_table(7) == [levels.all[7].start]
  })
}

test "the folder is the option's, else under XDG_STATE_HOME, else under HOME" with scenarios {
  (arguments, state, folder) = each(
    ("--saves /mine/deep", "XDG_STATE_HOME=/state", "/mine/deep"),
    ("", "XDG_STATE_HOME=/state", "/state/antiparticles"),
    ("", "XDG_STATE_HOME=", "/home/ann/.local/state/antiparticles"),
    ("", "OTHER=1", "/home/ann/.local/state/antiparticles"),
  )

  on_machine(["HOME=/home/ann", state], () => {
    end(start(0, arguments), "\r{gentle}{ctrl_c}", 130)
    expect files() == ["{folder}/antiparticles.save"]
    leave(start(2, arguments), :ctrl_c)
  })
}

test "--no-save reads and writes nothing, and can't go with --saves" with scenarios {
  on_machine(["XDG_STATE_HOME=/state"], () => {
    write_file("/state/antiparticles/antiparticles.save", "damaged")
    before = main_host().edit_disk(disk => disk.changes_tried)
    game = start(0, "--no-save")
    press(game, "\r{gentle}q", "Quit?")
    end(game, "y", 0)

    ran = run_command("--no-save --saves saves")
    expect ran.exit_code == 2 and ran.stderr.contains("can't be used together")
    expect main_host().edit_disk(disk => disk.changes_tried) == before
  })
}

test "the game doesn't start with no folder, or one that can't be made" with scenarios {
  on_machine(["HOME="], () => {
    expect_refusal("", ["no folder"])
    write_file("plain", "")
    expect_refusal("--saves plain/saves", ["plain/saves"])
  })
}

test "the game doesn't start on a damaged save, and leaves that alone" with scenarios {
  on_machine(() => {
    leave(solve(), :ctrl_c)
    whole = saved_bytes()

    var unstuck = App.new().progress(), unearned = App.new().progress()
    step = Splice { at: 0, count: 1, steps: [[0, -1, 0, 1, 0, 0, 0, 0, 0]] }
    unstuck.work[4].sheet.undos = Frozen.of([step])
    idle = [levels.all[0].start]
    unearned.work[0].records = SavedRecords { fewest_steps: idle, least_heating: idle }

    half = copy whole[..whole.size / 2]
    for contents in [half, [], progress.encode(unstuck), progress.encode(unearned)] {
      write_file(save_file, contents)
      expect_refusal("--saves saves", ["in saves:", "damaged"])
      expect saved_bytes() == contents and files().size == 1
    }
  })
}

test "a second game is kept out, but not by one that was killed" with scenarios {
  on_machine(() => {
    first = solve()
    expect_refusal("--saves saves", ["in saves:", "another game"])

    unsaved = start(0, "--no-save")
    press(unsaved, "\r-q", "Quit?")
    end(unsaved, "y", 0)

    first.signal(:kill)
    next = start(2)
    press(next, "\r", "Solved in 2 steps, with heating 8.")
    leave(next, :ctrl_c)
  })
}

test "the last edit is saved at a signal, or when the input ends" with scenarios {
  ending: Ending = each(:sigterm, :hangup, :sigint, :end_of_input)
  delay = each(0s, 300ms)
  on_machine(() => {
    first = start(0)
    scenarios.set_disk_fault(if delay == 0s { :ok } else { :slow(delay) })
    press(first, "\r{gentle[..gentle.size - 1]}", "Not solved yet.")
    press(first, gentle.last_bytes(1), "Solved")
    leave(first, ending, time_limit: 20s)
    expect not first.stderr().contains("Not saved")

    scenarios.set_disk_fault(:ok)
    leave(start(2), :ctrl_c)
  })
}

test "the save is never a second behind, even if the keys don't stop" with scenarios {
  on_machine(() => {
    game = start(0)
    press(game, "\r", "Not solved yet.")
    for added in 1..=40 {
      game.type_text("\r")
      wait(100ms)
      expect saved_steps() >= 1 + added - 9
    }

    leave(game, :ctrl_c)
    expect saved_steps() == 41
  })
}

test "Ctrl-Z doesn't leave an edit waiting to be saved" with scenarios {
  sim.set_max_delay(0ms)  // Otherwise each of a save's calls takes 2 of the 10 ms.
  on_machine(() => {
    game = start(0)
    game.type_text("\r\r")
    wait(10ms)
    game.type_text("\r\x1a")
    wait(10ms)
    expect saved_steps() == 3
    game.signal(:kill)
  })
}

test "whatever fails during a game, the save is the old one or a later one" with scenarios {
  on_machine(() => {
    leave(solve(), :ctrl_c)
    game = start(2)
    press(game, "\r", "Solved")
    simulate(() => {
      game.type_text("\r")
      wait(1s)
      game.type_text("\r{ctrl_c}")
      _ = game.wait_for_exit(1h)
    })

    expect 2 <= saved_steps() <= 4
    if game.exit_code() == 130 and not game.stderr().contains("Not saved") {
      expect saved_steps() == 4
    }

    leave(start(2), :ctrl_c)
  })
}

test "a failed save is shown, makes q ask, and is tried again after an edit" with scenarios {
  on_machine(() => {
    game = start(0)
    scenarios.set_disk_fault(:full)
    press(game, "\r{gentle}", full_disk_warning)
    expect screen(game).contains("Solved in 2 steps") and screen(game).contains("q quit")
    expect screen(game).contains("y copy p paste")
    press(game, "\x1b", "15  Checkerboard")
    expect screen(game).contains(full_disk_warning) and not screen(game).contains("…")
    press(game, "\rq", "Quit?")
    press(game, "n", "Solved in 2 steps")
    wait(1s)
    expect screen(game).contains(full_disk_warning)

    scenarios.set_disk_fault(:ok)
    game.type_text("\r")
    expect_no_warning_soon(game)
    end(game, "q", 0)
    expect saved_steps() == 3 and game.stderr() == ""
    end(start(2), "q", 0)
  })
}

test "a failed save is tried again on quitting, and reported if it still fails" with scenarios {
  (keys, exit_code) = each(("qy", 0), (ctrl_c, 130))
  is_mended = each(true, false)
  on_machine(() => {
    game = start(0)
    scenarios.set_disk_fault(:full)
    press(game, "\r{gentle}", full_disk_warning)
    wait(1s)
    if is_mended { scenarios.set_disk_fault(:ok) }
    end(game, if is_mended { keys[..1] } else { keys }, exit_code)
    expect game.stderr().contains("antiparticles: Not saved in") != is_mended

    scenarios.set_disk_fault(:ok)
    end(start(if is_mended { 2 } else { 0 }), "q", 0)
  })
}

test "q asks if the save that it starts fails, but only if an edit would be lost" with scenarios {
  on_machine(() => {
    end(solve(), "q", 0)
    scenarios.set_disk_fault(:full)
    chooser = start(2)
    end(chooser, "jq", 0)
    expect chooser.stderr().contains("antiparticles: Not saved in")

    editor = start(2)
    press(editor, "\ruq", "Quit?")
    end(editor, "y", 0)
  })
}

test "keys don't wait for a flush that hangs, and the player is told" with scenarios {
  on_machine(() => {
    game = start(0)
    scenarios.set_disk_fault(:slow(1m))
    press(game, "\r{gentle[..1]}", "Not solved yet.")
    press(game, gentle[1..], "Solved")
    expect becomes_true(11s, () => screen(game).contains("Not saved"))
    leave(game, :sigterm, time_limit: 25s)
    expect game.stderr().contains("antiparticles: Not saved in")
  })
}
