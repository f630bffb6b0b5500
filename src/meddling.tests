// Examples of whole games in which something else removes or changes the save.
import io
import server/scenarios { main_host, read_file, read_file_bytes, wait, write_file }
import ./machine {
  Ending, changed_save_warning, ctrl_c, end, expect_no_warning_soon, leave, on_machine, press,
  quit_or_ending, save_file, saved_bytes, saved_steps, screen, solve, start,
}
import ./meddler { Change, Removal, change_save, put_file_in_place_of_folder, remove }
import ./player { gentle, save_after }

fn move_save_away() { main_host().run_function(() => io.rename(save_file, "away")) }

test "a save that has gone is written again on leaving, with no new edit" with scenarios {
  removal = each(Removal.all)
  ending = each(quit_or_ending)
  on_machine(() => {
    first = solve()
    remove(removal)
    if ending is some(way) { leave(first, way) } else { end(first, "q", 0) }
    expect first.stderr() == ""

    second = start(2)
    press(second, "\ru", "     2    0    0   -1●  -1●  -1●   0")
    end(second, "q", 0)
  })
}

test "q asks about loaded work, if its save has gone and can't be written" with scenarios {
  is_mended = each(false, true)
  on_machine(() => {
    end(solve(), "q", 0)
    game = start(2)
    put_file_in_place_of_folder()
    press(game, "q", "Quit?")
    if is_mended {
      press(game, "n", "Not saved")
      scenarios.remove_file("saves")
      end(game, "q", 0)
      expect game.stderr() == "" and saved_steps() == 2
      end(start(2), "q", 0)
    } else {
      end(game, "y", 0)
      expect game.stderr().contains("Not saved") and read_file("saves") == "plain"
    }
  })
}

test "a game that has never had a save, and has nothing to keep, writes none" with scenarios {
  is_removed = each(false, true)
  on_machine(() => {
    game = start(0)
    if is_removed { remove(:folder) }
    end(game, "\rq", 0)
    expect game.stderr() == "" and read_file_bytes(save_file) is none
    expect main_host().run_function(() => io.exists("saves")) != is_removed
  })
}

test "a save that's copied in is left alone, and q doesn't ask a game with no work" with scenarios {
  chooses_level = each(true, false)
  on_machine(() => {
    game = start(0)
    theirs = save_after(gentle)
    write_file(save_file, theirs)
    if chooses_level { press(game, "j", changed_save_warning) }
    end(game, "q", 0)
    expect game.stderr().contains("Not saved") and saved_bytes() == theirs
    end(start(2), "q", 0)
  })
}

test "q asks if the save has been changed, and saves once that's moved away" with scenarios {
  change = each(Change.all)
  on_machine(() => {
    game = solve()
    theirs = change_save(change)
    press(game, "q", "Quit?")
    press(game, "n", "Solved in 2 steps")
    wait(1s)
    expect screen(game).lines().last() == changed_save_warning and saved_bytes() == theirs

    move_save_away()
    game.type_text("k")
    expect_no_warning_soon(game)
    end(game, "q", 0)
    expect game.stderr() == ""
    end(start(2), "q", 0)
  })
}

test "a changed save is noticed at the next edit, and its warning outlasts undo" with scenarios {
  on_machine(() => {
    game = solve()
    theirs = change_save(:cut_short)
    game.type_text("k")
    expect scenarios.consistently(1s, () => not screen(game).contains("Not saved"))
    press(game, "+", changed_save_warning)
    press(game, "?", "Any key")
    expect not screen(game).contains("Not saved")
    press(game, "z", changed_save_warning)
    press(game, "u", "Solved in 2 steps")
    expect scenarios.consistently(1s, () => screen(game).contains(changed_save_warning))
    press(game, "q", "Quit?")
    end(game, "y", 0)
    expect saved_bytes() == theirs
  })
}

test "every ending leaves a changed save alone, and all but a kill report it" with scenarios {
  ending = each(Ending.all)
  on_machine(() => {
    game = solve()
    theirs = change_save(:other_save)
    leave(game, ending)
    expect game.stderr().contains("Not saved") == (ending != :ctrl_z_and_kill)
    expect saved_bytes() == theirs
  })
}

test "the save that was loaded is no longer the game's own, once it has saved" with scenarios {
  on_machine(() => {
    end(solve(), "q", 0)
    backup = saved_bytes()
    game = start(2)
    press(game, "\rc", "Not solved yet.")
    wait(1s)
    write_file(save_file, backup)
    press(game, "q", "Quit?")
    end(game, "y", 0)
    expect saved_bytes() == backup
  })
}

test "the warning goes at the next key, once the game's own bytes are back" with scenarios {
  change = each(Change.other_save, Change.swap_for_other_save)
  on_machine(() => {
    game = solve()
    mine = saved_bytes()
    _ = change_save(change)
    press(game, "\r", changed_save_warning)
    write_file(save_file, mine)
    game.type_text("k")
    expect_no_warning_soon(game)
    expect saved_steps() == 3
    end(game, "q", 0)
  })
}

test "an exact copy of the save is the game's own" with scenarios {
  on_machine(() => {
    game = solve()
    write_file("copy", saved_bytes())
    main_host().run_function(() => io.rename("copy", save_file))
    game.type_text("\r")
    expect scenarios.consistently(1s, () => not screen(game).contains("Not saved"))
    end(game, "q", 0)
    expect game.stderr() == "" and saved_steps() == 3
    end(start(2), "q", 0)
  })
}

test "a save that failed at its last flush is still the game's own" with scenarios {
  on_machine(() => {
    game = solve()
    scenarios.set_disk_fault(:error_after(1))
    press(game, "\r", "Not saved")
    expect saved_steps() == 3

    scenarios.set_disk_fault(:ok)
    game.type_text("\r")
    expect_no_warning_soon(game)
    end(game, "q", 0)
    expect game.stderr() == "" and saved_steps() == 4
  })
}

test "once the save has been missed, q asks about all work until a save succeeds" with scenarios {
  was_changed = each(false, true)
  on_machine(() => {
    game = solve()
    mine = saved_bytes()
    if was_changed {
      _ = change_save(:other_save)
      press(game, "n", changed_save_warning)
      write_file(save_file, mine)
      scenarios.set_disk_fault(:full)
    } else {
      remove(:file)
      scenarios.set_disk_fault(:error_after(1))
      press(game, "n", "Not saved")
    }

    expect saved_steps() == 2
    press(game, "q", "Quit?")
    end(game, "y", 0)
    expect game.stderr().contains("Not saved")
  })
}

test "a game whose folder another has taken asks, and leaves that one's save alone" with scenarios {
  on_machine(() => {
    first = solve()
    remove(:folder)
    second = start(0)
    second.type_text("\r\r\r")
    press(first, "q", "Quit?")

    // The first game's last save is waiting for the folder as the second one leaves it.
    first.type_text("y")
    end(second, "\rq", 0)
    expect first.wait_for_exit(2s) == 0 and first.stderr().contains("Not saved")
    expect second.stderr() == "" and saved_steps() == 4
  })
}

test "a lost save is written again or reported, whatever fails on leaving" with scenarios {
  on_machine(() => {
    game = solve()
    remove(:folder)
    simulate(() => {
      game.type_text(ctrl_c)
      _ = game.wait_for_exit(1h)
    })

    is_kept = game.exit_code() == 130 and not game.stderr().contains("Not saved")
    if is_kept or read_file_bytes(save_file) is not none { expect saved_steps() == 2 }
  })
}
