// Whole games in which something else removes or changes the save.
import io
import server/scenarios { HostProcess, main_host, read_file, wait, write_file }
import ./machine { ctrl_c, end, gentle, on_machine, press, save_file, saved_steps, start }

type Removal = folder | file | swap_for_empty

fn remove(removal: Removal) {
  main_host().run_function(() => match removal {
    :folder => io.remove_tree("saves")
    :file => io.remove(save_file)
    :swap_for_empty => {
      io.remove_tree("moved")
      io.rename("saves", "moved")
      io.make_folders("saves")
    }
  })
}

fn put_file_in_place_of_folder() {
  remove(:folder)
  write_file("saves", "plain")
}

// The ways to leave that never ask.
type Ending = ctrl_c | sigterm | hangup | end_of_input | ctrl_z_and_kill

fn leave(game: HostProcess, ending: Ending) {
  match ending {
    :ctrl_c => game.type_text(ctrl_c)
    :sigterm => game.signal(:term)
    :hangup => game.signal(:hup)
    :end_of_input => game.close_input()
    :ctrl_z_and_kill => {
      game.type_text("\x1a")
      wait(100ms)
      game.signal(:kill)
    }
  }

  expect game.wait_for_exit(1s) == match ending {
    :ctrl_c | :end_of_input => 130
    :sigterm => 143
    :hangup => 129
    :ctrl_z_and_kill => 137
  }
}

// Starts a game on an empty folder, earns two stars, and gives it time to save them.
fn solve() -> HostProcess {
  game = start(0)
  press(game, "\r{gentle}", "Solved in 2 steps")
  wait(1s)
  game
}

test "a save that has gone is written again on leaving, with no new edit" with scenarios {
  removal = each(Removal.all)
  ending: Ending? = each([none] + Ending.all.map(way => some(way)))
  on_machine(() => {
    first = solve()
    remove(removal)
    if ending is some(way) { leave(first, way) } else { end(first, "q", 0) }
    expect first.stderr() == ""

    second = start(2)
    press(second, "\ru", "     2    0    0   -1●  -1●  -1●   0")
    end(second, "q", 0)
  })
}

test "q asks about loaded work, if its save has gone and can't be written" with scenarios {
  is_mended = each(false, true)
  on_machine(() => {
    end(solve(), "q", 0)
    game = start(2)
    put_file_in_place_of_folder()
    press(game, "q", "Quit?")
    if is_mended {
      press(game, "n", "Not saved")
      scenarios.remove_file("saves")
      end(game, "q", 0)
      expect game.stderr() == "" and saved_steps() == 2
      end(start(2), "q", 0)
    } else {
      end(game, "y", 0)
      expect game.stderr().contains("Not saved") and read_file("saves") == "plain"
    }
  })
}
