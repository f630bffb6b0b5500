// Random games in which the save is removed, changed and put back, and the disk fails. Each is
// compared with a player who has no disk. meddling.tests has the examples.
import io
import server/scenarios { HostProcess, main_host, read_file, read_file_bytes, wait, write_file }
import ./app { App }
import ./machine {
  end, leave, on_machine, press, quit_or_ending, save_file, saved_bytes, screen, solve, start,
}
import ./meddler { Change, Removal, change_save, put_file_in_place_of_folder, remove }
import ./player { Player, gentle }
import ./progress { Work }

table Move | keys: Str {
  solve    | "c{gentle}"
  add_step | "\r"
  undo     | "u"
  look     | "f"
  go_on    | "n"
}

type DiskState = sound | full | fails_last_flush

type Event =
  | play(Move)
  | remove(Removal)
  | block_folder
  | change(Change)
  | put_back
  | set_disk(DiskState)

type Events = List<Event> where it.size <= 12

// A game, and what the test knows about it. The player gets the same keys, and has no disk.
data Visit {
  game: HostProcess,
  player: Player,
  disk: DiskState = :sound,
  is_blocked: Bool = false,
  // The last bytes that the game was seen to have in the folder.
  mine: List<u8>?,
  // What has been put in their place, while it's there.
  theirs: List<u8>? = none,
}

fn set_disk(state: DiskState) {
  fault: scenarios.DiskFault = match state {
    :sound => :ok
    :full => :full
    :fails_last_flush => :error_after(1)
  }

  scenarios.set_disk_fault(fault, optional: true)
}

// Only the game meets the disk's faults, and it never has to win a race.
fn Visit.undergo(edit self, event: Event) {
  set_disk(:sound)
  match event {
    :play(move) => {
      @game.type_text(move.keys)
      _ = @player.press(move.keys)
    }
    :remove(removal) => {
      @unblock()
      remove(removal)
      @theirs = none
    }
    :block_folder => {
      @unblock()
      put_file_in_place_of_folder()
      (@is_blocked, @theirs) = (true, none)
    }
    :change(change) => {
      @unblock()
      @theirs = change_save(change)
    }
    :put_back => if copy @mine is some(mine) {
      @unblock()
      write_file(save_file, mine)
      @theirs = none
    }
    :set_disk(state) => @disk = state
  }

  set_disk(@disk)
  wait(1s)
  @expect_theirs_untouched()
  if @theirs is none and read_file_bytes(save_file) is some(written) { @mine = written }
}

fn Visit.expect_theirs_untouched(self) {
  if @theirs is some(theirs) { expect saved_bytes() == theirs }
  if @is_blocked { expect read_file("saves") == "plain" }
}

fn Visit.unblock(edit self) {
  if @is_blocked { scenarios.remove_file("saves") }
  @is_blocked = false
  main_host().run_function(() => io.make_folders("saves"))
}

// The work that the next game would start with.
fn work_in_folder() -> List<Work>? {
  contents = read_file_bytes(save_file) else return App.new().progress().work
  progress.decode(contents)?.work
}

test "whatever happens to the save, no work is lost without a word" (
  has_earlier_save: Bool,
  events: Events,
) with scenarios {
  ending = each(quit_or_ending)
  on_machine(() => {
    var player = Player.new()
    if has_earlier_save {
      end(solve(), "q", 0)
      _ = player.press(gentle)
      player.app = App.restore(player.app.progress()) else panic("it was played")
      _ = player.press("\r")
    }

    game = start(if has_earlier_save { 2 } else { 0 })
    press(game, "\r", "1. First carry")
    var visit = Visit { game, player, mine: read_file_bytes(save_file) }
    for event in events { visit.undergo(event) }

    var has_asked = false
    if ending is some(way) {
      leave(game, way)
    } else {
      game.type_text("q")
      has_asked = game.wait_for_exit(1s) is none
      if has_asked { expect screen(game).contains("Quit?") }
      end(game, "y", 0)
    }

    visit.expect_theirs_untouched()
    work = visit.player.app.progress().work
    is_kept = work_in_folder() == work
    is_told = game.stderr().contains("Not saved")
    is_killed = ending == :ctrl_z_and_kill
    if visit.theirs is not none {
      expect is_told or is_killed
      expect has_asked == (ending is none and work != App.new().progress().work)
    } else if visit.disk is :sound and not visit.is_blocked {
      expect is_kept and not is_told and not has_asked
    } else if not is_kept {
      expect (is_told or is_killed) and has_asked == (ending is none)
    }
  })
}
