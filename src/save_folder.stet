// The folder that holds the save. One game at a time may use it.
import io
import settings
import system { no_limit }
import ./app { App }
import ./progress

const file_name = "antiparticles.save"

// A game that has just been killed may hold its lock for a moment longer.
const lock_wait = 500ms

// With "Not saved: " before it, this has to fit in 80 columns.
const not_own = "something else changed the save. Move it away to save this game."

pub type SaveFolder {
  path: Path,
  folder: io.Folder,
  lock: io.Lock,
  // The save, as this game last loaded or wrote it.
  own_bytes: List<u8>?,
  // A later save that failed. It may have been put in place all the same, so it's the game's too.
  failed_write: List<u8>? = none,
  // True once the save is found gone or changed, or can't be looked at, until a save succeeds.
  pub readonly is_missed: Bool = false,
}

// What the game finds in the save's place.
type Finding =
  | as_left           // its own bytes, or nothing if it has never had a save
  | failed_write      // the save that failed
  | gone              // nothing, where it had left a save
  | blocked(Trouble)  // a save that isn't its own, or a place that it can't look at

// Why the folder can't be used, in words for the player.
pub data Trouble { reason: Text }

pub fn default_path() -> Path fails settings.Invalid {
  settings.path("XDG_STATE_HOME/antiparticles")
    else settings.path("HOME/.local/state/antiparticles")
    else fail settings.invalid("HOME", "it isn't set, and neither is XDG_STATE_HOME")
}

// Makes the folder if it's missing, and keeps other games out until the result is dropped.
pub fn SaveFolder.open(path: Path) -> SaveFolder fails Trouble {
  (folder, lock) = claim_folder(path)
  own_bytes = read_save(folder) catch e { fail unreadable(e) }
  SaveFolder { path, folder, lock, own_bytes }
}

fn claim_folder(path: Path) -> (io.Folder, io.Lock) fails Trouble {
  folder = io.Folder.open_or_create(path) catch e {
    fail Trouble { reason: "the folder can't be made or opened: {e.reason}" }
  }

  lock = folder.lock(lock_wait) catch e {
    fail Trouble {
      reason: if e.reason is :busy { "another game is using it" } else { "{e.reason}" },
    }
  }

  (folder, lock)
}

fn read_save(folder: io.Folder, max_bytes: Int = no_limit) -> List<u8>? fails io.Error {
  claim if succeeds {
    match result {
      some(found) => last io.Folder.read(_, file_name, _) returned bytes and bytes == found
      none => io.Folder.read(_, file_name, _) failed io.Error { reason: :missing, .. }
    }
  }

  folder.read(file_name, max_bytes) catch io.Error { reason: :missing, .. } { none }
}

fn unreadable(error: io.Error) -> Trouble {
  Trouble { reason: "{file_name} can't be read: {error.reason}" }
}

fn unwritable(error: io.Error) -> Trouble {
  Trouble { reason: "{file_name} can't be written: {error.reason}" }
}

pub fn SaveFolder.load(self) -> App fails Trouble {
  contents = @own_bytes else return App.new()
  if progress.decode(contents) is some(saved) and App.restore(saved) is some(app) { return app }
  fail Trouble { reason: "{file_name} is damaged" }
}

// Notes if the save is missed, without saving.
pub fn SaveFolder.check(edit self) {
  claim @own_bytes == old @own_bytes and @failed_write == old @failed_write

  if @look_at_path() is not :as_left { @is_missed = true }
}

// Whatever happens, the file is then the old save or the new one, and never a part of either.
pub fn SaveFolder.save(edit self, take contents: List<u8>) fails Trouble {
  claim if succeeds {
    last io.Folder.save(_, name, written, _, _) returned _
      and name == file_name
      and written == old contents
  }

  // **No save is overwritten unless it has just been read, and is this game's own.**
  claim never uses files except [files.read, claim_folder, io.Folder.save]
  claim before io.Folder.save(target, _, _, _, _) {
    last read_save(source, _) returned found
      and identical(source, target)
      and (found is none or (old self).owns(found))
  }

  // **Only what the game writes becomes its own.**
  claim if succeeds { @own_bytes == old contents and @failed_write is none }
  claim every bytes: List<u8> {
    if @owns(bytes) { (old self).owns(bytes) or bytes == old contents }
  }

  finding = {
    @reopen_if_moved()
    @look_in(@folder)
  } catch e {
    Finding.blocked(e)
  }

  match finding {
    :as_left => {}
    :failed_write => @adopt_failed_write()
    :gone => @is_missed = true
    :blocked(trouble) => {
      @is_missed = true
      fail trouble
    }
  }

  @folder.save(file_name, contents) catch e {
    // See now whether it's in place, since the file may have been moved by the next save.
    @failed_write = contents
    if @look_in(@folder) is :failed_write { @adopt_failed_write() }
    fail unwritable(e)
  }

  (@own_bytes, @failed_write, @is_missed) = (contents, none, false)
}

spec fn SaveFolder.owns(self, bytes: List<u8>?) -> Bool {
  bytes == @own_bytes or bytes == @failed_write
}

// Once a failed save is seen in place, it's what the game last wrote, and the one before it is no
// longer the game's own.
fn SaveFolder.adopt_failed_write(edit self) { @own_bytes = @failed_write.take() }

// Decides whose save this is. None stands for no file.
fn SaveFolder.identify(self, found: List<u8>?) -> Finding {
  if found == @own_bytes { return :as_left }
  if found is none { return :gone }
  if found == @failed_write { return :failed_write }
  :blocked(Trouble { reason: not_own })
}

fn SaveFolder.look_in(self, folder: io.Folder) -> Finding {
  // A longer file can't be its own, and may not fit in memory.
  found = read_save(folder, max(@own_bytes?.size else 0, @failed_write?.size else 0)) catch e {
    is_foreign = e.reason is :too_large | :is_folder | :link | :not_file
    return :blocked(if is_foreign { Trouble { reason: not_own } } else { unreadable(e) })
  }

  @identify(found)
}

// Looks where the next game would, and neither makes nor claims a folder.
fn SaveFolder.look_at_path(self) -> Finding {
  folder = io.Folder.open_to_read(@path) catch e {
    if e.reason is :missing | :not_folder { return @identify(none) }
    return :blocked(unreadable(e))
  }

  @look_in(folder)
}

// If the folder has been moved, removed or replaced, this claims the one that the next game would
// find. One that has another save is left for other games to use.
fn SaveFolder.reopen_if_moved(edit self) fails Trouble {
  has_moved = @has_moved() catch e { fail unwritable(e) }
  if not has_moved { return }
  (folder, lock) = claim_folder(@path)
  if @look_in(folder) is :blocked(trouble) { fail trouble }
  (@folder, @lock) = (folder, lock)
}

fn SaveFolder.has_moved(self) -> Bool {
  named = io.stat(@path) else return true
  held = @folder.stat() else return true
  not named.is_same_file(held)
}
