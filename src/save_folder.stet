// The folder that holds the save. One game at a time may use it.
import io
import settings
import system { no_limit }
import ./app { App }
import ./progress

const file_name = "antiparticles.save"

// A game that has just been killed may hold its lock for a moment longer.
const lock_wait = 500ms

// With "Not saved: " before it, this has to fit in 80 columns.
const not_own = "something else changed the save. Move it away to save this game."

pub type SaveFolder {
  path: Path,
  folder: io.Folder,
  lock: io.Lock,
  // This game's own bytes: the save, as it last read or wrote it.
  contents: List<u8>?,
  // A later save that failed. If that turns out to be in place, it's what the game last wrote.
  unsure: List<u8>? = none,
}

// Why the folder can't be used, in words for the player.
pub data Trouble {
  reason: Text,
  // True if the game's own save was found in place, and it's only the writing that failed.
  has_own_save: Bool = false,
}

pub fn default_path() -> Path fails settings.Invalid {
  settings.path("XDG_STATE_HOME/antiparticles")
    else settings.path("HOME/.local/state/antiparticles")
    else fail settings.invalid("HOME", "it isn't set, and neither is XDG_STATE_HOME")
}

// Makes the folder if it's missing, and keeps other games out until the result is dropped.
pub fn SaveFolder.open(path: Path) -> SaveFolder fails Trouble {
  (folder, lock) = claim_folder(path)
  contents = read_save(folder) catch e { fail unreadable(e) }
  SaveFolder { path, folder, lock, contents }
}

fn claim_folder(path: Path) -> (io.Folder, io.Lock) fails Trouble {
  folder = io.Folder.open_or_create(path) catch e {
    fail Trouble { reason: "the folder can't be made or opened: {e.reason}" }
  }

  lock = folder.lock(lock_wait) catch e {
    fail Trouble {
      reason: if e.reason is :busy { "another game is using it" } else { "{e.reason}" },
    }
  }

  (folder, lock)
}

fn read_save(folder: io.Folder, max_bytes: Int = no_limit) -> List<u8>? fails io.Error {
  claim if succeeds {
    match result {
      some(found) => last io.Folder.read(_, file_name, _) returned bytes and bytes == found
      none => io.Folder.read(_, file_name, _) failed io.Error { reason: :missing, .. }
    }
  }

  folder.read(file_name, max_bytes) catch io.Error { reason: :missing, .. } { none }
}

fn unreadable(error: io.Error) -> Trouble {
  Trouble { reason: "{file_name} can't be read: {error.reason}" }
}

pub fn SaveFolder.load(self) -> App fails Trouble {
  contents = @contents else return App.new()
  if progress.decode(contents) is some(saved) and App.restore(saved) is some(app) { return app }
  fail Trouble { reason: "{file_name} is damaged" }
}

// False if the save has gone or changed, or that can't be told. It looks where the next game would,
// and neither makes nor claims a folder.
pub fn SaveFolder.is_as_left(self) -> Bool {
  folder = io.Folder.open_to_read(@path) catch e {
    return @contents is none and e.reason is :missing | :not_folder
  }

  found = @read_own(folder) catch _ { return false }
  found == @contents
}

// Whatever happens, the file is then the old save or the new one, and never a part of either.
pub fn SaveFolder.save(edit self, take contents: List<u8>) fails Trouble {
  claim if succeeds {
    last io.Folder.save(_, name, written, _, _) returned _
      and name == file_name
      and written == old contents
  }

  // **No save is overwritten unless it has just been read, and is this game's own.**
  claim never uses files except [files.read, claim_folder, io.Folder.save]
  claim before io.Folder.save(target, _, _, _, _) {
    last read_save(source, _) returned found
      and identical(source, target)
      and (found is none or (old self).owns(found))
  }

  // **Only what the game writes becomes its own.**
  claim if succeeds { @contents == old contents and @unsure is none }
  claim every bytes: List<u8> {
    if @owns(bytes) { (old self).owns(bytes) or bytes == old contents }
  }

  is_in_place = @is_in_place() catch e { fail unwritable(e, false) }
  if not is_in_place { @reopen() }
  has_own_save = @find_own_save()
  @folder.save(file_name, contents) catch e {
    // See now whether it's in place, since the file may have been moved by the next save.
    @unsure = contents
    _ = @find_own_save() catch _ {}
    fail unwritable(e, has_own_save)
  }

  (@contents, @unsure) = (contents, none)
}

spec fn SaveFolder.owns(self, bytes: List<u8>?) -> Bool { bytes == @contents or bytes == @unsure }

fn unwritable(error: io.Error, has_own_save: Bool) -> Trouble {
  Trouble { reason: "{file_name} can't be written: {error.reason}", has_own_save }
}

// Returns none if there's no save, and fails if there's one that isn't this game's own.
fn SaveFolder.read_own(self, folder: io.Folder) -> List<u8>? fails Trouble {
  // A longer file can't be its own, and may not fit in memory.
  found = read_save(folder, max(@contents?.size else 0, @unsure?.size else 0)) catch e {
    if e.reason is :too_large | :is_folder | :link | :not_file { fail Trouble { reason: not_own } }
    fail unreadable(e)
  }

  if found is not none and found != @contents and found != @unsure {
    fail Trouble { reason: not_own }
  }

  found
}

// Returns whether there's a save, and notes if it's the one that failed.
fn SaveFolder.find_own_save(edit self) -> Bool fails Trouble {
  found = @read_own(@folder) else return false
  if @unsure == found { @contents = @unsure.take() }
  true
}

// False if the folder has been moved, removed or replaced, so that the next game wouldn't find it.
fn SaveFolder.is_in_place(self) -> Bool {
  io.stat(@path) is some(named) and @folder.stat() is some(held) and named.is_same_file(held)
}

// A folder that has another save is left for other games to use.
fn SaveFolder.reopen(edit self) {
  (folder, lock) = claim_folder(@path)
  _ = @read_own(folder)
  (@folder, @lock) = (folder, lock)
}
