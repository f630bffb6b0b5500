// The folder that holds the save. One game at a time may use it.
import io
import settings
import ./app { App }
import ./progress

const file_name = "antiparticles.save"

// A game that has just been killed may hold its lock for a moment longer.
const lock_wait = 500ms

pub type SaveFolder {
  path: Path,
  folder: io.Folder,
  lock: io.Lock,
  // The save, as this game last read or wrote it.
  contents: List<u8>?,
}

// Why the folder can't be used, in words for the player.
pub data Trouble { reason: Text }

pub fn default_path() -> Path fails settings.Invalid {
  settings.path("XDG_STATE_HOME/antiparticles")
    else settings.path("HOME/.local/state/antiparticles")
    else fail settings.invalid("HOME", "it isn't set, and neither is XDG_STATE_HOME")
}

// Makes the folder if it's missing, and keeps other games out until the result is dropped.
pub fn SaveFolder.open(path: Path) -> SaveFolder fails Trouble {
  folder = io.Folder.open_or_create(path) catch e {
    fail Trouble { reason: "the folder can't be made or opened: {e.reason}" }
  }

  lock = folder.lock(lock_wait) catch e {
    fail Trouble {
      reason: if e.reason is :busy { "another game is using it" } else { "{e.reason}" },
    }
  }

  contents = read_save(folder) catch e {
    fail Trouble { reason: "{file_name} can't be read: {e.reason}" }
  }

  SaveFolder { path, folder, lock, contents }
}

fn read_save(folder: io.Folder) -> List<u8>? fails io.Error {
  folder.read(file_name) catch io.Error { reason: :missing, .. } { none }
}

pub fn SaveFolder.load(self) -> App fails Trouble {
  contents = @contents else return App.new()
  if progress.decode(contents) is some(saved) and App.restore(saved) is some(app) { return app }
  fail Trouble { reason: "{file_name} is damaged" }
}

// False if the save has gone, or that can't be told. It looks where the next game would, and
// neither makes nor claims a folder.
pub fn SaveFolder.is_as_left(self) -> Bool {
  if @contents is none { return true }
  found = read_save(io.Folder.open_to_read(@path)) catch _ { return false }
  found is not none
}

// Whatever happens, the file is then the old save or the new one, and never a part of either.
pub fn SaveFolder.save(edit self, take contents: List<u8>) fails Trouble {
  claim if succeeds {
    last io.Folder.save(_, name, written, _, _) returned _
      and name == file_name
      and written == old contents
  }

  // **No save is overwritten unless it has just been read, and is this game's own.**
  claim before io.Folder.save(_, _, _, _, _) {
    last read_save(_) returned found and (found is none or found == old @contents)
  }

  {
    if not @is_in_place() { @reopen() }
    @folder.save(file_name, contents)
  } catch io.Error(e) {
    fail Trouble { reason: "{file_name} can't be written: {e.reason}" }
  }

  @contents = contents
}

// False if the folder has been moved, removed or replaced, so that the next game wouldn't find it.
fn SaveFolder.is_in_place(self) -> Bool {
  io.stat(@path) is some(named) and @folder.stat() is some(held) and named.is_same_file(held)
}

fn SaveFolder.reopen(edit self) {
  reopened = SaveFolder.open(@path)
  if reopened.contents is not none and reopened.contents != @contents {
    fail Trouble { reason: "another game has saved in the folder" }
  }

  @folder = take reopened.folder
  @lock = take reopened.lock
}
