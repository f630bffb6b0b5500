// Saves in the background, so that keys don't wait for a flush. Other calls on a stalled disk do
// hold them up.
import tasks
import ./app { App }
import ./progress { Progress, Work }
import ./save_folder { SaveFolder }

// While keys keep coming, saves are this far apart.
const pause = 200ms

// A save is given up after this long, so that the player is told and can quit. A write, the rename
// and the flush after it can't be cut short, so a save may take longer, and still succeed.
pub const time_to_save = 10s

// Why a save is asked for. The player is leaving if the game may be about to end or be suspended.
table Occasion | pauses_between_saves: Bool | checks_folder_first: Bool {
  playing      | true                       | false
  leaving      | false                      | true
}

const changed = tasks.Notify.new()
pub const failure_changed = tasks.Notify.new()

pub shared port Saves = Outbox {
  take_folder,
  offer,
  close,
  next,
  finish,
  forget_saved,
  saved_work,
  failure,
  is_settled,
  has_job,
  occasion,
}

// This one saves nothing, as with --no-save.
default Saves = Outbox.new(App.new().progress(), none)

// What the game has handed over to be saved, and what became of it.
pub type Outbox {
  // This waits here until `run` takes it.
  folder: SaveFolder?,
  // What the next game would find. It's none once the save is missed, until one succeeds.
  saved: Progress?,
  // Only the latest offer is kept, since it includes the earlier ones.
  waiting: Progress? = none,
  is_writing: Bool = false,
  // It's `leaving` if any offer that's waiting was, and once the outbox is closed.
  occasion: Occasion = :playing,
  // A closed outbox ignores offers.
  is_open: Bool,
  // Why the last save failed, if it did.
  failure: Text? = none,
}
  claim every method except [finish, forget_saved] { @saved == old @saved }

pub fn Outbox.new(take saved: Progress, take folder: SaveFolder?) -> Outbox {
  Outbox { is_open: folder is not none, folder, saved }
}

fn Outbox.take_folder(edit self) -> SaveFolder? { @folder.take() }

fn Outbox.offer(edit self, take progress: Progress, occasion: Occasion) {
  if not @is_open { return }
  @waiting = progress
  if occasion is :leaving { @occasion = :leaving }
  changed.wake_all()
}

pub fn Outbox.close(edit self) {
  (@is_open, @occasion) = (false, :leaving)
  changed.wake_all()
}

// Returns what has to be written, if anything does. A failed save may have left either file.
fn Outbox.next(edit self) -> Progress? {
  offered = @waiting.take()
  @is_writing = offered is some(progress) and (progress != @saved or @failure is not none)
  if @is_open { @occasion = :playing }
  changed.wake_all()
  if @is_writing { offered } else { none }
}

fn Outbox.finish(edit self, take progress: Progress, take failure: Text?) {
  claim @failure == old failure
    and @saved == if @failure is none { old progress } else { old @saved }

  if failure is none { @saved = progress }
  if failure != @failure { failure_changed.wake_all() }
  (@failure, @is_writing) = (failure, false)
  changed.wake_all()
}

fn Outbox.forget_saved(edit self) {
  claim @saved is none

  @saved = none
}

// With no save, the next game starts afresh.
pub fn Outbox.saved_work(self) -> List<Work> { @saved?.work else App.new().progress().work }

pub fn Outbox.failure(self) -> Text? { @failure }
fn Outbox.is_settled(self) -> Bool { @waiting is none and not @is_writing }
fn Outbox.has_job(self) -> Bool { @waiting is not none or not @is_open }
fn Outbox.occasion(self) -> Occasion { @occasion }

pub fn save_soon(take progress: Progress) { Saves.offer(progress, :playing) }

// Returns once the folder is known to hold it, or saving it has failed.
pub fn save_now(take progress: Progress) {
  Saves.offer(progress, :leaving)
  _ = changed.wait_until(forever, () => Saves.is_settled())
}

// Writes what's offered, until the outbox is closed and empty. A signal doesn't cut that short.
pub fn run() {
  claim never uses files except [files.read, SaveFolder.save]

  // **Nothing counts as saved until its bytes have been written.**
  claim before Saves.finish(offered, failure) {
    failure is not none
      or (last SaveFolder.save(_, contents) returned _ and progress.decode(contents) == offered)
  }

  var folder = Saves.take_folder() else return
  tasks.uncanceled(forever, () => {
    while changed.wait_until(forever, () => Saves.has_job()) and not Saves.is_settled() {
      if tasks.limit_waits(time_to_save, () => save_next(edit folder)) {
        _ = changed.wait_until(pause, () => not Saves.occasion().pauses_between_saves)
      }
    }
  })
}

// Returns false if nothing had to be written.
fn save_next(edit folder: SaveFolder) -> Bool {
  if Saves.occasion().checks_folder_first { folder.check() }
  forget_if_missed(folder)
  offered = Saves.next() else return false
  failure = write(edit folder, offered)
  forget_if_missed(folder)
  Saves.finish(offered, failure)
  true
}

// While the save is missed, no work counts as saved. Checking can miss it, and so can writing.
fn forget_if_missed(folder: SaveFolder) {
  if folder.is_missed { Saves.forget_saved() }
}

// Returns why it failed, if it did.
fn write(edit folder: SaveFolder, offered: Progress) -> Text? {
  folder.save(progress.encode(offered)) catch e { return e.reason }
  none
}
