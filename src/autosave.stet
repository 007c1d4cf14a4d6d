// Saves the game after each change. The writing is done by a task of its own, so that no key waits
// for the disk, and changes that come during one write are saved together by the next.
import tasks
import ./app { App }
import ./progress { Progress }
import ./save_status { SaveStatus }
import ./store { Damage, Store }

// The view leaves its progress here for the writer, and the writer leaves how the save stands.
shared port Tray = TrayState { offer, offered_changes, take_offer, report, status, is_writing }

default Tray = TrayState {}

type TrayState {
  waiting: Frozen<Progress>? = none,
  // The game's count of changes at the last offer.
  changes: Size = 0,
  // This is none if there's no writer, as when a test runs the view alone.
  save_status: SaveStatus? = none,
}

const offered = tasks.Notify.new()
pub const reported = tasks.Notify.new()

// How long q or Ctrl-Z waits for the disk.
const patience = 5s

fn TrayState.offer(edit self, take progress: Frozen<Progress>, changes: Size) {
  (@waiting, @changes) = (progress, changes)
  if edit @save_status is some(status) { status.is_writing = true }
  offered.wake_all()
}

fn TrayState.offered_changes(self) -> Size { @changes }

fn TrayState.take_offer(edit self) -> (Frozen<Progress>, SaveStatus)? {
  status = try @save_status
  (try @waiting.take(), status)
}

fn TrayState.report(edit self, take status: SaveStatus) {
  @save_status = SaveStatus { ..status, is_writing: @waiting is not none }
  reported.wake_all()
}

fn TrayState.status(self) -> SaveStatus? { @save_status }

fn TrayState.is_writing(self) -> Bool { @save_status is some(status) and status.is_writing }

// Replaces a new game with the saved one, if there is one.
pub fn restore(edit store: Store, edit app: App) {
  loaded = store.load() catch trouble {
    news = damage_news(store.damage) else "Can't read the save: {trouble.reason()}."
    return app.set_save_status(SaveStatus { ..app.save_status, news })
  }

  if loaded is some(restored) { app = restored }
  app.set_save_status(SaveStatus { ..app.save_status, news: damage_news(store.damage) })
}

fn damage_news(damage: Damage?) -> Text? {
  match try damage {
    :in_place => "The save was damaged, so it wasn't used. It couldn't be set aside."
    :kept_as(name) => "The save was damaged, so it wasn't used. It's been kept as {name}."
  }
}

// Runs the game with the writer beside it, and returns the game's exit status.
pub fn with_writer(edit store: Store, edit app: App, run_game: fn(edit App) -> u8) -> u8 {
  Tray.report(app.save_status)
  tasks.cancel_when_with(
    edit store,
    () => run_game(edit app),
    lent => {
      while offered.wait_for_item(() => Tray.take_offer()) is :ok((progress, status)) {
        Tray.report(write(edit lent, progress, status))
      }
    },
  )
}

// Saves the progress unless it's on the disk already, and returns how the save then stands.
fn write(edit store: Store, progress: Frozen<Progress>, before: SaveStatus) -> SaveStatus {
  var saved = before.saved
  if saved == progress {
    saved = still_on_disk(store, saved)

    // If a write has failed, the disk may hold what it tried, so the next is never skipped.
    if saved is not none and before.failure is none { return before }
  }

  store.save(progress) catch trouble {
    return SaveStatus {
      saved: still_on_disk(store, saved),
      failure: trouble.reason(),
      news: damage_news(store.damage) else before.news,
    }
  }

  SaveStatus { saved: progress, news: damage_news(store.damage) }
}

// Returns the last save, or none if it's no longer on the disk. A blank one has nothing to lose, so
// it isn't looked for.
fn still_on_disk(store: Store, saved: Frozen<Progress>?) -> Frozen<Progress>? {
  progress = try saved
  if progress.is_blank() or store.holds(progress) { progress } else { none }
}

// Offers the progress if it has changed, and tells the game how the save stands. Call this at the
// top of the view.
pub fn keep_up(edit app: App) {
  if app.changes != Tray.offered_changes() { offer(app) }
  take_status(edit app)
}

// Waits until the game is saved or that has failed. It tries again after an earlier failure, or if
// the save has gone.
pub fn save_now(edit app: App) {
  offer(app)
  _ = wait_for_writer(edit app, patience)
}

// Asks the writer to save the progress, and doesn't wait.
pub fn offer(app: App) { Tray.offer(Frozen.of(app.progress()), app.changes) }

// Waits until no save is waiting or under way, and tells the game how the save then stands. Returns
// false if the time runs out first, or the task is canceled.
pub fn wait_for_writer(edit app: App, time: Duration) -> Bool {
  is_done = reported.wait_until(time, () => not Tray.is_writing())
  take_status(edit app)
  is_done
}

fn take_status(edit app: App) {
  if Tray.status() is some(status) { app.set_save_status(status) }
}
