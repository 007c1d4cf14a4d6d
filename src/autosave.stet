// Saves the game after each change. The writing is done by a task of its own, so that no key waits
// for the disk, and changes that come during one write are saved together by the next.
import sockets
import tasks
import extra/term_ui as ui
import ./app { App }
import ./progress { Progress, SaveStatus }
import ./store { Damage, Store }

// The view leaves its progress here, and the writer leaves how the last write went.
shared port Tray = TrayState { offer, offered_changes, take_offer, report, status, is_settled }

default Tray = TrayState {}

type TrayState {
  waiting: Frozen<Progress>? = none,
  // The game's count of changes at the last offer.
  changes: Size = 0,
  is_writing: Bool = false,
  last_status: SaveStatus? = none,
}

const offered = tasks.Notify.new()
pub const reported = tasks.Notify.new()

// How long q or Ctrl-Z waits for the disk.
const patience = 5s

// How long the game waits for the disk after a signal or a closed terminal.
pub const last_wait = 1m

fn TrayState.offer(edit self, take progress: Frozen<Progress>, changes: Size) {
  (@waiting, @changes) = (progress, changes)
  offered.wake_all()
}

fn TrayState.offered_changes(self) -> Size { @changes }

fn TrayState.take_offer(edit self) -> Frozen<Progress>? {
  @is_writing = @waiting is not none
  @waiting.take()
}

fn TrayState.report(edit self, take status: SaveStatus) {
  (@last_status, @is_writing) = (status, false)
  reported.wake_all()
}

fn TrayState.status(self) -> SaveStatus? {
  last = try @last_status
  SaveStatus { ..last, is_writing: not @is_settled() }
}

fn TrayState.is_settled(self) -> Bool { @waiting is none and not @is_writing }

pub data Writer { store: Store, status: SaveStatus }

// Replaces a new game with the saved one, if there is one.
pub fn Writer.restore(edit self, edit app: App) {
  loaded = @store.load() catch trouble {
    @status.news = damage_news(@store.damage) else "Can't read the save: {trouble.reason()}."
    return Tray.report(@status)
  }

  if loaded is some(restored) { app = restored }
  @status = SaveStatus { ..app.save_status, news: damage_news(@store.damage) }
  Tray.report(@status)
}

fn damage_news(damage: Damage?) -> Text? {
  match try damage {
    :in_place => "The save was damaged, so it wasn't used. It couldn't be set aside."
    :kept_as(name) => "The save was damaged, so it wasn't used. It's been kept as {name}."
  }
}

// Saves what the view offers, until the task is canceled.
pub fn Writer.write_offers(edit self) {
  while offered.wait_for_item(() => Tray.take_offer()) is :ok(progress) {
    @write(progress)
    Tray.report(@status)
  }
}

// If a write has failed, the disk may hold what it tried, so the next is never skipped.
fn Writer.write(edit self, progress: Frozen<Progress>) {
  if @status.saved == progress { @check_last_save() }
  if @status.saved == progress and @status.failure is none { return }
  @store.save(progress) catch trouble {
    @status.failure = trouble.reason()
    if damage_news(@store.damage) is some(news) { @status.news = news }
    return @check_last_save()
  }

  @status = SaveStatus { saved: progress, news: damage_news(@store.damage) }
}

// Stops counting on the last save if it's no longer on the disk. A blank one has nothing to lose.
fn Writer.check_last_save(edit self) {
  saved = @status.saved else return
  if not saved.is_blank() and not @store.holds(saved) { @status.saved = none }
}

// Call this at the top of the view.
pub fn keep_up(edit app: App) {
  if app.changes != Tray.offered_changes() { offer(app) }
  take_status(edit app)

  // Nothing is written while the game is suspended, and it may never be resumed.
  ui.intercept_keys(event => {
    if event is :key(:char('z'), :ctrl) { save_now(edit app) }
    false
  })
}

// Waits until the game is saved or that has failed. It tries again after an earlier failure, or if
// the save has gone.
pub fn save_now(edit app: App) {
  offer(app)
  _ = settles_within(patience)
  take_status(edit app)
}

// Saves for the last time. It waits as long as that takes, but no longer than `last_wait` once a
// signal has come or the terminal has closed.
pub fn finish(edit app: App) {
  offer(app)

  // A signal cancels this first wait. A terminal can also close without sending one.
  is_settled = Terminal.is_terminal(:input) and settles_within(forever)
  if not is_settled {
    // A second SIGINT would otherwise end the program at once, and without a word.
    _ = sockets.ignore_signals([:int], () => {
      tasks.uncanceled(forever, () => settles_within(last_wait))
    })
  }

  take_status(edit app)
}

fn offer(app: App) { Tray.offer(Frozen.of(app.progress()), app.changes) }

fn settles_within(time: Duration) -> Bool { reported.wait_until(time, () => Tray.is_settled()) }

fn take_status(edit app: App) {
  if Tray.status() is some(status) { app.set_save_status(status) }
}
