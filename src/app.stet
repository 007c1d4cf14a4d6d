// The state of the interface. It knows nothing about how it's drawn.
import ./controls { Command, obey }
import ./entry { Entry }
import ./history { are_steps_of, is_one_step_on }
import ./play { Play }
import ./progress { Progress, Record }
import ./reef { Reef }
import ./save_status { SaveStatus, Standing }
import ./stars { is_no_worse, score_for }

pub type Screen = list | hunt
pub type Question = quit | forget

pub type App {
  pub readonly entries: List<Entry>,
  pub readonly selected: Size = 0,
  pub readonly screen: Screen = :list,
  pub readonly is_showing_help: Bool = false,
  // A question covers the screen or the help, which come back when it's closed.
  pub readonly question: Question? = none,
  // Why the last key did nothing.
  pub readonly notice: Text? = none,
  // The turn that was just played won the reef for the first time, or beat its best.
  pub readonly is_new_best: Bool = false,
  // The reef of the last turn, undo, redo or restart.
  pub readonly last_played: Size = 0,
  // How many times the progress has changed in this run.
  pub readonly changes: Size = 0,
  pub readonly save_status: SaveStatus,
}
  claim @selected < @entries.size and @last_played < @entries.size
  // A held Enter never gets her caught, or costs her turns to redo. Enter also leads back to a
  // hunt, so a move that would do either is never left waiting behind the list, the help or a
  // question.
  claim every i, entry in @entries {
    if would_enter_harm(entry.play) {
      i == @selected and @screen is :hunt and not @is_showing_help and @question is none
    }
  }

// Any new turn drops all that could be redone.
spec fn would_enter_harm(play: Play) -> Bool {
  preview = play.preview else return false
  preview.hunt.outcome() is :caught or (not preview.is_redo and play.history.future.size > 0)
}

pub fn App.new(reefs: [Reef]) -> App {
  require not reefs.is_empty()

  entries = reefs.map(reef => Entry.new(Frozen.of(reef)))
  blank = Progress { records: records_of(entries), last_played: 0 }
  App { entries, save_status: SaveStatus { saved: Frozen.of(blank) } }
}

spec fn is_progress_of(app: App, progress: Progress) -> Bool {
  progress.last_played == app.last_played and are_recorded(app, progress.records)
}

spec fn are_recorded(app: App, records: [Record]) -> Bool {
  records.size == app.entries.size and every i, entry in app.entries {
    records[i].reef == entry.play.now().reef.name
      and records[i].best == entry.best
      and are_steps_of(entry.play.history.past, records[i].steps)
      and are_steps_of(entry.play.history.future, records[i].undone)
  }
}

spec fn is_played_on(app: App, reefs: [Reef]) -> Bool {
  reefs.size == app.entries.size
    and every i, entry in app.entries { entry.play.now().reef == reefs[i] }
}

// The entries are those that `left` begins with, apart from their previews.
spec fn are_restored(entries: [Entry], left: App) -> Bool {
  entries.size <= left.entries.size and every i, entry in entries {
    entry.best == left.entries[i].best and entry.play.history == left.entries[i].play.history
  }
}

// Carries on from an earlier run. Returns none if that progress can't be made on these reefs.
pub fn App.restored(reefs: [Reef], progress: Progress) -> App? {
  claim if result is some(app) {
    app.screen is :list
      and app.selected == progress.last_played
      and app.save_status.saved == Frozen.of(progress)
  }

  // Any game's own progress is accepted, and brings back each reef's best, hunt, undo and redo.
  claim every left: App {
    if is_progress_of(left, progress) and is_played_on(left, reefs) {
      result is some(app)
        and app.entries.size == left.entries.size
        and are_restored(app.entries, left)
    }
  }

  if progress.records.size != reefs.size or progress.last_played >= reefs.size { return none }

  var entries = List<Entry>()
  for i, record in progress.records {
    invariant entries.size == i and every entry in entries { entry.play.preview is none }
    invariant every left: App {
      if is_progress_of(left, progress) and is_played_on(left, reefs) {
        are_restored(entries, left)
      }
    }

    entries.push(try Entry.restored(reefs[i], record))
  }

  App {
    entries,
    selected: progress.last_played,
    last_played: progress.last_played,
    save_status: SaveStatus { saved: Frozen.of(progress) },
  }
}

pub fn App.progress(self) -> Progress {
  claim is_progress_of(self, result)

  Progress { records: records_of(@entries), last_played: @last_played }
}

fn records_of(entries: [Entry]) -> List<Record> { entries.map(entry => entry.record()) }

pub fn App.set_save_status(edit self, take status: SaveStatus) {
  claim self == App { ..old self, save_status: status }

  @save_status = status
}

// Every reef's best and hunt are what the next start would find, and no save is about to change
// that.
spec fn is_saved(app: App) -> Bool {
  saved = app.save_status.saved else return false
  are_recorded(app, saved.records) and not app.save_status.is_writing
}

pub fn App.standing(self) -> Standing {
  claim (result is :saved) == is_saved(self)

  @save_status.standing(records_of(@entries))
}

pub fn App.play(self) -> read Play { @entries[@selected].play }

pub fn App.select(edit self, index: Size) {
  require @screen is :list, index < @entries.size

  claim self == App { ..old self, selected: index }

  @selected = index
}

// A turn, an undo, a redo or a restart is counted, so that it gets saved, and its reef becomes the
// last played. It doesn't pass for saved.
spec fn notes_change(before: App, after: App) -> Bool {
  was = before.entries[before.selected]
  entry = after.entries.get(before.selected) else return false
  after.save_status == before.save_status
    and if entry.play.history == was.play.history {
      after.last_played == before.last_played
    } else {
      after.last_played == before.selected and after.changes > before.changes
    }
}

// No reef's best gets worse, and only the selected one changes at all.
spec fn keeps_progress(before: App, after: App) -> Bool {
  after.entries.size == before.entries.size and every i in 0..before.entries.size {
    is_no_worse(after.entries[i].best, before.entries[i].best)
      and (i == before.selected or after.entries[i] == before.entries[i])
  }
}

// Carries on with the selected reef's hunt, or starts afresh if that one is over. Only a restart
// can follow a hunt that's over, so if one was undone it's redone, and the list drops nothing.
pub fn App.open_reef(edit self) {
  require not @is_showing_help, @question is none

  claim if (old self).play().now().outcome() is :hunting { @entries == old @entries }
  claim if (old self).play().now().outcome() is not :hunting
      and (old self).play().history.future.size > 0 {
    @play().now().turns == 0 and is_one_step_on((old self).play().history, @play().history)
  }

  claim @selected == old @selected and keeps_progress(old self, self)
  claim @screen is :hunt
  claim notes_change(old self, self)

  @screen = :hunt
  if @play().now().outcome() is :hunting { return }
  @command(if @play().history.future.is_empty() { :restart } else { :redo })
}

// Nothing is lost, apart from the preview of a move that would get her caught or drop turns to
// redo.
spec fn keeps_hunts(before: App, after: App) -> Bool {
  after.entries.size == before.entries.size and every i, entry in before.entries {
    after.entries[i].best == entry.best
      and after.entries[i].play.history == entry.play.history
      and (would_enter_harm(entry.play) or after.entries[i] == entry)
  }
}

pub fn App.open_list(edit self) {
  claim @screen is :list and keeps_hunts(old self, self) and @last_played == old @last_played

  @drop_harmful_preview()
  @screen = :list
  @notice = none
  @is_new_best = false
}

pub fn App.open_help(edit self) {
  claim @is_showing_help and keeps_hunts(old self, self) and @last_played == old @last_played

  @drop_harmful_preview()
  @is_showing_help = true
}

pub fn App.close_help(edit self) {
  claim self == App { ..old self, is_showing_help: false }

  @is_showing_help = false
}

// The program is being stopped, or has been. The Enter that resumes it may repeat into the hunt.
pub fn App.suspend(edit self) {
  claim every entry in @entries { not would_enter_harm(entry.play) }
  claim keeps_hunts(old self, self) and self == App { ..old self, entries: @entries }

  @drop_harmful_preview()
}

// Returns true if the game may end at once. If there's something to lose, it asks instead.
pub fn App.request_quit(edit self) -> Bool {
  claim result == is_saved(old self)
  claim result or @question is some(:quit)

  claim keeps_hunts(old self, self)
  claim self == App { ..old self, entries: @entries, question: @question }

  if @standing() is :saved { return true }
  @drop_harmful_preview()
  @question = :quit
  false
}

// Asks whether to forget the selected reef, if it has a best, or anything to undo or redo.
pub fn App.request_forget(edit self) {
  require @screen is :list

  spec chosen = (old @entries)[old @selected]
  claim if chosen.best is none
      and chosen.play.history.past.size == 0
      and chosen.play.history.future.size == 0 {
    self == old self
  } else {
    self == App { ..old self, question: :forget }
  }

  if not @entries[@selected].record().is_blank() { @question = :forget }
}

pub fn App.forget(edit self) {
  require @question is some(:forget)

  claim @question is none and @selected == old @selected and @last_played == old @last_played
  claim @changes > old @changes and @save_status == old @save_status
  claim @entries[@selected].best is none
    and @play().history.past.size == 0
    and @play().now().turns == 0
  claim @play().history.future.size == 0
  claim @entries.size == old @entries.size
    and every i, entry in old @entries { i == @selected or @entries[i] == entry }

  @entries[@selected] = Entry.new(@play().now().reef)
  @question = none
  @changes += 1
}

pub fn App.close_question(edit self) {
  claim self == App { ..old self, question: none }

  @question = none
}

fn App.drop_harmful_preview(edit self) {
  edit play = @entries[@selected].play
  if play.shown().outcome() is :caught or not play.history.future.is_empty() { play.cancel() }
}

pub fn App.command(edit self, command: Command) {
  require @screen is :hunt, not @is_showing_help, @question is none

  claim keeps_progress(old self, self)

  // A reef's best is the better of what it was and the win that's on the board, if any.
  spec played = old @selected
  spec best_before = (old @entries)[played].best
  claim if @screen is :hunt {
    win = score_for(@play().now())
    @entries[played].best == if is_no_worse(best_before, win) { best_before } else { win }
  }

  claim @is_new_best
    == (@entries[played].best != best_before
      or (old @is_new_best and @screen is :hunt and command is not :undo | :restart))

  claim notes_change(old self, self)

  // The notice that's on the screen never hides a preview, or how a hunt ended.
  claim @notice is none or @play().preview is none
  claim @notice is none or @play().now().outcome() is :hunting

  if command is :go and @play().now().outcome() is :home { return @list_next_reef() }

  // A command changes the history only by making, undoing or redoing one step. So counting the
  // steps shows any change, without comparing thousands of them. `notes_change` proves that.
  step_count = @play().history.past.size
  @notice = obey(edit @entries[@selected].play, command)
  if @play().history.past.size != step_count {
    @last_played = @selected
    @changes += 1
  }

  if command is :undo | :restart { @is_new_best = false }
  if @entries[@selected].update_best() { @is_new_best = true }
}

// Goes to the list with the next reef selected, so that its story is read before it's played.
fn App.list_next_reef(edit self) {
  @open_list()
  if @selected + 1 < @entries.size { @selected += 1 }
}
