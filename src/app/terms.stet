// The terms that App's claims use. They restate its rules on purpose, so no code may share them.
part of app

// Any new turn drops all that could be redone.
spec fn would_enter_harm(play: Play) -> Bool {
  preview = play.preview else return false
  preview.hunt.outcome() is :caught or (not preview.is_redo and play.history.future.size > 0)
}

// Nothing is lost, apart from the preview of a move that would get her caught or drop turns to
// redo.
spec fn keeps_hunts(before: App, after: App) -> Bool {
  after.entries.size == before.entries.size and every i, entry in before.entries {
    after.entries[i].best == entry.best
      and after.entries[i].play.history == entry.play.history
      and (would_enter_harm(entry.play) or after.entries[i] == entry)
  }
}

// No reef's best gets worse, and only the selected one changes at all.
spec fn keeps_progress(before: App, after: App) -> Bool {
  after.entries.size == before.entries.size and every i in 0..before.entries.size {
    is_no_worse(after.entries[i].best, before.entries[i].best)
      and (i == before.selected or after.entries[i] == before.entries[i])
  }
}

// A turn, an undo, a redo or a restart is counted, so that it gets saved, and its reef becomes the
// last played. It doesn't pass for saved.
spec fn notes_change(before: App, after: App) -> Bool {
  was = before.entries[before.selected]
  entry = after.entries.get(before.selected) else return false
  after.save_status == before.save_status
    and if entry.play.history == was.play.history {
      after.last_played == before.last_played
    } else {
      after.last_played == before.selected and after.changes > before.changes
    }
}

spec fn are_recorded(app: App, records: [Record]) -> Bool {
  records.size == app.entries.size and every i, entry in app.entries {
    records[i].reef == entry.play.now().reef.name
      and records[i].best == entry.best
      and are_steps_of(entry.play.history.past, records[i].steps)
      and are_steps_of(entry.play.history.future, records[i].undone)
  }
}

spec fn is_progress_of(app: App, progress: Progress) -> Bool {
  progress.last_played == app.last_played and are_recorded(app, progress.records)
}

// Every reef's best and hunt are what the next start would find, and no save is about to change
// that.
spec fn is_saved(app: App) -> Bool {
  saved = app.save_status.saved else return false
  are_recorded(app, saved.records) and not app.save_status.is_writing
}

spec fn is_played_on(app: App, reefs: [Reef]) -> Bool {
  reefs.size == app.entries.size
    and every i, entry in app.entries { entry.play.now().reef == reefs[i] }
}

// The entries are those that `left` begins with, apart from their previews.
spec fn are_restored(entries: [Entry], left: App) -> Bool {
  entries.size <= left.entries.size and every i, entry in entries {
    entry.best == left.entries[i].best and entry.play.history == left.entries[i].play.history
  }
}
