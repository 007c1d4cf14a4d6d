// What's saved of the game, how it comes back, and whether the save is up to date.
part of app

pub fn App.progress(self) -> Progress {
  claim is_progress_of(self, result)

  Progress { records: records_of(@entries), last_played: @last_played }
}

fn records_of(entries: [Entry]) -> List<Record> { entries.map(entry => entry.record()) }

// Carries on from an earlier run. Returns none if that progress can't be made on these reefs.
pub fn App.restored(reefs: [Reef], progress: Progress) -> App? {
  claim if result is some(app) {
    app.screen is :list
      and app.selected == progress.last_played
      and app.save_status.saved == Frozen.of(progress)
  }

  // Any game's own progress is accepted, and brings back each reef's best, hunt, undo and redo.
  claim every left: App {
    if is_progress_of(left, progress) and is_played_on(left, reefs) {
      result is some(app)
        and app.entries.size == left.entries.size
        and are_restored(app.entries, left)
    }
  }

  if progress.records.size != reefs.size or progress.last_played >= reefs.size { return none }

  var entries = List<Entry>()
  for i, record in progress.records {
    invariant entries.size == i and every entry in entries { entry.play.preview is none }
    invariant every left: App {
      if is_progress_of(left, progress) and is_played_on(left, reefs) {
        are_restored(entries, left)
      }
    }

    entries.push(try Entry.restored(reefs[i], record))
  }

  App {
    entries,
    selected: progress.last_played,
    last_played: progress.last_played,
    save_status: SaveStatus { saved: Frozen.of(progress) },
  }
}

pub fn App.set_save_status(edit self, take status: SaveStatus) {
  claim self == App { ..old self, save_status: status }

  @save_status = status
}

pub fn App.standing(self) -> Standing {
  claim (result is :saved) == is_saved(self)

  @save_status.standing(records_of(@entries))
}
