// One reef of the list, with its best result and its hunt, which is kept while the player looks at
// another.
import ./history { History }
import ./play { Play }
import ./progress { Record }
import ./reef { Reef }
import ./stars { Score, score_for }

pub data Entry { play: Play, best: Score? = none }

pub fn Entry.new(take reef: Frozen<Reef>) -> Entry { Entry { play: Play.new(reef) } }

// Returns none if the record is another reef's, or its steps can't be made on this one.
pub fn Entry.restored(reef: Reef, record: Record) -> Entry? {
  if record.reef != reef.name { return none }
  history = try History.replayed(Frozen.of(reef), record.steps, record.undone)
  Entry { play: Play.of(history), best: record.best }
}

pub fn Entry.record(self) -> Record {
  Record {
    reef: @play.now().reef.name,
    best: @best,
    steps: @play.history.steps(),
    undone: @play.history.undone(),
  }
}

// Makes the hunt the reef's best if it's a win that beats it. Returns whether it did.
pub fn Entry.update_best(edit self) -> Bool {
  score = score_for(@play.now()) else return false
  if not score.beats(@best) { return false }
  @best = score
  true
}
