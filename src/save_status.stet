// How the save stands. The writer in autosave.stet keeps one SaveStatus up to date, and App has a
// copy of it. All that the player is told about the save comes from that copy.
import ./progress { Progress, Record }

pub data SaveStatus {
  // What the next start would find, or none if the last save has gone or can't be read.
  saved: Frozen<Progress>?,
  // A save is waiting or under way.
  is_writing: Bool = false,
  // Why the last try to save didn't work. The hunt and the list say "Not saved" by this, and not by
  // the Standing, which is `slow` for a moment after every change. So their warning never flickers,
  // and stays up until a save has worked.
  failure: Text? = none,
  // What happened to a save that couldn't be used.
  news: Text? = none,
}

// Whether ending the game now would lose anything, and why. It's worked out when it's needed, and
// never stored.
pub type Standing = saved | slow | failed(Text)

// `records` are the reefs as they are now. A save that's under way could still change what's on the
// disk or mend a failure, so that comes first.
pub fn SaveStatus.standing(self, records: [Record]) -> Standing {
  if @is_writing { return :slow }
  if @saved is some(saved) and saved.records == records { return :saved }
  if @failure is some(reason) { :failed(reason) } else { :slow }
}
