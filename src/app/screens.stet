// Moving about the list, and leaving a hunt for the list, the help or the shell.
part of app

pub fn App.select(edit self, index: Size) {
  require @screen is :list, index < @entries.size

  claim self == App { ..old self, selected: index }

  @selected = index
}

pub fn App.open_list(edit self) {
  claim @screen is :list and keeps_hunts(old self, self) and @last_played == old @last_played

  @drop_harmful_preview()
  @screen = :list
  @notice = none
  @is_new_best = false
}

pub fn App.open_help(edit self) {
  claim @is_showing_help and keeps_hunts(old self, self) and @last_played == old @last_played

  @drop_harmful_preview()
  @is_showing_help = true
}

pub fn App.close_help(edit self) {
  claim self == App { ..old self, is_showing_help: false }

  @is_showing_help = false
}

// The program is being stopped, or has been. The Enter that resumes it may repeat into the hunt.
pub fn App.suspend(edit self) {
  claim every entry in @entries { not would_enter_harm(entry.play) }
  claim keeps_hunts(old self, self) and self == App { ..old self, entries: @entries }

  @drop_harmful_preview()
}

// Drops a preview that a held Enter mustn't make, since it would get her caught or drop turns to
// redo.
fn App.drop_harmful_preview(edit self) {
  edit play = @entries[@selected].play
  if play.shown().outcome() is :caught or not play.history.future.is_empty() { play.cancel() }
}
