// Opening a reef, and the commands of its hunt.
part of app

// Carries on with the selected reef's hunt, or starts afresh if that one is over. Only a restart
// can follow a hunt that's over, so if one was undone it's redone, and the list drops nothing.
pub fn App.open_reef(edit self) {
  require not @is_showing_help, @question is none

  claim if (old self).play().now().outcome() is :hunting { @entries == old @entries }
  claim if (old self).play().now().outcome() is not :hunting
      and (old self).play().history.future.size > 0 {
    @play().now().turns == 0 and is_one_step_on((old self).play().history, @play().history)
  }

  claim @selected == old @selected and keeps_progress(old self, self)
  claim @screen is :hunt
  claim notes_change(old self, self)

  @screen = :hunt
  if @play().now().outcome() is :hunting { return }
  @command(if @play().history.future.is_empty() { :restart } else { :redo })
}

// Carries out a key's command, and keeps count of changes and of the reef's best.
pub fn App.command(edit self, command: Command) {
  require @screen is :hunt, not @is_showing_help, @question is none

  claim keeps_progress(old self, self)

  // A reef's best is the better of what it was and the win that's on the board, if any.
  spec played = old @selected
  spec best_before = (old @entries)[played].best
  claim if @screen is :hunt {
    win = score_for(@play().now())
    @entries[played].best == if is_no_worse(best_before, win) { best_before } else { win }
  }

  claim @is_new_best
    == (@entries[played].best != best_before
      or (old @is_new_best and @screen is :hunt and command is not :undo | :restart))

  claim notes_change(old self, self)

  // The notice that's on the screen never hides a preview, or how a hunt ended.
  claim @notice is none or @play().preview is none
  claim @notice is none or @play().now().outcome() is :hunting

  if command is :go and @play().now().outcome() is :home { return @list_next_reef() }

  // A command changes the history only by making, undoing or redoing one step. So counting the
  // steps shows any change, without comparing thousands of them. `notes_change` proves that.
  step_count = @play().history.past.size
  @notice = obey(edit @entries[@selected].play, command)
  if @play().history.past.size != step_count {
    @last_played = @selected
    @changes += 1
  }

  if command is :undo | :restart { @is_new_best = false }
  if @entries[@selected].update_best() { @is_new_best = true }
}

// Goes to the list with the next reef selected, so that its story is read before it's played.
fn App.list_next_reef(edit self) {
  @open_list()
  if @selected + 1 < @entries.size { @selected += 1 }
}
