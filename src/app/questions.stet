// The questions on quitting and on forgetting a reef.
part of app

// Returns true if the game may end at once. If there's something to lose, it asks instead.
pub fn App.request_quit(edit self) -> Bool {
  claim result == is_saved(old self)
  claim result or @question is some(:quit)

  claim keeps_hunts(old self, self)
  claim self == App { ..old self, entries: @entries, question: @question }

  if @standing() is :saved { return true }
  @drop_harmful_preview()
  @question = :quit
  false
}

// Asks whether to forget the selected reef, if it has a best, or anything to undo or redo.
pub fn App.request_forget(edit self) {
  require @screen is :list

  spec chosen = (old @entries)[old @selected]
  claim if chosen.best is none
      and chosen.play.history.past.size == 0
      and chosen.play.history.future.size == 0 {
    self == old self
  } else {
    self == App { ..old self, question: :forget }
  }

  if not @entries[@selected].record().is_blank() { @question = :forget }
}

pub fn App.forget(edit self) {
  require @question is some(:forget)

  claim @question is none and @selected == old @selected and @last_played == old @last_played
  claim @changes > old @changes and @save_status == old @save_status
  claim @entries[@selected].best is none
    and @play().history.past.size == 0
    and @play().now().turns == 0
  claim @play().history.future.size == 0
  claim @entries.size == old @entries.size
    and every i, entry in old @entries { i == @selected or @entries[i] == entry }

  @entries[@selected] = Entry.new(@play().now().reef)
  @question = none
  @changes += 1
}

pub fn App.close_question(edit self) {
  claim self == App { ..old self, question: none }

  @question = none
}
