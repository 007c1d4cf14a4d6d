// The state of the interface. It knows nothing about how it's drawn. Its methods are in app/.
part app/hunting, app/questions, app/saving, app/screens, app/terms

import ./controls { Command, obey }
import ./entry { Entry }
import ./history { are_steps_of, is_one_step_on }
import ./play { Play }
import ./progress { Progress, Record }
import ./reef { Reef }
import ./save_status { SaveStatus, Standing }
import ./stars { is_no_worse, score_for }

pub type Screen = list | hunt
pub type Question = quit | forget

pub type App {
  pub readonly entries: List<Entry>,
  pub readonly selected: Size = 0,
  pub readonly screen: Screen = :list,
  pub readonly is_showing_help: Bool = false,
  // A question covers the screen or the help, which come back when it's closed.
  pub readonly question: Question? = none,
  // Why the last key did nothing.
  pub readonly notice: Text? = none,
  // The turn that was just played won the reef for the first time, or beat its best.
  pub readonly is_new_best: Bool = false,
  // The reef of the last turn, undo, redo or restart.
  pub readonly last_played: Size = 0,
  // How many times the progress has changed in this run.
  pub readonly changes: Size = 0,
  pub readonly save_status: SaveStatus,
}
  claim @selected < @entries.size and @last_played < @entries.size
  // A held Enter never gets her caught, or costs her turns to redo. Enter also leads back to a
  // hunt, so a move that would do either is never left waiting behind the list, the help or a
  // question.
  claim every i, entry in @entries {
    if would_enter_harm(entry.play) {
      i == @selected and @screen is :hunt and not @is_showing_help and @question is none
    }
  }

pub fn App.new(reefs: [Reef]) -> App {
  require not reefs.is_empty()

  entries = reefs.map(reef => Entry.new(Frozen.of(reef)))
  blank = Progress { records: records_of(entries), last_played: 0 }
  App { entries, save_status: SaveStatus { saved: Frozen.of(blank) } }
}

pub fn App.play(self) -> read Play { @entries[@selected].play }
