// What each key does during a hunt.
import extra/tui { Key }
import ./body { Move, Patch }
import ./play { Play }

pub type Command =
  | aim(Move)
  | next_spread
  | toggle_stroke(Patch)
  | cycle_color
  | go
  | cancel
  | undo
  | restart

pub const bindings: List<(Key, Command)> = [
  (:up, :aim(:glide(:north))),
  (:right, :aim(:glide(:east))),
  (:down, :aim(:glide(:south))),
  (:left, :aim(:glide(:west))),
  (:char('w'), :aim(:squeeze(:north))),
  (:char('d'), :aim(:squeeze(:east))),
  (:char('s'), :aim(:squeeze(:south))),
  (:char('a'), :aim(:squeeze(:west))),
  (:char(' '), :aim(:rest)),
  (:char('e'), :next_spread),
  (:char('1'), :toggle_stroke(0)),
  (:char('2'), :toggle_stroke(1)),
  (:char('3'), :toggle_stroke(2)),
  (:char('4'), :toggle_stroke(3)),
  (:char('5'), :toggle_stroke(4)),
  (:char('6'), :toggle_stroke(5)),
  (:char('c'), :cycle_color),
  (:enter, :go),
  (:escape, :cancel),
  (:char('u'), :undo),
  (:backspace, :undo),
  (:char('r'), :restart),
]

// Returns a notice for the player, if the command couldn't be carried out.
pub fn obey(edit play: Play, command: Command) -> Text? {
  // No command plays a turn other than the one that was being previewed.
  claim if command is not :undo | :restart {
    play.now == (old play).now or play.now == (old play).shown()
  }

  // A notice takes the preview's line on the screen, so there's never both.
  claim result is none or play.preview is none

  if play.now.outcome() is not :hunting and command is not :undo | :restart { return none }

  match command {
    :aim(move) if play.aimed_move() == some(move) => {
      // A key that's held down mustn't carry her into a strike.
      if play.shown().outcome() is not :caught { play.commit() }
    }
    :aim(move) => play.aim(move) catch refusal { return refusal.message }
    :next_spread => play.aim_next_spread() catch refusal { return refusal.message }
    :toggle_stroke(patch) => play.toggle_stroke(patch) catch refusal { return refusal.message }
    :cycle_color => play.cycle_color() catch refusal { return refusal.message }
    :go => play.commit()
    :cancel => play.cancel()
    :undo => play.undo()
    :restart => play.restart()
  }

  none
}
