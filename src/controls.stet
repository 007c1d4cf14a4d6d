// What each key does during a hunt.
import extra/tui { Key }
import ./body { Move, Patch }
import ./history { can_redo_to, can_undo_to, is_one_step_on, is_strike_next }
import ./play { Play, is_number_obeyed }

pub type Command =
  | aim(Move)
  | next_spread
  | toggle_stroke(Patch)
  | cycle_color
  | go
  | cancel
  | undo
  | redo
  | restart

pub const bindings: List<(Key, Command)> = [
  (:up, :aim(:glide(:north))),
  (:right, :aim(:glide(:east))),
  (:down, :aim(:glide(:south))),
  (:left, :aim(:glide(:west))),
  (:char('w'), :aim(:squeeze(:north))),
  (:char('d'), :aim(:squeeze(:east))),
  (:char('s'), :aim(:squeeze(:south))),
  (:char('a'), :aim(:squeeze(:west))),
  (:char(' '), :aim(:rest)),
  (:char('e'), :next_spread),
  (:char('1'), :toggle_stroke(0)),
  (:char('2'), :toggle_stroke(1)),
  (:char('3'), :toggle_stroke(2)),
  (:char('4'), :toggle_stroke(3)),
  (:char('5'), :toggle_stroke(4)),
  (:char('6'), :toggle_stroke(5)),
  (:char('c'), :cycle_color),
  (:enter, :go),
  (:escape, :cancel),
  (:char('u'), :undo),
  (:backspace, :undo),
  (:char('U'), :redo),
  (:char('r'), :restart),
]

// A previewed move is made by Enter, or by its own key again unless it would get her caught.
spec fn confirms(play: Play, command: Command) -> Bool {
  preview = play.preview else return false
  command is :go or (command == :aim(preview.plan.move) and preview.hunt.outcome() is not :caught)
}

// Returns a notice for the player, if the command couldn't be carried out.
pub fn obey(edit play: Play, command: Command) -> Text? {
  spec before = old play
  spec is_hunting = before.now().outcome() is :hunting

  // A turn is played just when its preview is confirmed, and it's kept for undoing.
  claim if confirms(before, command) {
    play.now() == before.shown()
      and play.preview is none
      and before.preview is some(preview)
      and can_undo_to(play.history, before.history, :turn(preview.plan))
  } else if command is not :undo | :redo | :restart {
    play.history == before.history
  }

  // A new turn drops all that could be redone. A strike that's redone isn't new.
  claim if confirms(before, command) {
    if before.preview?.is_redo == true {
      is_one_step_on(before.history, play.history)
    } else {
      play.history.future.is_empty()
    }
  }

  claim if command is :redo {
    (result is not none) == (is_hunting and before.history.future.is_empty())
      and if is_strike_next(before.history) {
        play.history == before.history and play.preview?.is_redo == true
      } else if before.history.future.is_empty() {
        play.history == before.history and play.preview is none
      } else {
        is_one_step_on(before.history, play.history) and play.preview is none
      }
  }

  // Redoing never leads anywhere new. Only the hunt that she was in ever joins those that can be
  // redone.
  claim if command is :redo {
    play.now() == before.now() or can_redo_to(before.history, play.now())
  }

  claim every link in play.history.future {
    link.hunt == before.now() or can_redo_to(before.history, link.hunt)
  }

  // A key that's held down never gets her caught. App's claim covers a held Enter.
  claim if is_hunting and command is not :go | :undo | :restart {
    play.now().outcome() is not :caught
  }

  claim if command is :cancel | :undo | :restart { play.preview is none }
  claim if command is :undo and not before.history.past.is_empty() {
    is_one_step_on(play.history, before.history)
  } else if command is :restart and before.now().turns > 0 {
    play.now().turns == 0
      and can_undo_to(play.history, before.history, :restart)
      and play.history.future.is_empty()
  } else if command is :undo | :restart {
    play.history == before.history
  }

  // Until it's confirmed, a move is either previewed or refused with a notice.
  claim if is_hunting and command is :aim(move) and not confirms(before, command) {
    play.aimed_move() == some(move) or result is not none
  }

  claim if is_hunting and command is :toggle_stroke(patch) {
    play.is_repainting(patch) == (before.is_suggesting() or not before.is_repainting(patch))
      and is_number_obeyed(before, play, patch)
  }

  // A notice takes the line that shows the preview or how the hunt ended, so there's never both.
  claim result is none or (play.preview is none and play.now().outcome() is :hunting)

  if play.now().outcome() is not :hunting and command is not :undo | :redo | :restart {
    return none
  }

  match command {
    :aim(move) if play.aimed_move() == some(move) => {
      // A key that's held down mustn't carry her into a strike.
      if play.shown().outcome() is not :caught { play.commit() }
    }
    :aim(move) => play.aim(move) catch refusal { return refusal.message }
    :next_spread => play.aim_next_spread() catch refusal { return refusal.message }
    :toggle_stroke(patch) => play.toggle_stroke(patch) catch refusal { return refusal.message }
    :cycle_color => play.cycle_color() catch refusal { return refusal.message }
    :go => play.commit()
    :cancel => play.cancel()
    :undo => play.undo()
    :redo => if not play.redo() and play.now().outcome() is :hunting { return "Nothing to redo." }
    :restart => play.restart()
  }

  none
}
