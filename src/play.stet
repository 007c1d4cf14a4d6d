// A hunt as the player has it: each move is aimed and previewed before it's made, and can be
// undone and redone.
import ./advice { suggested_plan }
import ./body { Body, Fan, Move, Patch }
import ./color { Color }
import ./history { History, can_undo_to, is_one_step_on, is_strike_next }
import ./hunt { Hunt, Plan, Refusal }
import ./reef { Reef }
import ./skin { Stroke, max_strokes }

// Whose choice a plan's strokes are.
pub type Chooser = game | player

// A plan, and the hunt as that plan would leave it. With `is_redo`, making it redoes the turn that
// was last undone. Otherwise it's a new turn, even if the plan is the same.
pub data Preview { plan: Plan, hunt: Hunt, chosen_by: Chooser, is_redo: Bool = false }

pub type Play { pub readonly history: History, pub readonly preview: Preview? = none }
  // **The preview never lies.** It's always just what its plan would do now.
  claim if @preview is some(preview) { preview.hunt == @history.now.after(preview.plan) }
  // The only redo that's previewed is a strike, and its strokes are the player's own.
  claim if @preview is some(preview) and preview.is_redo {
    @history.future.last()?.step is some(:turn(plan))
      and plan == preview.plan
      and preview.hunt.outcome() is :caught
      and preview.chosen_by is :player
  }

pub fn Play.new(take reef: Frozen<Reef>) -> Play { Play.of(History.new(reef)) }

pub fn Play.of(take history: History) -> Play { Play { history } }

pub fn Play.now(self) -> read Hunt { @history.now }

// What the board shows.
pub fn Play.shown(self) -> read Hunt {
  if @preview is some(preview) { preview.hunt } else { @now() }
}

pub fn Play.aimed_move(self) -> Move? { @preview?.plan.move }

pub fn Play.is_repainting(self, patch: Patch) -> Bool {
  @preview is some(preview) and preview.plan.strokes.any(stroke => stroke.patch == patch)
}

pub fn Play.is_suggesting(self) -> Bool { @preview is some(preview) and preview.chosen_by is :game }

// Previews a move with the suggested strokes. If it's refused, nothing is aimed any more.
pub fn Play.aim(edit self, move: Move) {
  claim @history == old @history
  claim if succeeds { @aimed_move() == some(move) and @is_suggesting() } else { @preview is none }

  @cancel()
  @set_plan(suggested_plan(@now(), move), :game)
}

// Aims the next spread that has room, beginning with the one that moves her least.
pub fn Play.aim_next_spread(edit self) {
  claim @history == old @history
  claim if succeeds {
    @aimed_move() is some(:spread(_)) and @is_suggesting()
  } else {
    @preview is none
  }

  body = @now().body
  var fans = Fan.all().filter(fan => @now().reef.has_room_for(Body.spread_from(body.head(), fan)))
  fans.sort_by(fan => body.distance(Body.spread_from(body.head(), fan)))
  last_aimed = fans.find_where(fan => @aimed_move() == some(:spread(fan)))
  @cancel()
  if fans.is_empty() { fail Refusal.no_room }
  @aim(:spread(fans[if last_aimed is some(at) { (at + 1) % fans.size } else { 0 }]))
}

// What typing a patch's number does to a move that's aimed: the move stays, and its strokes become
// the player's own.
pub spec fn is_number_obeyed(before: Play, after: Play, patch: Patch) -> Bool {
  was = before.preview else return true
  preview = after.preview else return false
  typed = Stroke { patch, color: was.hunt.ground_under(patch) }
  preview.chosen_by is :player
    and not preview.is_redo
    and preview.plan.move == was.plan.move
    and if was.chosen_by is :game {
      preview.plan.strokes == [typed]
    } else if before.is_repainting(patch) {
      preview.plan.strokes == was.plan.strokes.filter(stroke => stroke.patch != patch)
    } else {
      preview.plan.strokes == was.plan.strokes.last_items(1) + [typed]
    }
}

// **Typed numbers are obeyed.** Two over a suggestion repaint just those two patches, each in the
// color of the ground that it's shown on.
pub proof fn two_numbers_mean_those_two(
  play: Play,
  between: Play,
  typed: Play,
  first: Patch,
  second: Patch,
) {
  require play.is_suggesting(), first != second
  require is_number_obeyed(play, between, first), is_number_obeyed(between, typed, second)

  claim every patch: Patch {
    typed.is_repainting(patch) == (patch == first or patch == second)
  }

  claim typed.preview is some(preview)
    and preview.plan.strokes == [
      Stroke { patch: first, color: play.shown().ground_under(first) },
      Stroke { patch: second, color: between.shown().ground_under(second) },
    ]
}

// Has a patch repainted to match the ground that it lands on, or no longer repainted if the player
// had chosen it. Any suggested strokes are dropped first, and a third stroke takes the place of the
// oldest. With no move aimed, she rests.
pub fn Play.toggle_stroke(edit self, patch: Patch) {
  claim @history == old @history
  claim succeeds == (@now().outcome() is :hunting)
  claim if succeeds { @aimed_move() == some((old self).aimed_move() else :rest) }
  claim not @is_suggesting()
  claim is_number_obeyed(old self, self, patch)
  claim if succeeds and not (old self).is_suggesting() {
    @is_repainting(patch) != (old self).is_repainting(patch)
  }

  claim if succeeds and @is_repainting(patch) {
    @shown().skin[patch] == (old self).shown().ground_under(patch)
  }

  claim every other: Patch {
    if other != patch and @is_repainting(other) { (old self).is_repainting(other) }
  }

  var plan = @plan_or_rest()
  if @is_suggesting() { plan.strokes = [] }
  var strokes = plan.strokes.filter(stroke => stroke.patch != patch)
  if strokes.size == plan.strokes.size {
    if strokes.size == max_strokes { strokes.remove(0) }
    strokes.push(Stroke { patch, color: @shown().ground_under(patch) })
  }

  @set_plan(Plan { move: plan.move, strokes }, :player)
}

// Gives the newest stroke the next color, as when she dresses for ground that's still ahead.
// If there's no stroke, it begins with her head. Suggested strokes are kept, as the player's own.
pub fn Play.cycle_color(edit self) {
  claim @history == old @history
  claim succeeds == (@now().outcome() is :hunting)
  claim if succeeds { @aimed_move() == some((old self).aimed_move() else :rest) }
  claim not @is_suggesting()
  claim every patch: Patch {
    if (old self).is_repainting(patch) { @is_repainting(patch) }
  }

  plan = @plan_or_rest()
  var strokes = copy plan.strokes
  newest = strokes.pop() else Stroke { patch: 0, color: @shown().skin[0] }
  strokes.push(Stroke { ..newest, color: Color.all[(Int(newest.color) + 1) % Color.all.size] })
  @set_plan(Plan { move: plan.move, strokes }, :player)
}

fn Play.plan_or_rest(self) -> Plan { @preview?.plan else Plan { move: :rest } }

fn Play.set_plan(edit self, take plan: Plan, chosen_by: Chooser) {
  @cancel()
  hunt = @now().after(plan)
  @preview = Preview { plan, hunt, chosen_by }
}

pub fn Play.cancel(edit self) { @preview = none }

// Makes the move that's being previewed, if there is one.
pub fn Play.commit(edit self) {
  claim @now() == (old self).shown()
  claim @preview is none
  claim if old @preview is some(preview) {
    can_undo_to(@history, old @history, :turn(preview.plan))
      and if preview.is_redo {
        is_one_step_on(old @history, @history)
      } else {
        @history.future.is_empty()
      }
  } else {
    @history == old @history
  }

  preview = @preview.take() else return
  if preview.is_redo { @history.redo() } else { _ = @history.add(Frozen.of(:turn(preview.plan))) }
}

// Goes back to the den. This can be undone too.
pub fn Play.restart(edit self) {
  claim @preview is none
  claim if old @history.now.turns == 0 {
    @history == old @history
  } else {
    @now() == Hunt.new(old @history.now.reef)
      and can_undo_to(@history, old @history, :restart)
      and @history.future.is_empty()
  }

  @cancel()
  _ = @history.add(Frozen.of(:restart))
}

// Takes back the last turn or restart, if there is one.
pub fn Play.undo(edit self) {
  claim @preview is none
  claim if (old @history).past.is_empty() {
    @history == old @history
  } else {
    is_one_step_on(@history, old @history)
  }

  @cancel()
  @history.undo()
}

// Makes the step that was last undone again. A turn that got her caught is only previewed, so that
// a held key can't make it. Returns false if there's nothing to redo.
pub fn Play.redo(edit self) -> Bool {
  claim result == (old @history.future.size > 0)
  claim if result and not is_strike_next(old @history) {
    is_one_step_on(old @history, @history)
  } else {
    @history == old @history
  }

  claim if is_strike_next(old @history) {
    @preview is some(preview) and preview.is_redo and @history.future.last()?.hunt == preview.hunt
  } else {
    @preview is none
  }

  @cancel()
  next = @history.future.last() else return false
  if next.hunt.outcome() is :caught and next.step is :turn(plan) {
    @preview = Preview { plan, hunt: next.hunt, chosen_by: :player, is_redo: true }
  } else {
    @history.redo()
  }

  true
}
