// A hunt as the player has it: each move is aimed and previewed before it's made, and can be
// undone and redone.
import ./advice { suggested_plan }
import ./body { Body, Fan, Move, Patch }
import ./color { Color }
import ./hunt { Hunt, Plan, Refusal }
import ./reef { Reef }
import ./skin { Stroke, max_strokes }

// Whose choice a plan's strokes are. With `redo`, the plan is the turn that was last undone.
pub type Chooser = game | player | redo

// A plan, and the hunt as that plan would leave it.
pub data Preview { plan: Plan, hunt: Hunt, chosen_by: Chooser }

// Something that can be undone.
pub type Step = turn(Plan) | restart

// Returns none if the step can't be made.
fn after_step(hunt: Hunt, step: Step) -> Hunt? {
  match step {
    :turn(plan) => hunt.after(plan) catch _ { return none }
    :restart => if hunt.turns == 0 { none } else { Hunt.new(hunt.reef) }
  }
}

pub type Play {
  pub readonly now: Hunt,
  pub readonly preview: Preview? = none,
  // What undoing goes back through, the latest last.
  pub readonly past: List<Frozen<Hunt>> = [],
  // What was done to each hunt in `past`, to get the next.
  pub readonly steps: List<Frozen<Step>> = [],
  // The hunts that undoing has left, the nearest last.
  pub readonly future: List<Frozen<Hunt>> = [],
  // The step that led to each hunt in `future`.
  pub readonly undone: List<Frozen<Step>> = [],
}
  // **The preview never lies.** It's always just what its plan would do now.
  claim if @preview is some(preview) { preview.hunt == @now.after(preview.plan) }
  // Undoing leads all the way back to the start, so a hunt that has begun has something to undo.
  claim if @past.size == 0 { @now.turns == 0 } else { @past[0].turns == 0 }
  // The steps tell the whole story, from the start to now.
  claim @steps.size == @past.size
  claim hunt_at(@past, @now, 0) == Hunt.new(@now.reef)
  claim every i, step in @steps { after_step(@past[i], step) == hunt_at(@past, @now, i + 1) }
  claim every hunt in @past { hunt.reef == @now.reef }
  // The steps that were undone carry that story on from now.
  claim @undone.size == @future.size
  claim every i, step in @undone {
    after_step(hunt_at(@future, @now, i + 1), step) == @future[i]
  }
  claim every hunt in @future { hunt.reef == @now.reef }
  claim if @preview is some(preview) and preview.chosen_by is :redo {
    @undone.last() is some(:turn(plan))
      and plan == preview.plan
      and preview.hunt.outcome() is :caught
  }

// The past and the future both end next to now.
spec fn hunt_at(hunts: [Frozen<Hunt>], now: Hunt, at: Int) -> Hunt {
  if 0 <= at < hunts.size { hunts[at] } else { now }
}

// The two differ at most in their previews.
pub spec fn is_same_history(a: Play, b: Play) -> Bool {
  a.now == b.now
    and a.past == b.past
    and a.steps == b.steps
    and a.future == b.future
    and a.undone == b.undone
}

// `later` is one step further along the same history. Undoing and redoing lead from one to the
// other.
pub spec fn is_one_step_on(earlier: Play, later: Play) -> Bool {
  step = earlier.undone.last() else return false
  later.past == earlier.past + [Frozen.of(earlier.now)]
    and later.steps == earlier.steps + [step]
    and later.future + [Frozen.of(later.now)] == earlier.future
    and later.undone + [step] == earlier.undone
}

pub spec fn is_strike_next(play: Play) -> Bool {
  play.future.last() is some(next) and next.outcome() is :caught
}

pub fn Play.new(take reef: Frozen<Reef>) -> Play { Play { now: Hunt.new(reef) } }

// Plays the steps from the start, and works out where those that were undone would lead. Returns
// none if one of them can't be made.
pub fn Play.replayed(reef: Frozen<Reef>, steps: [Frozen<Step>], undone: [Frozen<Step>]) -> Play? {
  claim if result is some(play) {
    play.now.reef == reef and play.steps == steps and play.undone == undone and play.preview is none
  }

  // **A hunt comes back exactly as it was left,** with all that can be undone or redone.
  claim every left: Play {
    if left.now.reef == reef and left.steps == steps and left.undone == undone {
      result is some(play) and is_same_history(play, left)
    }
  }

  var play = Play.new(reef)
  for done, step in steps {
    invariant play.now.reef == reef and play.steps == steps[..done] and play.preview is none
    invariant every left: Play {
      if left.now.reef == reef and left.steps == steps {
        play.now == hunt_at(left.past, left.now, done) and play.past == left.past[..done]
      }
    }

    if not play.make(step) { return none }
  }

  future = try future_of(play.now, undone)
  Play { ..play, future, undone }
}

// Where the undone steps lead from `now`. Returns none if one of them can't be made.
fn future_of(now: Hunt, undone: [Frozen<Step>]) -> List<Frozen<Hunt>>? {
  claim if result is some(future) {
    future.size == undone.size and every i, step in undone {
      after_step(hunt_at(future, now, i + 1), step) == future[i] and future[i].reef == now.reef
    }
  }

  claim every left: Play {
    if left.now == now and left.undone == undone {
      result is some(future) and future == left.future
    }
  }

  var hunt = Frozen.of(now), future = List.filled(undone.size, hunt)
  for at, step in reverse undone {
    invariant future.size == undone.size
      and hunt == hunt_at(future, now, at)
      and hunt.reef == now.reef
    invariant every i in at..undone.size {
      after_step(hunt_at(future, now, i + 1), undone[i]) == future[i] and future[i].reef == now.reef
    }

    invariant every left: Play {
      if left.now == now and left.undone == undone {
        every i in at..undone.size { future[i] == left.future[i] }
      }
    }

    hunt = Frozen.of(try after_step(hunt, step))
    future[at] = hunt
  }

  future
}

// What the board shows.
pub fn Play.shown(self) -> read Hunt {
  if @preview is some(preview) { preview.hunt } else { @now }
}

pub fn Play.aimed_move(self) -> Move? { @preview?.plan.move }

pub fn Play.is_repainting(self, patch: Patch) -> Bool {
  @preview is some(preview) and preview.plan.strokes.any(stroke => stroke.patch == patch)
}

pub fn Play.is_suggesting(self) -> Bool { @preview is some(preview) and preview.chosen_by is :game }

// Previews a move with the suggested strokes. If it's refused, nothing is aimed any more.
pub fn Play.aim(edit self, move: Move) {
  claim is_same_history(self, old self)
  claim if succeeds { @aimed_move() == some(move) and @is_suggesting() } else { @preview is none }

  @cancel()
  @set_plan(suggested_plan(@now, move), :game)
}

// Aims the next spread that has room, beginning with the one that moves her least.
pub fn Play.aim_next_spread(edit self) {
  claim is_same_history(self, old self)
  claim if succeeds {
    @aimed_move() is some(:spread(_)) and @is_suggesting()
  } else {
    @preview is none
  }

  body = @now.body
  var fans = Fan.all().filter(fan => @now.reef.has_room_for(Body.spread_from(body.head(), fan)))
  fans.sort_by(fan => body.distance(Body.spread_from(body.head(), fan)))
  last_aimed = fans.find_where(fan => @aimed_move() == some(:spread(fan)))
  @cancel()
  if fans.is_empty() { fail Refusal.no_room }
  @aim(:spread(fans[if last_aimed is some(at) { (at + 1) % fans.size } else { 0 }]))
}

// What typing a patch's number does to a move that's aimed: the move stays, and its strokes become
// the player's own.
pub spec fn is_number_obeyed(before: Play, after: Play, patch: Patch) -> Bool {
  was = before.preview else return true
  preview = after.preview else return false
  typed = Stroke { patch, color: was.hunt.ground_under(patch) }
  preview.chosen_by is :player
    and preview.plan.move == was.plan.move
    and if was.chosen_by is :game {
      preview.plan.strokes == [typed]
    } else if before.is_repainting(patch) {
      preview.plan.strokes == was.plan.strokes.filter(stroke => stroke.patch != patch)
    } else {
      preview.plan.strokes == was.plan.strokes.last_items(1) + [typed]
    }
}

// **Typed numbers are obeyed.** Two over a suggestion repaint just those two patches, each in the
// color of the ground that it's shown on.
pub proof fn two_numbers_mean_those_two(
  play: Play,
  between: Play,
  typed: Play,
  first: Patch,
  second: Patch,
) {
  require play.is_suggesting(), first != second
  require is_number_obeyed(play, between, first), is_number_obeyed(between, typed, second)

  claim every patch: Patch {
    typed.is_repainting(patch) == (patch == first or patch == second)
  }

  claim typed.preview is some(preview)
    and preview.plan.strokes == [
      Stroke { patch: first, color: play.shown().ground_under(first) },
      Stroke { patch: second, color: between.shown().ground_under(second) },
    ]
}

// Has a patch repainted to match the ground that it lands on, or no longer repainted if the player
// had chosen it. Any suggested strokes are dropped first, and a third stroke takes the place of the
// oldest. With no move aimed, she rests.
pub fn Play.toggle_stroke(edit self, patch: Patch) {
  claim is_same_history(self, old self)
  claim succeeds == (@now.outcome() is :hunting)
  claim if succeeds { @aimed_move() == some((old self).aimed_move() else :rest) }
  claim not @is_suggesting()
  claim is_number_obeyed(old self, self, patch)
  claim if succeeds and not (old self).is_suggesting() {
    @is_repainting(patch) != (old self).is_repainting(patch)
  }

  claim if succeeds and @is_repainting(patch) {
    @shown().skin[patch] == (old self).shown().ground_under(patch)
  }

  claim every other: Patch {
    if other != patch and @is_repainting(other) { (old self).is_repainting(other) }
  }

  var plan = @plan_or_rest()
  if @is_suggesting() { plan.strokes = [] }
  var strokes = plan.strokes.filter(stroke => stroke.patch != patch)
  if strokes.size == plan.strokes.size {
    if strokes.size == max_strokes { strokes.remove(0) }
    strokes.push(Stroke { patch, color: @shown().ground_under(patch) })
  }

  @set_plan(Plan { move: plan.move, strokes }, :player)
}

// Gives the newest stroke the next color, as when she dresses for ground that's still ahead.
// If there's no stroke, it begins with her head. Suggested strokes are kept, as the player's own.
pub fn Play.cycle_color(edit self) {
  claim is_same_history(self, old self)
  claim succeeds == (@now.outcome() is :hunting)
  claim if succeeds { @aimed_move() == some((old self).aimed_move() else :rest) }
  claim not @is_suggesting()
  claim every patch: Patch {
    if (old self).is_repainting(patch) { @is_repainting(patch) }
  }

  plan = @plan_or_rest()
  var strokes = copy plan.strokes
  newest = strokes.pop() else Stroke { patch: 0, color: @shown().skin[0] }
  strokes.push(Stroke { ..newest, color: Color.all[(Int(newest.color) + 1) % Color.all.size] })
  @set_plan(Plan { move: plan.move, strokes }, :player)
}

fn Play.plan_or_rest(self) -> Plan { @preview?.plan else Plan { move: :rest } }

fn Play.set_plan(edit self, take plan: Plan, chosen_by: Chooser) {
  require chosen_by is not :redo

  @cancel()
  hunt = @now.after(plan)
  @preview = Preview { plan, hunt, chosen_by }
}

pub fn Play.cancel(edit self) { @preview = none }

// Makes a new step, which drops all that was undone. Returns false, and does nothing, if the step
// can't be made.
fn Play.make(edit self, take step: Step) -> Bool {
  require @preview is none

  next = after_step(@now, step) else return false
  @past.push(Frozen.of(replace(edit @now, next)))
  @steps.push(Frozen.of(step))
  @future.clear()
  @undone.clear()
  true
}

// Makes the move that's being previewed, if there is one.
pub fn Play.commit(edit self) {
  claim @now == (old self).shown()
  claim @preview is none
  claim @past == if old @preview is none { old @past } else { old @past + [Frozen.of(old @now)] }
  claim match (old @preview)?.chosen_by {
    none => is_same_history(self, old self)
    some(:redo) => is_one_step_on(old self, self)
    some(_) => @future.is_empty()
  }

  preview = @preview.take() else return
  if preview.chosen_by is :redo { @step_forward() } else { _ = @make(:turn(preview.plan)) }
}

// Goes back to the den. This can be undone too.
pub fn Play.restart(edit self) {
  claim @preview is none
  claim if old @now.turns == 0 {
    is_same_history(self, old self)
  } else {
    @now == Hunt.new(old @now.reef)
      and @past == old @past + [Frozen.of(old @now)]
      and @future.is_empty()
  }

  @cancel()
  _ = @make(:restart)
}

// Takes back the last turn, if there is one.
pub fn Play.undo(edit self) {
  claim @preview is none
  claim if (old @past).is_empty() {
    is_same_history(self, old self)
  } else {
    is_one_step_on(self, old self)
  }

  @cancel()
  if @past.pop() is some(before) {
    @future.push(Frozen.of(replace(edit @now, before.into_owned())))
  }

  if @steps.pop() is some(step) { @undone.push(step) }
}

// Makes the step that was last undone again. A turn that got her caught is only previewed, so that
// a held key can't make it. Returns false if there's nothing to redo.
pub fn Play.redo(edit self) -> Bool {
  claim result == (old @future.size > 0)
  claim if result and not is_strike_next(old self) {
    is_one_step_on(old self, self)
  } else {
    is_same_history(self, old self)
  }

  claim if is_strike_next(old self) {
    @preview is some(preview)
      and preview.chosen_by is :redo
      and @future.last() == Frozen.of(preview.hunt)
  } else {
    @preview is none
  }

  @cancel()
  next = @future.last() else return false
  if next.outcome() is :caught and @undone.last() is some(:turn(plan)) {
    @preview = Preview { plan, hunt: next, chosen_by: :redo }
  } else {
    @step_forward()
  }

  true
}

fn Play.step_forward(edit self) {
  require @preview is none

  if @future.pop() is some(next) { @past.push(Frozen.of(replace(edit @now, next.into_owned()))) }
  if @undone.pop() is some(step) { @steps.push(step) }
}

// **After a turn or restart is redone, undo takes back just that.** And what's redone is just where
// she was before she undid it.
pub proof fn undo_and_redo_cancel_out(a: Play, b: Play, c: Play) {
  claim if is_one_step_on(a, b) and is_one_step_on(c, b) { is_same_history(a, c) }
  claim if is_one_step_on(b, a) and is_one_step_on(b, c) { is_same_history(a, c) }
}
