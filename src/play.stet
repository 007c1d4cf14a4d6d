// A hunt as the player has it: each move is aimed and previewed before it's made, and can be
// undone.
import ./advice { suggested_plan }
import ./body { Body, Fan, Move, Patch }
import ./color { Color }
import ./hunt { Hunt, Plan, Refusal }
import ./reef { Reef }
import ./skin { Stroke, max_strokes }

// A plan, and the hunt as that plan would leave it.
pub data Preview { plan: Plan, hunt: Hunt }

pub type Play {
  pub readonly now: Hunt,
  pub readonly preview: Preview? = none,
  // What undoing goes back through, the latest last.
  pub readonly past: List<Frozen<Hunt>> = [],
}
  // **The preview never lies.** It's always just what its plan would do now.
  claim if @preview is some(preview) { preview.hunt == @now.after(preview.plan) }

pub fn Play.new(take reef: Frozen<Reef>) -> Play { Play { now: Hunt.new(reef) } }

// What the board shows.
pub fn Play.shown(self) -> read Hunt {
  if @preview is some(preview) { preview.hunt } else { @now }
}

pub fn Play.aimed_move(self) -> Move? { @preview?.plan.move }

pub fn Play.is_repainting(self, patch: Patch) -> Bool {
  @preview is some(preview) and preview.plan.strokes.any(stroke => stroke.patch == patch)
}

// Previews a move with the suggested strokes. If it's refused, nothing is aimed any more.
pub fn Play.aim(edit self, move: Move) {
  claim @now == old @now and @past == old @past
  claim if succeeds { @aimed_move() == some(move) } else { @preview is none }

  @cancel()
  @set_plan(suggested_plan(@now, move))
}

// Aims the next spread that has room, beginning with the one that moves her least.
pub fn Play.aim_next_spread(edit self) {
  claim @now == old @now and @past == old @past
  claim if succeeds { @aimed_move() is some(:spread(_)) } else { @preview is none }

  body = @now.body
  var fans = Fan.all().filter(fan => @now.reef.has_room_for(Body.spread_from(body.head(), fan)))
  fans.sort_by(fan => body.distance(Body.spread_from(body.head(), fan)))
  last_aimed = fans.find_where(fan => @aimed_move() == some(:spread(fan)))
  @cancel()
  if fans.is_empty() { fail Refusal.no_room }
  @aim(:spread(fans[if last_aimed is some(at) { (at + 1) % fans.size } else { 0 }]))
}

// Has a patch repainted to match the ground that it lands on, or no longer repainted if it was
// going to be. A third stroke takes the place of the oldest. With no move aimed, she rests.
pub fn Play.toggle_stroke(edit self, patch: Patch) {
  claim @now == old @now and @past == old @past
  claim succeeds == (@now.outcome() is :hunting)
  claim if succeeds { @aimed_move() == some((old self).aimed_move() else :rest) }
  claim if succeeds { @is_repainting(patch) != (old self).is_repainting(patch) }
  claim if succeeds and @is_repainting(patch) {
    @shown().skin[patch] == (old self).shown().ground_under(patch)
  }

  claim every other: Patch {
    if other != patch and @is_repainting(other) { (old self).is_repainting(other) }
  }

  plan = @plan_or_rest()
  var strokes = plan.strokes.filter(stroke => stroke.patch != patch)
  if strokes.size == plan.strokes.size {
    if strokes.size == max_strokes { strokes.remove(0) }
    strokes.push(Stroke { patch, color: @shown().ground_under(patch) })
  }

  @set_plan(Plan { move: plan.move, strokes })
}

// Gives the newest stroke the next color, as when she dresses for ground that's still ahead.
// If there's no stroke, it begins with her head.
pub fn Play.cycle_color(edit self) {
  claim @now == old @now and @past == old @past
  claim succeeds == (@now.outcome() is :hunting)
  claim if succeeds { @aimed_move() == some((old self).aimed_move() else :rest) }

  plan = @plan_or_rest()
  var strokes = copy plan.strokes
  newest = strokes.pop() else Stroke { patch: 0, color: @shown().skin[0] }
  strokes.push(Stroke { ..newest, color: Color.all[(Int(newest.color) + 1) % Color.all.size] })
  @set_plan(Plan { move: plan.move, strokes })
}

fn Play.plan_or_rest(self) -> Plan { @preview?.plan else Plan { move: :rest } }

fn Play.set_plan(edit self, take plan: Plan) {
  @cancel()
  hunt = @now.after(plan)
  @preview = Preview { plan, hunt }
}

pub fn Play.cancel(edit self) { @preview = none }

// Makes the move that's being previewed, if there is one.
pub fn Play.commit(edit self) {
  claim @now == (old self).shown()
  claim @preview is none
  claim @past == if old @preview is none { old @past } else { old @past + [Frozen.of(old @now)] }

  preview = @preview.take() else return
  @past.push(Frozen.of(replace(edit @now, preview.hunt)))
}

// Goes back to the den. This can be undone too.
pub fn Play.restart(edit self) {
  claim @preview is none
  claim if old @now.turns == 0 {
    @now == old @now and @past == old @past
  } else {
    @now == Hunt.new(old @now.reef) and @past == old @past + [Frozen.of(old @now)]
  }

  @cancel()
  if @now.turns == 0 { return }
  fresh = Hunt.new(@now.reef)
  @past.push(Frozen.of(replace(edit @now, fresh)))
}

// Takes back the last turn, if there is one.
pub fn Play.undo(edit self) {
  claim @preview is none
  claim if (old @past).is_empty() {
    @now == old @now and @past.is_empty()
  } else {
    @past + [Frozen.of(@now)] == old @past
  }

  @cancel()
  if @past.pop() is some(before) { @now = before.into_owned() }
}
