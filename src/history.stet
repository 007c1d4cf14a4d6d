// A hunt, with all that can be undone and redone.
import ./hunt { Hunt, Plan }
import ./reef { Reef }

// Something that can be undone.
pub type Step = turn(Plan) | restart

// A step, and the hunt that undoing or redoing it leads to.
pub data Link { step: Frozen<Step>, hunt: Hunt }

// In both lists, the link that's nearest to now is the last.
pub type History {
  pub readonly now: Hunt,
  pub readonly past: List<Frozen<Link>> = [],
  pub readonly future: List<Frozen<Link>> = [],
}
  // Undoing leads all the way back to the start, so a hunt that has begun has something to undo.
  claim if @past.size == 0 { @now.turns == 0 } else { @past[0].hunt.turns == 0 }
  claim hunt_at(@past, @now, 0) == Hunt.new(@now.reef)
  // The steps tell the whole story, from the start to now.
  claim every i, link in @past {
    after_step(link.hunt, link.step) == hunt_at(@past, @now, i + 1)
  }
  claim every link in @past { link.hunt.reef == @now.reef }
  // The steps that were undone carry that story on from now.
  claim every i, link in @future {
    after_step(hunt_at(@future, @now, i + 1), link.step) == link.hunt
  }
  claim every link in @future { link.hunt.reef == @now.reef }

// Returns none if the step can't be made.
fn after_step(hunt: Hunt, step: Step) -> Hunt? {
  match step {
    :turn(plan) => hunt.after(plan) catch _ { return none }
    :restart => if hunt.turns == 0 { none } else { Hunt.new(hunt.reef) }
  }
}

pub fn History.new(take reef: Frozen<Reef>) -> History { History { now: Hunt.new(reef) } }

// The steps that can be undone, the latest last.
pub fn History.steps(self) -> List<Frozen<Step>> {
  claim are_steps_of(@past, result)

  @past.map(link => link.step)
}

// The steps that can be redone, the next last.
pub fn History.undone(self) -> List<Frozen<Step>> {
  claim are_steps_of(@future, result)

  @future.map(link => link.step)
}

// Makes a new step, which drops all that was undone. Returns false, and does nothing, if the step
// can't be made.
pub fn History.add(edit self, take step: Frozen<Step>) -> Bool {
  claim result == (after_step(old @now, step) is not none)
  claim if result {
    @now == after_step(old @now, step) and can_undo_to(self, old self, step) and @future.is_empty()
  } else {
    self == old self
  }

  next = after_step(@now, step) else return false
  @past.push(Frozen.of(Link { step, hunt: replace(edit @now, next) }))
  @future.clear()
  true
}

// Takes back the last step, if there is one.
pub fn History.undo(edit self) {
  claim if (old @past).is_empty() { self == old self } else { is_one_step_on(self, old self) }

  cross(edit @now, edit @past, edit @future)
}

// Makes the step that was last undone again, if there is one.
pub fn History.redo(edit self) {
  claim if (old @future).is_empty() { self == old self } else { is_one_step_on(old self, self) }

  cross(edit @now, edit @future, edit @past)
}

// Follows the nearest link on one side, and leaves it on the other as the way back.
fn cross(edit now: Hunt, edit ahead: List<Frozen<Link>>, edit behind: List<Frozen<Link>>) {
  var link = ahead.pop() else return
  link.edit_value(crossed => swap(edit crossed.hunt, edit now))
  behind.push(link)
}

// Rebuilds a history as the player made it: by making every step, and then undoing those that were
// undone. Returns none if a step can't be made.
pub fn History.replayed(
  reef: Frozen<Reef>,
  steps: [Frozen<Step>],
  undone: [Frozen<Step>],
) -> History? {
  claim if result is some(history) { has_steps(history, reef, steps, undone) }

  // **A hunt comes back exactly as it was left,** with all that can be undone or redone.
  claim every left: History {
    if has_steps(left, reef, steps, undone) { result == left }
  }

  in_order = steps + undone.reversed()
  var history = History.new(reef)
  for made, step in in_order {
    invariant has_steps(history, reef, in_order[..made], [])
    invariant every left: History {
      if has_steps(left, reef, steps, undone) { is_retracing(history, left) }
    }

    if not history.add(step) { return none }
  }

  for count in 0..undone.size {
    invariant has_steps(history, reef, in_order[..in_order.size - count], undone[..count])
    invariant every left: History {
      if has_steps(left, reef, steps, undone) { is_retracing(history, left) }
    }

    history.undo()
  }

  history
}

// **After a turn or restart is redone, undo takes back just that.** And what's redone is just where
// she was before she undid it.
pub proof fn undo_and_redo_cancel_out(a: History, b: History, c: History) {
  claim if is_one_step_on(a, b) and is_one_step_on(c, b) { a == c }
  claim if is_one_step_on(b, a) and is_one_step_on(b, c) { a == c }
}

// The rest are the terms that claims use.

// The past and the future both end next to now.
spec fn hunt_at(links: [Frozen<Link>], now: Hunt, at: Int) -> Hunt {
  if 0 <= at < links.size { links[at].hunt } else { now }
}

// The hunt that's this many steps from the start, counting those that were undone.
spec fn hunt_after_steps(history: History, count: Int) -> Hunt {
  if count <= history.past.size {
    hunt_at(history.past, history.now, count)
  } else {
    hunt_at(history.future, history.now, history.past.size + history.future.size - count)
  }
}

// Each hunt of `history` is the one that `left` has at the same place.
spec fn is_retracing(history: History, left: History) -> Bool {
  history.now == hunt_after_steps(left, history.past.size)
    and every i, link in history.past { link.hunt == hunt_after_steps(left, i) }
    and every i, link in history.future { link.hunt == hunt_at(left.future, left.now, i) }
}

pub spec fn are_steps_of(links: [Frozen<Link>], steps: [Frozen<Step>]) -> Bool {
  steps.size == links.size and every i, link in links { steps[i] == link.step }
}

spec fn has_steps(
  history: History,
  reef: Reef,
  steps: [Frozen<Step>],
  undone: [Frozen<Step>],
) -> Bool {
  history.now.reef == reef
    and are_steps_of(history.past, steps)
    and are_steps_of(history.future, undone)
}

// Undoing this step leads from `later` to the hunt that `earlier` is at, with the same past.
pub spec fn can_undo_to(later: History, earlier: History, step: Step) -> Bool {
  later.past == earlier.past + [Frozen.of(Link { step: Frozen.of(step), hunt: earlier.now })]
}

pub spec fn can_redo_to(history: History, hunt: Hunt) -> Bool {
  any link in history.future { link.hunt == hunt }
}

// `later` is one step further along the same history. Undoing and redoing lead from one to the
// other.
pub spec fn is_one_step_on(earlier: History, later: History) -> Bool {
  next = earlier.future.last() else return false
  later.now == next.hunt
    and can_undo_to(later, earlier, next.step)
    and later.future + [next] == earlier.future
}

pub spec fn is_strike_next(history: History) -> Bool {
  history.future.last() is some(next) and next.hunt.outcome() is :caught
}
