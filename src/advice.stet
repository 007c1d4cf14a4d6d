// Suggests which patches to repaint, so that the player needn't choose them on every turn.
import ./body { Move }
import ./hunt { Hunt, Plan }
import ./skin { Stroke, Strokes, max_strokes }

// Matches two wrong patches to the ground that they land on. It chooses the pair that escapes a
// strike if any does, and then the one that hunters notice least. It doesn't look beyond this turn.
pub fn suggested_plan(hunt: Hunt, move: Move) -> Plan {
  landed = hunt.after(Plan { move })
  mends = landed.wrong_patches().map(patch => Stroke { patch, color: landed.ground_under(patch) })
  if mends.size <= max_strokes { return Plan { move, strokes: mends } }

  var best = Plan { move }, best_danger = (true, Int.max_value())
  for at, first in mends {
    for second in mends[at + 1..] {
      plan = Plan { move, strokes: [first, second] }
      danger = danger_of(hunt.after(plan))
      if danger < best_danger { (best, best_danger) = (plan, danger) }
    }
  }

  best
}

fn danger_of(hunt: Hunt) -> (Bool, Int) {
  (hunt.outcome() is :caught, hunt.hunters.sum(hunter => hunter.noticed.sum()))
}
