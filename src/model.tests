// Plays random turns on the real reefs, and compares the game with a slow model of its rules. The
// model calls none of the game's rules, and reads only a reef's data.
import random
import ./body { Body, Move }
import ./color { Color }
import ./grid { Direction, Spot }
import ./hunt { Hunt, Plan }
import ./patrol { Patrol }
import ./reef { Reef }
import ./reefs
import ./senses { Pose, is_in_view }
import ./skin { Stroke }

// The name of a cell's color, such as "pale_sand", or "rock".
fn ground(reef: Reef, x: Int, y: Int) -> Text {
  if not (0 <= x < 20 and 0 <= y < 9) { return "rock" }
  if reef.seabed.rows[y][x] is some(color) { color.name } else { "rock" }
}

// Walks a straight line from the hunter, and rounds to the nearest cell at each step.
pub fn sees(reef: Reef, patrol: Patrol, pose: Pose, spot: Spot) -> Bool {
  dx = spot.x - pose.spot.x
  dy = spot.y - pose.spot.y
  ahead = match pose.facing {
    :north => -dy
    :east => dx
    :south => dy
    :west => -dx
  }

  if ahead != max(dx.abs(), dy.abs()) or ahead > patrol.range { return false }
  for step in 1..=ahead {
    part = F64(step) / F64(ahead) * 0.9999  // A tie rounds toward the hunter's own line.
    x = (F64(dx) * part).round().to_int() else panic("not a number")
    y = (F64(dy) * part).round().to_int() else panic("not a number")
    if ground(reef, pose.spot.x + x, pose.spot.y + y) == "rock" { return false }
  }

  true
}

fn noticed(reef: Reef, patrol: Patrol, pose: Pose, spots: [Spot], spot: Spot, worn: Str) -> Int {
  under = ground(reef, spot.x, spot.y)
  if worn == under or not sees(reef, patrol, pose, spot) { return 0 }
  match patrol.kind {
    :wrasse => if worn[5..] == under[5..] { 0 } else { 1 }
    :shark => if worn[..4] == under[..4] { 0 } else { 1 }
    :moray => {
      sides =
        [(1, 0), (-1, 0), (0, 1), (0, -1)].map(((x, y)) => Spot { x: spot.x + x, y: spot.y + y })
      sides.count(side => not spots.has(side) and ground(reef, side.x, side.y) == under)
    }
  }
}

data ModelHunter { clock: Int = 0, suspicion: Int = 0, last_gain: Int = 0 }

// Starts her anywhere that she fits, so that short walks reach every part of a reef.
fn dropped_anywhere(reef: Reef, edit rng: random.Rng) -> Hunt {
  loop {
    den = Spot { x: rng.below(20), y: rng.below(9) }
    if reef.has_room_for(Body.spread_from(den, reef.fan)) {
      return Hunt.new(Frozen.of(Reef { ..reef, den }))
    }
  }
}

test "hunters notice just what the model says" (seed: u64) {
  var rng = random.new(seed)
  moves = Move.all_but_rest() + [Move.rest]
  for reef in reefs.all() {
    var hunt = dropped_anywhere(reef, edit rng), models = reef.patrols.map(_ => ModelHunter {})
    for _ in 0..30 {
      stroke = Stroke { patch: rng.below(6), color: Color.all[rng.below(6)] }
      hunt = hunt.after(Plan { move: moves[rng.below(moves.size)], strokes: [stroke] }) catch _ {
        continue
      }

      spots = hunt.body.spots
      for index, patrol in reef.patrols {
        edit model = models[index]
        if model.last_gain == 0 { model.clock += 1 }
        pose = patrol.round[model.clock % patrol.round.size]
        gains = [0, 1, 2, 3, 4, 5].map(
          patch => noticed(reef, patrol, pose, spots, spots[patch], hunt.skin[patch].name)
        )
        model.last_gain = gains.sum()
        model.suspicion = if model.last_gain > 0 {
          model.suspicion + model.last_gain
        } else {
          max(model.suspicion - 1, 0)
        }

        expect hunt.hunters[index].pose() == pose
        expect hunt.hunters[index].noticed.map(amount => Int(amount)) == gains
        expect hunt.hunters[index].suspicion == model.suspicion
      }

      expect (hunt.outcome() is :caught) == models.any(model => model.suspicion >= 6)
    }
  }
}

test "every view on every reef is the model's" {
  for reef in reefs.all() {
    for patrol in reef.patrols {
      for pose in patrol.round {
        for cell in 0..180 {
          spot = Spot { x: cell % 20, y: cell / 20 }
          expect is_in_view(reef.seabed, pose, patrol.range, spot) == sees(reef, patrol, pose, spot)
        }
      }
    }
  }
}
