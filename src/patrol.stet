// A hunter's kind and its round, which are fixed for a reef.
import ./grid { Direction, Spot }
import ./senses { Kind, Pose, Range }

// `round` has a pose for each turn, and starts again when it ends.
pub data Patrol { kind: Kind, range: Range, round: List<Pose> } where round.size > 0

// In `steps`, each of ^ > v < swims one cell, and each of n e s w looks that way without moving.
// Rounds are part of the program, so one that doesn't end where it began is a bug.
pub fn Patrol.new(kind: Kind, range: Range, start: Spot, steps: Str) -> Patrol {
  var round = List<Pose>(), spot = start
  for letter in steps.chars {
    (facing, cells) = step_of(letter) else panic("a round has an unknown step")
    spot = spot.step(facing, cells)
    round.push(Pose { spot, facing })
  }

  // The last step brings it back, so that's the pose in which a hunt finds it.
  first = round.pop() else panic("a round has no steps")
  if first.spot != start { panic("a round doesn't end where it began") }
  round.insert(0, first)
  Patrol { kind, range, round }
}

table step_of(letter: Char) -> (Direction, Int)? {
  '^'  => (:north, 1)
  '>'  => (:east, 1)
  'v'  => (:south, 1)
  '<'  => (:west, 1)
  'n'  => (:north, 0)
  'e'  => (:east, 0)
  's'  => (:south, 0)
  'w'  => (:west, 0)
  else => none
}

test "a round begins at its start, facing as its last step leaves it" {
  round = Patrol.new(:shark, 3, Spot { x: 1, y: 1 }, ">s<").round
  expect round.map(pose => (pose.spot.x, pose.facing)) == [(1, :west), (2, :east), (2, :south)]
}
