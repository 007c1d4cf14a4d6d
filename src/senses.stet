// What each kind of hunter can see and perceive.
import ./body { Body, Patch }
import ./color { Color }
import ./grid { Direction, Spot }
import ./seabed { Seabed }

pub table Kind | sense: Str {
  wrasse       | "color"
  shark        | "brightness"
  moray        | "outline"
}

pub data Pose { spot: Spot, facing: Direction }

// How many cells ahead a hunter can see.
pub type Range = Int where it >= 1

// A hunter sees the cell below it and a right-angled wedge ahead, apart from what's behind rock.
pub fn is_in_view(seabed: Seabed, pose: Pose, range: Range, spot: Spot) -> Bool {
  // It sees nothing that's behind it or too far away.
  claim if result { 0 <= pose.spot.offset_to(spot, pose.facing) <= range }

  ahead = pose.spot.offset_to(spot, pose.facing)
  aside = pose.spot.offset_to(spot, pose.facing.right())
  if not (aside.abs() <= ahead <= range) { return false }

  // Follow the line of sight a cell at a time. Where it runs between two cells, it takes the one
  // that's nearer to straight ahead, so that the left and right of a view are alike.
  for step in 1..ahead {
    drift = aside.sign() * ((2 * aside.abs() * step + ahead - 1) / (2 * ahead))
    crossed = pose.spot.step(pose.facing, step).step(pose.facing.right(), drift)
    if not seabed.is_open(crossed) { return false }
  }

  seabed.is_open(spot)
}

// How much suspicion one patch gives a hunter of this kind that has it in view.
pub fn mismatch(kind: Kind, seabed: Seabed, body: Body, patch: Patch, worn: Color) -> Size {
  require seabed.is_open(body.spots[patch])

  // A patch that matches the ground gives nothing away to anyone.
  claim if seabed.color_at(body.spots[patch]) == some(worn) { result == 0 }
  claim if seabed.color_at(body.spots[patch]) is some(ground) {
    match kind {
      :wrasse => result == if worn.hue == ground.hue { 0 } else { 1 }
      :shark => result == if worn.shade == ground.shade { 0 } else { 1 }
      :moray => result <= 4
    }
  }

  spot = body.spots[patch]
  ground = seabed.color_at(spot) else panic("she never lies on rock")
  match kind {
    :wrasse => if worn.hue == ground.hue { 0 } else { 1 }
    :shark => if worn.shade == ground.shade { 0 } else { 1 }
    :moray => if worn == ground { 0 } else { plain_sides(seabed, body, spot) }
  }
}

// Counts the outer sides of a cell of hers that the ground runs across unchanged. A wrong patch
// draws a line on each of those, where the seabed has none.
fn plain_sides(seabed: Seabed, body: Body, spot: Spot) -> Size {
  Direction.all.count(direction => {
    beside = spot.step(direction)
    not body.covers(beside) and seabed.color_at(beside) == seabed.color_at(spot)
  })
}
