// What each kind of hunter can see and perceive.
import ./body { Body, Patch }
import ./color { Color }
import ./grid { Direction, Spot }
import ./seabed { Seabed }

pub table Kind | sense: Str {
  wrasse       | "color"
  shark        | "brightness"
  moray        | "outline"
}

pub data Pose { spot: Spot, facing: Direction }

// How many cells ahead a hunter can see.
pub type Range = Int where it >= 1

// How far a cell is ahead of a hunter, and how far to its right.
spec fn bearing(pose: Pose, spot: Spot) -> (Int, Int) {
  (east, south) = (spot.x - pose.spot.x, spot.y - pose.spot.y)
  match pose.facing {
    :north => (-south, east)
    :east => (east, south)
    :south => (south, -east)
    :west => (-east, -south)
  }
}

spec fn is_rock_at(seabed: Seabed, pose: Pose, ahead: Int, aside: Int) -> Bool {
  (x, y) = (pose.spot.x, pose.spot.y)
  ground = match pose.facing {
    :north => seabed.mapped(x + aside, y - ahead)
    :east => seabed.mapped(x + ahead, y + aside)
    :south => seabed.mapped(x - aside, y + ahead)
    :west => seabed.mapped(x - ahead, y - aside)
  }

  ground is none
}

// The straight line to (ahead, aside) passes within half a cell of (step, drift). If it runs just
// between two cells, only the one that's nearer to straight ahead counts.
spec fn is_on_line(ahead: Int, aside: Int, step: Int, drift: Int) -> Bool {
  miss = 2 * (drift * ahead - aside * step)
  if aside >= 0 { -ahead <= miss < ahead } else { -ahead < miss <= ahead }
}

spec fn is_clear_at(seabed: Seabed, pose: Pose, ahead: Int, aside: Int, step: Int) -> Bool {
  every drift in -step..=step {
    if is_on_line(ahead, aside, step, drift) { not is_rock_at(seabed, pose, step, drift) }
  }
}

// A hunter sees the cell below it and a right-angled wedge ahead, apart from what's behind rock.
pub spec fn can_see(seabed: Seabed, pose: Pose, range: Int, spot: Spot) -> Bool {
  (ahead, aside) = bearing(pose, spot)
  -ahead <= aside <= ahead <= range
    and seabed.mapped(spot.x, spot.y) is not none
    and every step in 1..ahead { is_clear_at(seabed, pose, ahead, aside, step) }
}

pub fn is_in_view(seabed: Seabed, pose: Pose, range: Range, spot: Spot) -> Bool {
  claim result == can_see(seabed, pose, range, spot)

  ahead = pose.spot.offset_to(spot, pose.facing)
  aside = pose.spot.offset_to(spot, pose.facing.right())
  if not (aside.abs() <= ahead <= range) { return false }

  // Follow the line of sight a cell at a time.
  for step in 1..ahead {
    invariant every done in 1..step { is_clear_at(seabed, pose, ahead, aside, done) }

    drift = drift_at(ahead, aside, step)
    crossed = pose.spot.step(pose.facing, step).step(pose.facing.right(), drift)
    if not seabed.is_open(crossed) { return false }
  }

  seabed.is_open(spot)
}

// How far aside the line of sight is after `step` cells. Where it runs between two cells, it takes
// the one that's nearer to straight ahead, so that the left and right of a view are alike.
fn drift_at(ahead: Int, aside: Int, step: Int) -> Int {
  require 0 < step < ahead, -ahead <= aside <= ahead

  claim -step <= result <= step
  claim every drift in -step..=step { is_on_line(ahead, aside, step, drift) == (drift == result) }

  aside.sign() * ((2 * aside.abs() * step + ahead - 1) / (2 * ahead))
}

// 1 if the cell at (x, y) isn't hers, and has the same ground as the one under this patch.
spec fn line_drawn(seabed: Seabed, body: Body, patch: Patch, x: Int, y: Int) -> Int {
  own = body.spots[patch]
  is_hers = any spot in body.spots { spot.x == x and spot.y == y }
  if not is_hers and seabed.mapped(x, y) == seabed.mapped(own.x, own.y) { 1 } else { 0 }
}

// The outer sides of a patch at which the ground has no edge.
pub spec fn broken_sides(seabed: Seabed, body: Body, patch: Patch) -> Int {
  (x, y) = (body.spots[patch].x, body.spots[patch].y)
  line_drawn(seabed, body, patch, x, y - 1)
    + line_drawn(seabed, body, patch, x + 1, y)
    + line_drawn(seabed, body, patch, x, y + 1)
    + line_drawn(seabed, body, patch, x - 1, y)
}

// How much suspicion one patch gives a hunter of this kind that has it in view.
pub fn mismatch(kind: Kind, seabed: Seabed, body: Body, patch: Patch, worn: Color) -> Size {
  require seabed.is_open(body.spots[patch])

  claim if seabed.color_at(body.spots[patch]) is some(ground) {
    match kind {
      :wrasse => result == if worn.hue == ground.hue { 0 } else { 1 }
      :shark => result == if worn.shade == ground.shade { 0 } else { 1 }
      :moray => result == if worn == ground { 0 } else { broken_sides(seabed, body, patch) }
    }
  }

  spot = body.spots[patch]
  ground = seabed.color_at(spot) else panic("she never lies on rock")
  match kind {
    :wrasse => if worn.hue == ground.hue { 0 } else { 1 }
    :shark => if worn.shade == ground.shade { 0 } else { 1 }
    :moray => if worn == ground { 0 } else { plain_sides(seabed, body, spot) }
  }
}

// Counts the outer sides of a cell of hers that the ground runs across unchanged. A wrong patch
// draws a line on each of those, where the seabed has none.
fn plain_sides(seabed: Seabed, body: Body, spot: Spot) -> Size {
  Direction.all.count(direction => {
    beside = spot.step(direction)
    not body.covers(beside) and seabed.color_at(beside) == seabed.color_at(spot)
  })
}
