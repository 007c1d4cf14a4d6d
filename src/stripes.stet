// Proves that along a stripe is cheap, and across it is glaring. Nothing here is built.
import ./body { patch_count }
import ./grid { Direction }
import ./hunt { Hunt, Plan }
import ./skin { Strokes }

spec fn matches_ground(hunt: Hunt) -> Bool {
  every patch in 0..patch_count {
    spot = hunt.body.spots[patch]
    hunt.reef.seabed.mapped(spot.x, spot.y) == some(hunt.skin[patch])
  }
}

// The next cell that way has another color than the one under this patch.
spec fn crosses_an_edge(hunt: Hunt, patch: Int, direction: Direction) -> Bool {
  if not (0 <= patch < patch_count) { return false }
  spot = hunt.body.spots[patch]
  seabed = hunt.reef.seabed
  seabed.mapped(spot.x + direction.dx, spot.y + direction.dy) != seabed.mapped(spot.x, spot.y)
}

// She stays right with no repainting, so nobody notices her, wherever they look.
pub proof fn along_is_free(hunt: Hunt, direction: Direction) {
  require matches_ground(hunt)
  require every patch in 0..patch_count { not crosses_an_edge(hunt, patch, direction) }

  claim if hunt.after(Plan { move: :glide(direction) }) returns next {
    matches_ground(next) and every patch in 0..patch_count { not next.stands_out(patch) }
  }
}

// However she repaints, at least four of her six patches are wrong.
pub proof fn across_is_glaring(hunt: Hunt, direction: Direction, strokes: Strokes) {
  require matches_ground(hunt)
  require every patch in 0..patch_count { crosses_an_edge(hunt, patch, direction) }

  claim if hunt.after(Plan { move: :glide(direction), strokes }) returns next {
    range_list(0, 6).count(patch => next.is_wrong(patch)) >= 4
  }
}
