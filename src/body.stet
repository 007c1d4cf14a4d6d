// The octopus's shape, and the ways in which it can change.
import ./grid { Direction, Spot }

pub const patch_count = 6

// One cell's worth of her skin. Patch 0 is her head.
pub type Patch = Int where 0 <= it < patch_count

pub type Side = left | right

// A block of three cells by two, with her head in one corner. Its long side runs `toward` from
// there.
pub data Fan { toward: Direction, side: Side }

pub type Move =
  | rest
  | glide(Direction)    // Every patch moves one cell the same way.
  | squeeze(Direction)  // Her head moves one cell, and each patch follows the one before it.
  | spread(Fan)         // Her head stays, and the rest gathers beside it.

// `spots` says where each patch lies.
pub type Body { pub readonly spots: [Spot; patch_count] }
  // **She stays whole.** She covers six different cells, and each is beside the one before it.
  claim every i in 0..6 {
    every j in 0..i { @spots[i] != @spots[j] }
  }
  claim every i in 1..6 { are_side_by_side(@spots[i - 1], @spots[i]) }

spec fn are_side_by_side(a: Spot, b: Spot) -> Bool { (a.x - b.x).abs() + (a.y - b.y).abs() == 1 }

pub fn Fan.all() -> List<Fan> {
  Direction.all.flat_map(toward => Side.all.map(side => Fan { toward, side }))
}

pub fn Move.all_but_rest() -> List<Move> {
  Direction.all.flat_map(direction => [Move.glide(direction), Move.squeeze(direction)])
    + Fan.all().map(fan => Move.spread(fan))
}

spec fn is_in_block(head: Spot, fan: Fan, spot: Spot) -> Bool {
  (east, south) = (spot.x - head.x, spot.y - head.y)
  along = east * fan.toward.dx + south * fan.toward.dy
  rightward = south * fan.toward.dx - east * fan.toward.dy
  0 <= along <= 2 and (rightward == 0 or rightward == if fan.side is :right { 1 } else { -1 })
}

pub fn Body.spread_from(head: Spot, fan: Fan) -> Body {
  claim result.spots[0] == head

  // Six different cells, all within a block of three by two, fill that block.
  claim every spot in result.spots { is_in_block(head, fan, spot) }

  across = match fan.side {
    :left => fan.toward.left()
    :right => fan.toward.right()
  }

  middle = head.step(fan.toward)
  end = middle.step(fan.toward)
  Body { spots: [head, head.step(across), middle.step(across), middle, end, end.step(across)] }
}

pub fn Body.patches() -> [Patch; patch_count] { [0, 1, 2, 3, 4, 5] }

pub fn Body.head(self) -> Spot { @spots[0] }

pub fn Body.covers(self, spot: Spot) -> Bool { @spots.has(spot) }

// How far her patches would travel in all, to lie as `other` does.
pub fn Body.distance(self, other: Body) -> Int {
  Body.patches().sum(patch => @spots[patch].distance(other.spots[patch]))
}

// Returns none if she would squeeze into herself. Rock is the caller's concern.
pub fn Body.after(self, move: Move) -> Body? {
  claim (result is none)
    == (move is :squeeze(direction) and @spots[..5].has(@spots[0].step(direction)))
  claim if result is some(moved) {
    every patch in 0..patch_count {
      spot = moved.spots[patch]
      match move {
        :rest => spot == @spots[patch]
        :glide(direction) => spot == @spots[patch].step(direction)
        :squeeze(direction) => spot
          == if patch == 0 { @spots[0].step(direction) } else { @spots[patch - 1] }
        :spread(fan) => is_in_block(@spots[0], fan, spot) and moved.spots[0] == @spots[0]
      }
    }
  }

  match move {
    :rest => self
    :glide(direction) => @glided(direction)
    :squeeze(direction) => @squeezed(direction)
    :spread(fan) => Body.spread_from(@head(), fan)
  }
}

fn Body.glided(self, direction: Direction) -> Body {
  claim every patch in 0..patch_count { result.spots[patch] == @spots[patch].step(direction) }

  var spots = @spots
  for edit spot in spots { spot = spot.step(direction) }
  Body { spots }
}

fn Body.squeezed(self, direction: Direction) -> Body? {
  head = @head().step(direction)

  // Her last patch leaves its cell, so her head may take that one.
  if @spots[..patch_count - 1].has(head) { return none }
  Body { spots: [head, @spots[0], @spots[1], @spots[2], @spots[3], @spots[4]] }
}
