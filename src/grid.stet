// Places and directions on the reef.

// A cell of the reef. x grows to the east and y to the south, as on the screen.
pub data Spot { x: Int, y: Int }

pub table Direction | dx: Int | dy: Int {
  north             | 0       | -1
  east              | 1       | 0
  south             | 0       | 1
  west              | -1      | 0
}

pub fn Spot.step(self, direction: Direction, count: Int = 1) -> Spot {
  claim match direction {
    :north => result.x == @x and result.y == @y - count
    :east => result.x == @x + count and result.y == @y
    :south => result.x == @x and result.y == @y + count
    :west => result.x == @x - count and result.y == @y
  }

  Spot { x: @x + direction.dx * count, y: @y + direction.dy * count }
}

// How far `other` lies in that direction. It's negative for a cell that's behind.
pub fn Spot.offset_to(self, other: Spot, direction: Direction) -> Int {
  (other.x - @x) * direction.dx + (other.y - @y) * direction.dy
}

// The number of steps between two cells, with no diagonals.
pub fn Spot.distance(self, other: Spot) -> Int { (@x - other.x).abs() + (@y - other.y).abs() }

pub fn Direction.right(self) -> Direction {
  match self {
    :north => :east
    :east => :south
    :south => :west
    :west => :north
  }
}

pub fn Direction.left(self) -> Direction {
  match self {
    :north => :west
    :west => :south
    :south => :east
    :east => :north
  }
}
