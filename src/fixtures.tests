// Small reefs for tests.
import ./body { Fan }
import ./grid { Spot }
import ./hunt { Hunt }
import ./reef { Reef }
import ./seabed { Seabed }

pub const sand = """
  ........
  ........
  ........
  ........
  """

pub const stripes = """
  WWWWWWWW
  cccccccc
  WWWWWWWW
  cccccccc
  """

// She starts in the top left corner, as 541 above 632, and a crab waits at (7, 0).
pub fn reef_of(map: Str) -> Reef {
  Reef {
    name: "Test Reef",
    seabed: Seabed.from_map(map),
    den: Spot { x: 2, y: 0 },
    fan: Fan { toward: :west, side: :left },
    crabs: [Spot { x: 7, y: 0 }],
  }
}

pub fn hunt_on(map: Str) -> Hunt { Hunt.new(Frozen.of(reef_of(map))) }
