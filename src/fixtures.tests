// Small reefs for tests.
import ./body { Fan }
import ./grid { Spot }
import ./hunt { Hunt }
import ./patrol { Patrol }
import ./play { Play }
import ./senses { Kind, Range }
import ./reef { Reef }
import ./seabed { Seabed }

pub const sand = """
  ........
  ........
  ........
  ........
  """

pub const stripes = """
  WWWWWWWW
  cccccccc
  WWWWWWWW
  cccccccc
  """

// She starts in the top left corner, as 541 above 632, and a crab waits at (7, 0).
pub fn reef_of(map: Str, take patrols: List<Patrol> = []) -> Reef {
  Reef {
    name: "Test Reef",
    story: "A story.",
    hint: "A hint.",
    par: 8,
    seabed: Seabed.from_map(map),
    den: Spot { x: 2, y: 0 },
    fan: Fan { toward: :west, side: :left },
    crabs: [Spot { x: 7, y: 0 }],
    patrols,
  }
}

pub fn hunt_on(map: Str, take patrols: List<Patrol> = []) -> Hunt {
  Hunt.new(Frozen.of(reef_of(map, patrols)))
}

// A hunter that stays at (7, 1) and looks west, with all that's within `range` in view.
pub fn sentry(kind: Kind, range: Range = 7) -> Patrol {
  Patrol.new(kind, range, Spot { x: 7, y: 1 }, "w")
}

// A shark watches her.
pub fn play_on(map: Str) -> Play { Play.new(Frozen.of(reef_of(map, [sentry(:shark)]))) }
