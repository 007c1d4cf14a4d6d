// The ground of one reef.
import ./color { Color }
import ./grid { Spot }

// A cell that has no color is rock.
pub type Seabed { pub readonly rows: List<List<Color?>> }

// Reads a map that has a color's letter for each cell, or # for rock. Maps are part of the program,
// so a mistake in one is a bug.
pub fn Seabed.from_map(map: Str) -> Seabed {
  Seabed { rows: map.lines().map(line => line.char_list().map(letter => cell_of(letter))) }
}

fn cell_of(letter: Char) -> Color? {
  if letter == '#' { return none }
  Color.from_letter(letter) else panic("a map has an unknown letter")
}

// What the map has in that column and row. Claims use this, and not the code's own lookup.
pub spec fn Seabed.mapped(self, x: Int, y: Int) -> Color? {
  if 0 <= y < @rows.size and 0 <= x < @rows[y].size { @rows[y][x] } else { none }
}

// Returns none for rock, and for everything beyond the reef's edge.
pub fn Seabed.color_at(self, spot: Spot) -> Color? {
  claim result == @mapped(spot.x, spot.y)

  row = try @rows.get(spot.y)
  try row.get(spot.x)
}

pub fn Seabed.is_open(self, spot: Spot) -> Bool { @color_at(spot) is not none }

test "a map gives each cell's color, and none for rock or beyond the edge" {
  seabed = Seabed.from_map(".W\n#c")
  expect seabed.color_at(Spot { x: 1, y: 0 }) == :dark_weed
  expect seabed.color_at(Spot { x: 1, y: 1 }) == :pale_coral
  for (x, y) in [(0, 1), (-1, 0), (2, 0), (0, -1), (0, 2)] {
    expect not seabed.is_open(Spot { x, y })
  }
}
