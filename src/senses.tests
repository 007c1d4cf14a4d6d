import ./body { Fan }
import ./fixtures { sand, stripes }

// Draws the map with a * on each cell that's in view.
fn view_from(map: Str, x: Int, y: Int, facing: Direction, range: Range) -> Text {
  seabed = Seabed.from_map(map)
  pose = Pose { spot: Spot { x, y }, facing }
  var rows = List<Text>()
  for row, line in map.lines() {
    var drawn = ""
    for column, letter in line.char_list() {
      is_seen = is_in_view(seabed, pose, range, Spot { x: column, y: row })
      drawn.push_char(if is_seen { '*' } else { letter })
    }

    rows.push(drawn)
  }

  rows.join("\n")
}

test "a view is a wedge ahead of the hunter, as far as its range" {
  expect view_from(sand, 1, 1, :east, 2) == "..**....\n.***....\n..**....\n...*...."
  expect view_from(sand, 6, 1, :west, 1) == ".....*..\n.....**.\n.....*..\n........"
  expect view_from(sand, 3, 0, :south, 2) == "...*....\n..***...\n.*****..\n........"
  expect view_from(sand, 3, 3, :north, 2) == "........\n.*****..\n..***...\n...*...."
}

test "rock casts a shadow, which is the same on both sides" {
  map = """
    .......
    .......
    ..#....
    .......
    .......
    """
  expect view_from(map, 0, 2, :east, 5) == """
    ..****.
    .***...
    **#....
    .***...
    ..****.
    """
}

// She lies one cell in from the top left corner, as 541 above 632.
fn mismatch_on(map: Str, kind: Kind, patch: Patch, worn: Color) -> Size {
  body = Body.spread_from(Spot { x: 3, y: 1 }, Fan { toward: :west, side: :left })
  mismatch(kind, Seabed.from_map(map), body, patch, worn)
}

test "a wrasse notices only hue, and a shark only brightness" {
  expect mismatch_on(sand, :wrasse, 0, :pale_weed) == 1
  expect mismatch_on(sand, :wrasse, 0, :dark_sand) == 0
  expect mismatch_on(sand, :shark, 0, :pale_weed) == 0
  expect mismatch_on(sand, :shark, 0, :dark_sand) == 1
}

test "on plain sand, a moray counts each outer side of a wrong patch" {
  worn = each(Color.dark_sand, Color.pale_weed)
  expect mismatch_on(sand, :moray, 0, worn) == 2
  expect mismatch_on(sand, :moray, 3, worn) == 1
  expect mismatch_on(sand, :moray, 0, :pale_sand) == 0
}

test "an edge that the seabed already has hides hers from a moray" {
  expect mismatch_on(stripes, :moray, 0, :pale_sand) == 1
  expect mismatch_on(stripes, :moray, 3, :pale_sand) == 0
  expect mismatch_on("c.c.c\n.c.c.\nc.c.c\n.c.c.", :moray, each(Body.patches()), :dark_weed) == 0
}
