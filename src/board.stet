// Draws the reef. A cell takes four columns and two rows, which is about square.
import extra/tui { Frame, Style }
import ./body { Body, Patch }
import ./color { Color }
import ./grid { Direction, Spot }
import ./hunt { Hunt }
import ./hunter { Hunter }
import ./play { Play }
import ./palette
import ./seabed { Seabed }

const cell_columns = 4
const cell_rows = 2

// Later layers cover earlier ones.
pub fn draw(edit frame: Frame, play: Play) {
  hunt = play.shown()
  draw_seabed(edit frame, hunt.reef.seabed)

  // The den doesn't hide her, so a view is drawn over it.
  put(edit frame, hunt.reef.den, 0, 0, "╭──╮", palette.den)
  put(edit frame, hunt.reef.den, 0, 1, "home", palette.den)

  for hunter in hunt.hunters { draw_view_and_round(edit frame, hunt.reef.seabed, hunter) }
  for index, hunter in hunt.hunters {
    // The letter takes half of the row, so that the ground shows beside it. The den has none to
    // show.
    spot = hunter.pose().spot
    label = " {hunter_letter(index)}{if spot == hunt.reef.den { "  " } else { "" }}"
    put(edit frame, spot, 0, 1, label, palette.hunter(hunter.patrol.kind))
  }

  for crab in hunt.crabs { put(edit frame, crab, 0, 1, "V°°V", palette.crab) }
  for patch in Body.patches() {
    draw_patch(edit frame, hunt, patch, play.is_repainting(patch))
  }

  for hunter in hunt.hunters { draw_hunter(edit frame, hunter) }
}

// A small map, at two columns and one row for each cell.
pub fn draw_chart(edit frame: Frame, hunt: Hunt) {
  for y, row in hunt.reef.seabed.rows {
    for x, cell in row {
      if cell is some(color) {
        frame.put(x * 2, y, "{palette.texture(color)} ", palette.ground(color))
      } else {
        frame.put(x * 2, y, "▓▓", palette.rock)
      }
    }
  }

  for crab in hunt.crabs { frame.put(crab.x * 2, crab.y, "°°", palette.crab) }
  frame.put(hunt.body.head().x * 2, hunt.body.head().y, "◉◉", palette.ink(hunt.skin[0]))
  for hunter in hunt.hunters {
    kind = hunter.patrol.kind
    spot = hunter.pose().spot
    frame.put(spot.x * 2, spot.y, "{palette.sign(kind)} ", palette.hunter(kind))
  }
}

// Writes at a column and a row within a cell.
fn put(edit frame: Frame, spot: Spot, column: Int, row: Int, text: Str, style: Style) {
  frame.put(spot.x * cell_columns + column, spot.y * cell_rows + row, text, style)
}

fn draw_seabed(edit frame: Frame, seabed: Seabed) {
  for y, row in seabed.rows {
    for x, cell in row {
      spot = Spot { x, y }
      if cell is some(color) {
        grain = palette.texture(color)
        put(edit frame, spot, 0, 0, "{grain}   ", palette.ground(color))
        put(edit frame, spot, 0, 1, "  {grain} ", palette.ground(color))
      } else {
        put(edit frame, spot, 0, 0, "▓▒▓▓", palette.rock)
        put(edit frame, spot, 0, 1, "▓▓▓▒", palette.rock)
      }
    }
  }
}

fn draw_view_and_round(edit frame: Frame, seabed: Seabed, hunter: Hunter) {
  kind = hunter.patrol.kind
  for y, row in seabed.rows {
    for x, cell in row {
      spot = Spot { x, y }
      color = cell else continue
      if hunter.sees(seabed, spot) {
        put(edit frame, spot, 1 + Int(kind), 0, palette.sign(kind), palette.watched(color))
      }

      if hunter.patrol.round.any(pose => pose.spot == spot) {
        put(edit frame, spot, 0, 1, "≈≈", palette.watched(color))
      }
    }
  }
}

// Each patch has the fill and the texture of the color that it wears. Her head's dome and her wavy
// rim have a color of their own, so the player can find her however well she matches.
fn draw_patch(edit frame: Frame, hunt: Hunt, patch: Patch, is_repainted: Bool) {
  spot = hunt.body.spots[patch]
  style = palette.ink(hunt.skin[patch])
  texture = palette.texture(hunt.skin[patch])
  has_arms = patch == 0 or not hunt.body.covers(spot.step(:south))
  put(edit frame, spot, 0, 0, " {patch + 1}{texture} ", style)
  put(edit frame, spot, 0, 1, if has_arms { " )( " } else { "    " }, style)
  draw_rim(edit frame, hunt.body, spot, hunt.skin[patch])
  if patch == 0 {
    put(edit frame, spot, 0, 0, "▟  ▙", palette.rim(hunt.skin[patch]))
    put(edit frame, spot, 1, 0, "◉◉", palette.highlight)
  }

  // Her dome or a hunter takes the whole top row.
  if patch == 0 or hunt.hunters.any(hunter => hunter.pose().spot == spot) {
    for column in [0, cell_columns - 1] { put(edit frame, spot, column, 1, texture, style) }
  }

  if hunt.stands_out(patch) {
    put(edit frame, spot, 1, 1, "!!", palette.alarm)
  } else if hunt.is_wrong(patch) {
    put(edit frame, spot, 1, 1, "≠≠", palette.ink(hunt.ground_under(patch)))
  }

  if is_repainted { put(edit frame, spot, 2, 1, "*", style) }
}

// The rim takes those corners of a cell of hers that are on her outside. It's solid only where her
// outline turns outward, so it never cuts between two patches.
fn draw_rim(edit frame: Frame, body: Body, spot: Spot, worn: Color) {
  for (row, edge) in [(0, Direction.north), (1, Direction.south)] {
    for (column, side) in [(0, Direction.west), (cell_columns - 1, Direction.east)] {
      at_edge = not body.covers(spot.step(edge))
      at_side = not body.covers(spot.step(side))
      if corner(edge, side, at_edge, at_side) is some(sign) {
        style = if at_edge and at_side { palette.highlight } else { palette.rim(worn) }
        put(edit frame, spot, column, row, sign, style)
      }
    }
  }
}

// The two Bools say whether she ends at that edge, and at that side.
table corner(edge: Direction, side: Direction, at_edge: Bool, at_side: Bool) -> Str? {
  _      | _     | false | false => none
  :north | _     | true  | false => "~"
  :north | :west | _     | _     => "("
  :north | _     | _     | _     => ")"
  _      | :west | true  | _     => "╯"
  _      | _     | true  | _     => "╰"
  _      | :west | false | _     => ")"
  _      | _     | false | _     => "("
}

// A hunter takes only a cell's top row, so that it never hides the marks on a patch below it.
fn draw_hunter(edit frame: Frame, hunter: Hunter) {
  kind = hunter.patrol.kind
  eye = palette.sign(kind)
  sprite = match hunter.pose().facing {
    :north => "/{eye}{eye}\\"
    :east => "><{eye}>"
    :south => "\\{eye}{eye}/"
    :west => "<{eye}><"
  }

  style = if hunter.is_staring() { palette.alarm } else { palette.hunter(kind) }
  put(edit frame, hunter.pose().spot, 0, 0, sprite, style)
}

// The letter that ties a hunter on the board to its line below.
pub fn hunter_letter(index: Size) -> Char { Char(u8('A' + index)) }
