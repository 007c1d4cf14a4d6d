// Draws the reef. A cell takes four columns and two rows, which is about square.
import extra/tui { Frame, Style }
import ./grid { Spot }
import ./palette
import ./seabed { Seabed }

const cell_columns = 4
const cell_rows = 2

pub fn draw(edit frame: Frame, seabed: Seabed) { draw_seabed(edit frame, seabed) }

// Writes at a column and a row within a cell.
fn put(edit frame: Frame, spot: Spot, column: Int, row: Int, text: Str, style: Style) {
  frame.put(spot.x * cell_columns + column, spot.y * cell_rows + row, text, style)
}

fn draw_seabed(edit frame: Frame, seabed: Seabed) {
  for y, row in seabed.rows {
    for x, cell in row {
      spot = Spot { x, y }
      if cell is some(color) {
        grain = palette.texture(color)
        put(edit frame, spot, 0, 0, "{grain}   ", palette.ground(color))
        put(edit frame, spot, 0, 1, "  {grain} ", palette.ground(color))
      } else {
        put(edit frame, spot, 0, 0, "▓▒▓▓", palette.rock)
        put(edit frame, spot, 0, 1, "▓▓▓▒", palette.rock)
      }
    }
  }
}
