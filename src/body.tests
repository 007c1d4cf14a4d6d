// Draws the cells from (0, 0) to (5, 2), with each patch's number as the player sees it.
fn Body.picture(self) -> Text {
  var rows = List<Text>()
  for y in 0..3 {
    var row = ""
    for x in 0..6 {
      row.add(if @spots.find(Spot { x, y }) is some(patch) { "{patch + 1}" } else { "." })
    }

    rows.push(row)
  }

  rows.join(" ")
}

fn picture_after(moves: [Move]) -> Text {
  var body = Body.spread_from(Spot { x: 2, y: 0 }, Fan { toward: :west, side: :left })
  for move in moves { body = body.after(move) else return "refused" }
  body.picture()
}

expect picture_after([:rest]) == "541... 632... ......"

test "a glide keeps her shape" {
  expect picture_after([:glide(:east), :glide(:south)]) == "...... .541.. .632.."
}

test "in a squeeze, each patch follows the one before it" {
  expect picture_after([:squeeze(:east)]) == "6521.. .43... ......"
  expect picture_after([:squeeze(:east), :squeeze(:east), :squeeze(:south)])
    == "..432. .65.1. ......"
}

test "she can't squeeze into herself" {
  expect picture_after([:squeeze(each(Direction.west, Direction.south))]) == "refused"
}

test "her head may take the cell that her last patch leaves" {
  ring: List<Move> = [:squeeze(:east), :squeeze(:east), :squeeze(:south), :squeeze(:west)]
  expect picture_after(ring) == "..543. ..612. ......"
  expect picture_after(ring + [:squeeze(:west)]) == "..654. ..123. ......"
}

test "a spread gathers her into a block beside her head" {
  expect picture_after([:spread(Fan { toward: :east, side: :right })]) == "..145. ..236. ......"
  expect picture_after([:spread(Fan { toward: :south, side: :left })]) == "..12.. ..43.. ..56.."
}
