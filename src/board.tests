import ./fixtures { reef_of, sand, sentry, stripes }
import ./patrol { Patrol }

fn picture(play: Play) -> Text {
  var frame = Frame.new((32, 8))
  draw(edit frame, play)
  frame.text().lines().map(line => line.trim_end()).join("\n")
}

test "the board shows her outline, a crab, a hunter and its view" {
  play = Play.new(Frozen.of(reef_of(sand, [sentry(:shark, range: 2)])))
  expect picture(play) == """
    (5.~~4.~▟◉◉▙.   .   . ◐ . ◐ .
    )       .)(.  .   .   .   . V°°V
    (6.  3.  2.).   .   . ◐ . ◐ <◐><
    ╯)(╰╯)(╰╯)(╰  .   .   .   .  A.
    .   .   .   .   .   . ◐ . ◐ .
      .   .   .   .   .   .   .   .
    .   .   .   .   .   . ◐ .   .
      .   .   .   .   .   .   .   .
    """
}

test "a preview marks which patches are repainted, stand out or are merely wrong" {
  var play = Play.new(Frozen.of(reef_of(stripes, [sentry(:wrasse, range: 6)])))
  play.aim(:glide(:south))
  expect picture(play) == """
    "   "●  ╭●─╮"●  "●  "●  "●  "
      "   " home  "   "   "   " V°°V
    (5"~~4"~▟◉◉▙-●  -●  -●  -●  <●><
    )≠≠  !! -)*-  -   -   -   -  A-
    (6-  3-  2")"●  "●  "●  "●  "
    ╯≠≠╰╯!!╰╯)*╰  "   "   "   "   "
    -   -●  -●  -●  -●  -●  -   -
      -   -   -   -   -   -   -   -
    """
}

test "a hunter that's right above a patch doesn't hide its mark or its texture" {
  above = Patrol.new(:wrasse, 3, Spot { x: 0, y: 2 }, "e")
  var play = Play.new(Frozen.of(reef_of(stripes, [above])))
  play.aim(:glide(:south))
  rows = picture(play).lines().map(line => Text(line))
  expect rows[4].starts_with("><●>") and rows[5].starts_with("-!!-")
}

test "a hunter above the den keeps its letter" {
  above = Patrol.new(:wrasse, 3, Spot { x: 2, y: 0 }, "n")
  var play = Play.new(Frozen.of(reef_of(sand, [above])))
  play.aim(:glide(:south))
  rows = picture(play).lines().map(line => Text(line))
  expect rows[0].starts_with(`.   .   /●●\.`) and rows[1].starts_with("  .   .  A    .")
}

fn picture_after_squeezing(directions: [Direction]) -> Text {
  var play = Play.new(Frozen.of(reef_of(sand)))
  for direction in directions {
    play.aim(:squeeze(direction))
    play.commit()
  }

  picture(play).lines()[..4].join("\n")
}

test "her rim follows each of the four inner corners" {
  expect picture_after_squeezing([:east, :south, :east, :north, :east]) == """
    .   .   (6.~~5.~~2.~▟◉◉▙.   .
      .   . ╯)(╰        .)(.  . V°°V
    .   .   .   (4.  3.).   .   .
      .   .   . ╯)(╰╯)(╰  .   .   .
    """
  expect picture_after_squeezing([:east, :south, :east, :east, :north, :east, :south, :east]) == """
    .   .   ╭──╮.   .   (4.~~3.).
      .   . home  .   . )      (V°°V
    .   .   .   .   (6.~ 5.  2. ▟◉◉▙
      .   .   .   . ╯)(╰╯)(╰╯)(╰.)(.
    """
}
