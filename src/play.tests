import ./fixtures { play_on, sand, stripes }

fn Play.strokes(self) -> List<(Int, Color)> {
  preview = @preview else return []
  preview.plan.strokes.map(stroke => (Int(stroke.patch), stroke.color))
}

test "aiming changes nothing, committing does what was previewed, and undoing takes it back" {
  var play = play_on(stripes)
  start = copy play.now()
  play.aim(:glide(:south))
  previewed = copy play.shown()
  expect play.now() == start and previewed.hunters[0].suspicion == 4

  play.commit()
  play.commit()
  expect play.now() == previewed and play.now().turns == 1

  play.undo()
  play.undo()
  expect play.now() == start
}

test "what's undone is kept until a new turn or restart" {
  var play = play_on(sand), reached = List<Hunt>()
  for _ in 0..3 {
    play.aim(:glide(:east))
    play.commit()
    reached.push(play.now())
  }

  for _ in 0..2 { play.undo() }
  play.aim(:rest)
  expect play.history.future.map(link => link.hunt) == [reached[2], reached[1]]

  if each(true, false) { play.commit() } else { play.restart() }
  expect play.history.future.is_empty()
}

test "a refused move doesn't leave the one before it aimed" {
  var play = play_on(sand)
  play.aim(:glide(:east))
  expect play.aim(:glide(:north)) fails Refusal.no_room
  expect play.preview is none
}

test "choosing a third patch drops the oldest, and choosing one again drops that" {
  var play = play_on(stripes)
  play.aim(:glide(:south))
  for patch in [0, 1, 4] { play.toggle_stroke(patch) }
  expect play.strokes() == [(1, :dark_weed), (4, :pale_coral)]

  play.toggle_stroke(1)
  expect play.strokes() == [(4, :pale_coral)]
  expect play.shown().wrong_patches() == [0, 1, 2, 3, 5]
}

test "a patch can be painted in a color that isn't under it" {
  var play = play_on(sand)
  play.toggle_stroke(2)
  play.cycle_color()
  expect play.aimed_move() == some(:rest) and play.strokes() == [(2, :dark_sand)]
  expect play.shown().stands_out(2)
}

test "with no patch chosen, a new color goes on her head" {
  var play = play_on(sand)
  play.aim(:glide(:east))
  play.cycle_color()
  expect play.aimed_move() == some(:glide(:east)) and play.strokes() == [(0, :dark_sand)]
}

test "her head's new color is the one after its own" {
  var play = play_on(stripes)
  play.cycle_color()
  expect play.now().skin[0] == :dark_weed and play.strokes() == [(0, :pale_coral)]
}

test "the spreads that have room come round in turn, the nearest first" {
  var play = play_on(sand), aimed = List<Move?>()
  for _ in 0..5 {
    play.aim_next_spread()
    aimed.push(play.aimed_move())
  }

  expect aimed[0] == some(:spread(play.now().reef.fan))
  expect aimed[4] == aimed[0] and Set.of(aimed).size == 4
}

test "she can't spread inside a crack" {
  var play = play_on("........\n...#####")
  for _ in 0..2 {
    play.aim(:squeeze(:east))
    play.commit()
  }

  expect play.aim_next_spread() fails Refusal.no_room
}
