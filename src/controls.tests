import ./fixtures { reef_of, sand, sentry, stripes }

fn play_on(map: Str) -> Play { Play.new(Frozen.of(reef_of(map, [sentry(:shark)]))) }

fn obey_all(edit play: Play, commands: [Command]) {
  for command in commands { _ = obey(edit play, command) }
}

const east = Command.aim(:glide(:east))
const south = Command.aim(:glide(:south))

test "a move's key previews it, and the same key again makes it" {
  var play = play_on(sand)
  obey_all(edit play, [east, south, east])
  expect play.now.turns == 0

  obey_all(edit play, [east, east])
  expect play.now.turns == 1 and play.now.body.head().x == 3
}

test "only Enter makes a move that gets her caught" {
  var play = play_on(stripes)
  obey_all(edit play, [south, south, east, east, east])
  expect play.now.outcome() is :hunting and play.shown().outcome() is :caught

  obey_all(edit play, [:go])
  expect play.now.outcome() is :caught

  obey_all(edit play, [:undo])
  expect play.now.outcome() is :hunting and play.now.turns == 1
}

test "a restart can be undone" {
  var play = play_on(sand)
  obey_all(edit play, [east, east, :restart, :restart])
  expect play.now == play_on(sand).now

  obey_all(edit play, [:undo])
  expect play.now.turns == 1
}

test "a command that can't be carried out says why" {
  var play = play_on(sand)
  expect obey(edit play, :aim(:glide(:north))) == "There's no room for her there."
  expect obey(edit play, :aim(:squeeze(:west))) == "She can't squeeze into herself."
}
