import ./fixtures { hunt_on, reef_of, sand, sentry, stripes }
import ./grid { Direction }
import ./patrol { Patrol }
import ./skin { Stroke }

fn Hunt.moved(self, move: Move, times: Int = 1) -> Hunt {
  var hunt = self
  for _ in 0..times { hunt = hunt.after(Plan { move }) }
  hunt
}

test "moving along stripes leaves every patch right" {
  expect hunt_on(stripes).moved(:glide(:east), times: 5).wrong_patches().is_empty()
}

test "crossing stripes leaves every patch wrong, and repainting mends only two" {
  expect hunt_on(stripes).moved(:glide(:south)).wrong_patches().size == 6

  strokes: Strokes = [
    Stroke { patch: 0, color: :pale_coral },
    Stroke { patch: 5, color: :dark_weed },
  ]
  expect hunt_on(stripes).after(Plan { move: :glide(:south), strokes }).wrong_patches()
    == [1, 2, 3, 4]
}

test "a patch carries its color through a squeeze" {
  hunt = hunt_on(stripes).moved(:squeeze(:east))
  expect hunt.skin == hunt_on(stripes).skin
  expect hunt.wrong_patches() == [1, 3, 5]
}

test "rock, the reef's edge and her own body stop her" {
  hunt = hunt_on("........\n...#....")
  expect hunt.moved(:glide(each(Direction.all))) fails Refusal.no_room
  expect hunt.moved(:squeeze(:west)) fails Refusal.tangled
}

test "a squeeze takes her through a crack that's one cell wide" {
  reef = Reef { ..reef_of("...........\n...########"), crabs: [Spot { x: 10, y: 0 }] }
  hunt = Hunt.new(Frozen.of(reef)).moved(:squeeze(:east), times: 7)
  expect hunt.body.spots.all(spot => spot.y == 0 and spot.x >= 4)
}

test "she isn't wedged while a spread can free her" {
  hunt = hunt_on("...\n...\n#..\n#..")
  expect hunt.moved(
    each(Move.glide(each(Direction.all)), Move.squeeze(each(Direction.all)))
  ) fails _
  expect not hunt.is_wedged()
}

test "she's home once she has eaten every crab and covers the den again" {
  out = hunt_on(sand).moved(:glide(:east), times: 4)
  expect hunt_on(sand).outcome() is :hunting and out.crabs.size == 1

  fed = out.moved(:glide(:east))
  expect fed.crabs.is_empty() and fed.moved(:glide(:west), times: 2).outcome() is :hunting

  back = fed.moved(:glide(:west), times: 3)
  expect back.outcome() is :home and back.turns == 8
  expect back.moved(:rest) fails Refusal.over
}

fn painting(patch: Patch, color: Color) -> Plan {
  Plan { move: :rest, strokes: [Stroke { patch, color }] }
}

fn Hunt.suspicions(self) -> List<Size> { @hunters.map(hunter => hunter.suspicion) }

test "each hunter counts only what its kind perceives" {
  hunt = hunt_on(sand, [sentry(:wrasse), sentry(:shark), sentry(:moray)])
  expect hunt.after(painting(2, :pale_weed)).suspicions() == [1, 0, 1]
  expect hunt.after(painting(1, :dark_sand)).suspicions() == [0, 1, 2]
}

test "a wrong patch that's out of view doesn't stand out" {
  hunt = hunt_on(stripes, [sentry(:wrasse, range: 5)]).moved(:glide(:south))
  expect Body.patches().filter(patch => hunt.stands_out(patch)) == [0, 1]
  expect hunt.suspicions() == [2]
}

test "suspicion builds while she's wrong, and fades by one a turn once she's right" {
  seen = hunt_on(sand, [sentry(:shark)]).after(painting(0, :dark_sand)).moved(:rest, times: 2)
  expect seen.suspicions() == [3]

  mended = seen.after(painting(0, :pale_sand))
  expect mended.suspicions() == [2]
  expect mended.moved(:rest, times: 5).suspicions() == [0]
  expect mended.was_ever_noticed
}

test "a hunter strikes at six, and that ends the hunt" {
  wary = hunt_on(sand, [sentry(:shark)]).after(painting(0, :dark_sand)).moved(:rest, times: 4)
  expect wary.outcome() is :hunting
  expect wary.moved(:rest).outcome() is :caught
  expect wary.moved(:rest, times: 2) fails Refusal.over
}

test "a strike at the den's door still catches her" {
  fed = hunt_on(stripes, [sentry(:wrasse)])
    .moved(:glide(:east), times: 5)
    .moved(:glide(:west), times: 2)
  wary = fed.after(painting(4, :pale_sand)).moved(:rest, times: 4)
  expect wary.outcome() is :hunting
  expect wary.moved(:glide(:west)).outcome() is :caught
}

test "a hunter stops to stare, and swims on after a turn in which it sees nothing" {
  patrol = Patrol.new(:shark, 7, Spot { x: 7, y: 1 }, "<<<>>>")
  seen = hunt_on(sand, [patrol]).after(painting(0, :dark_sand))
  mended = seen.after(painting(0, :pale_sand))
  expect [seen, mended, mended.moved(:rest)].map(hunt => hunt.hunters[0].pose().spot.x) == [6, 6, 5]
}
