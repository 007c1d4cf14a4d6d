import ./fixtures { hunt_on, reef_of, sand, stripes }
import ./grid { Direction }
import ./skin { Stroke }

fn Hunt.moved(self, move: Move, times: Int = 1) -> Hunt {
  var hunt = self
  for _ in 0..times { hunt = hunt.after(Plan { move }) }
  hunt
}

test "moving along stripes leaves every patch right" {
  expect hunt_on(stripes).moved(:glide(:east), times: 5).wrong_patches().is_empty()
}

test "crossing stripes leaves every patch wrong, and repainting mends only two" {
  expect hunt_on(stripes).moved(:glide(:south)).wrong_patches().size == 6

  strokes: Strokes = [
    Stroke { patch: 0, color: :pale_coral },
    Stroke { patch: 5, color: :dark_weed },
  ]
  expect hunt_on(stripes).after(Plan { move: :glide(:south), strokes }).wrong_patches()
    == [1, 2, 3, 4]
}

test "a patch carries its color through a squeeze" {
  hunt = hunt_on(stripes).moved(:squeeze(:east))
  expect hunt.skin == hunt_on(stripes).skin
  expect hunt.wrong_patches() == [1, 3, 5]
}

test "rock, the reef's edge and her own body stop her" {
  hunt = hunt_on("........\n...#....")
  expect hunt.moved(:glide(each(Direction.all))) fails Refusal.no_room
  expect hunt.moved(:squeeze(:west)) fails Refusal.tangled
}

test "a squeeze takes her through a crack that's one cell wide" {
  reef = Reef { ..reef_of("...........\n...########"), crabs: [Spot { x: 10, y: 0 }] }
  hunt = Hunt.new(Frozen.of(reef)).moved(:squeeze(:east), times: 7)
  expect hunt.body.spots.all(spot => spot.y == 0 and spot.x >= 4)
}

test "she's home once she has eaten every crab and covers the den again" {
  out = hunt_on(sand).moved(:glide(:east), times: 4)
  expect hunt_on(sand).outcome() is :hunting and out.crabs.size == 1

  fed = out.moved(:glide(:east))
  expect fed.crabs.is_empty() and fed.moved(:glide(:west), times: 2).outcome() is :hunting

  back = fed.moved(:glide(:west), times: 3)
  expect back.outcome() is :home and back.turns == 8
  expect back.moved(:rest) fails Refusal.over
}
