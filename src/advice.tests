import ./body { Body }
import ./color { Color }
import ./fixtures { hunt_on, sentry, stripes }
import ./grid { Spot }
import ./patrol { Patrol }

fn patches_for(hunt: Hunt, move: Move) -> List<Int> {
  suggested_plan(hunt, move).strokes.map(stroke => Int(stroke.patch))
}

test "nothing is repainted when nothing is wrong" {
  expect patches_for(hunt_on(stripes), :glide(:east)).is_empty()
}

test "with nobody looking, her head end is repainted first" {
  expect patches_for(hunt_on(stripes), :glide(:south)) == [0, 1]
}

test "the patches that are in view come first" {
  watcher = Patrol.new(:shark, 2, Spot { x: 0, y: 1 }, "w")
  expect patches_for(hunt_on(stripes, [watcher]), :glide(:south)) == [0, 4]
}

test "no two strokes of any colors would be noticed less" {
  hunt = hunt_on("wc.:WC..\n.CwW:c..\nWWWc....\nWWW:c...", [
    sentry(:wrasse, 6),
    sentry(:shark, 5),
    sentry(:moray),
  ])
  move = each(Move.glide(:south), Move.glide(:east), Move.squeeze(:east))
  least = danger_of(hunt.after(suggested_plan(hunt, move)))
  strokes = Body.patches().flat_map(patch => Color.all.map(color => Stroke { patch, color }))
  for first in strokes {
    for second in strokes {
      expect least <= danger_of(hunt.after(Plan { move, strokes: [first, second] }))
    }
  }
}

test "escaping a strike comes before being noticed less" {
  // The shark sees one cell, and is about to strike. Two wrasses see her head end.
  shark = Patrol.new(:shark, 2, Spot { x: 0, y: 1 }, "w")
  var hunt = hunt_on(stripes, [shark, sentry(:wrasse, 5), sentry(:wrasse, 5)])
  for _ in 0..5 {
    hunt = hunt.after(Plan { move: :rest, strokes: [Stroke { patch: 5, color: :dark_coral }] })
  }

  expect patches_for(hunt, :glide(:south)) == [0, 4]
}
