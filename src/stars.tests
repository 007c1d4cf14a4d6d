import ./fixtures { hunt_on, sand, sentry }
import ./grid { Direction }
import ./hunt { Plan }
import ./skin { Stroke }

// The reef's par is 8, which is just enough to fetch the crab with no rests.
fn stars_after(rests: Int, is_noticed: Bool) -> Stars {
  var hunt = hunt_on(sand, [sentry(:shark)])
  for _ in 0..rests { hunt = hunt.after(Plan { move: :rest }) }
  for turn in 0..8 {
    expect stars_for(hunt) == 0
    direction: Direction = if turn < 5 { :east } else { :west }
    stroke = Stroke {
      patch: 0,
      color: if is_noticed and turn == 0 { :dark_sand } else { :pale_sand },
    }

    hunt = hunt.after(Plan { move: :glide(direction), strokes: [stroke] })
  }

  stars_for(hunt)
}

test stars_after {
  0, false => 3
  1, false => 2
  0, true  => 2
  1, true  => 1
}
