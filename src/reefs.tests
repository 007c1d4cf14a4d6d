import ./dashboard
import ./game { Game }
import ./hunt { Hunt }
import ./routes { keys_for, routes }
import ./view

// Plays with real keys, so that a route is one that a player can follow.
fn hunt_after(index: Size, route: Str) -> Hunt {
  Game(all()[index], keys_for(route)).app.play().now()
}

test "every reef can be won unseen, within its par" {
  index = each(0..all().size)
  hunt = hunt_after(index, routes[index])
  expect hunt.outcome() is :home and not hunt.was_ever_noticed
  expect hunt.turns == routes[index].size and hunt.turns <= hunt.reef.par
}

// For each reef after the first, a way into the middle that takes no notice of its pattern.
const blunders: List<Text> = [
  ">>>>>>v",
  "dssdddddddddddd",
  ">>>>>>>>",
  ">>>>>>v",
  ">v>>>>>>>>>>>",
  ">^>>>>>>>>>>>>>>vvvvv<<<<<<<<<",
  ">>dddddddddddssssaaaaaa",
]

test "after the first reef, ignoring the pattern gets her noticed" {
  index = each(1..all().size)
  expect hunt_after(index, blunders[index - 1]).was_ever_noticed
}

test "every reef fits the screen" {
  reef = copy all()[each(0..all().size)]
  expect reef.seabed.rows.size == 9 and reef.seabed.rows.all(row => row.size == 20)
  expect reef.hint.char_count() <= view.columns
  expect reef.patrols.size <= dashboard.max_hunters
}

test "no hunter swims through rock, or over another, a crab or the den" {
  reef = copy all()[each(0..all().size)]
  var taken = Set.of(reef.crabs + [reef.den])
  for patrol in reef.patrols {
    spots = patrol.round.map(pose => pose.spot)
    expect spots.all(spot => reef.seabed.is_open(spot) and not taken.has(spot))
    taken.extend(spots)
  }
}
