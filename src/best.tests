// A win's result, and each reef's best.
import ./game { Game }
import ./reefs
import ./routes { keys_for, long_way, routes, short_way }

test "a win that's only previewed earns nothing" {
  almost = "\r{keys_for(routes[0]).trim_suffix("\r")}"
  expect Game.after("{almost}q").shows("First Crab         ☆☆☆ ")
}

test "a win earns stars, and a worse one later doesn't take them away" {
  won = "\r{keys_for(routes[0])}"
  expect Game.after(won).shows("★★★")

  dawdled = "{won}q\r{keys_for(">><<".repeat(2) + routes[0])}"
  expect Game.after(dawdled).shows("★★☆")
  expect Game.after("{dawdled}q").shows("First Crab         ★★★ 29 ")
}

test "a win is a new best if it has more stars, or as many in fewer turns" {
  var game = Game(reefs.all()[0])
  for (route, result, best) in [
    (" {long_way}", `★★☆ New best! Missed the "within par" star.`, (2, 33)),
    (short_way, `★★☆ New best! Missed the "never noticed" star.`, (2, 29)),
    (" {long_way}", `★★☆ Missed the "within par" star.`, (2, 29)),
    (long_way, "★★★ New best!", (3, 32)),
    (long_way, "★★★", (3, 32)),
    (short_way, `★★☆ Missed the "never noticed" star.`, (3, 32)),
  ] {
    game.send("r" + keys_for(route))
    expect game.status_line() == "Home and fed! {result}"
    expect game.app.entries[0].best is some(score) and (score.stars, score.turns) == best
    expect not game.shows("Now get home")
  }
}

test "the longest result fits, and the keys say what to do next" {
  var game = Game(reefs.all()[0])
  game.send(keys_for(" ".repeat(10) + short_way))
  expect game.status_line()
    == `Home and fed! ★☆☆ New best! Missed the "never noticed" and "within par" stars.`
  expect game.text().lines()[23].starts_with("enter go on  r try again")
}

test "a win is only new until it's undone, restarted or left" {
  (keys, is_new) =
    each(("d", true), ("??", true), ("u{keys_for("<")}", false), ("ru", false), ("q\ru", false))

  screen = Game.after("\r{keys_for(long_way)}{keys}").text()
  expect screen.contains("Home and fed!") and screen.contains("New best") == is_new
}
