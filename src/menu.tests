import system { FsError }
import ./fixtures { reef_of, sentry, stripes }
import ./game { Game }
import ./keyboard { down, every_key, up }
import ./play { Play }
import ./progress { SaveStatus }
import ./reefs
import ./routes { keys_for, long_way, routes, short_way }
import ./stars { Score }
import ./store { Trouble }

test "each reef's story fits, and Enter opens that reef" {
  index = each(0..reefs.all().size)
  reef = copy reefs.all()[index]
  menu = Game.after(down.repeat(index)).text()
  expect reef.story.lines().all(line => menu.contains(line)) and menu.contains("within par")
  expect Game.after(down.repeat(index) + "\r").shows(reef.hint)
}

test "q leaves a hunt where it is, and doesn't quit" {
  expect Game.after("\rddq").shows("Reefs")
  expect Game.after("\rddq\r").shows("Turn 1,")
}

test "each reef keeps its own hunt, with its preview and its turns to undo" {
  away = "\rdddq{down}\r    q{up}\r"
  expect Game.after(away).text() == Game.after("\rddd").text()
  expect Game.after("{away}u").text() == Game.after("\r").text()
}

test "a notice doesn't follow her to the next reef" {
  expect Game.after("\ra").shows("can't squeeze")
  expect Game.after("\raq{down}\r").text() == Game.after("{down}\r").text()
}

test "a win that's only previewed earns nothing" {
  almost = "\r{keys_for(routes[0]).trim_suffix("\r")}"
  expect Game.after("{almost}q").shows("First Crab         ☆☆☆ ")
}

test "the farewell waits for the last reef" {
  wins = routes[..7].map(route => "\r{keys_for(route)}\r").join("")
  expect Game.after(wins).shows(tagline)
}

test "a win earns stars, and a worse one later doesn't take them away" {
  won = "\r{keys_for(routes[0])}"
  expect Game.after(won).shows("★★★")

  dawdled = "{won}q\r{keys_for(">><<".repeat(2) + routes[0])}"
  expect Game.after(dawdled).shows("★★☆")
  expect Game.after("{dawdled}q").shows("First Crab         ★★★ 29 ")
}

test "a win is a new best if it has more stars, or as many in fewer turns" {
  var game = Game(reefs.all()[0])
  for (route, result, best) in [
    (" {long_way}", `★★☆ New best! Missed the "within par" star.`, (2, 33)),
    (short_way, `★★☆ New best! Missed the "never noticed" star.`, (2, 29)),
    (" {long_way}", `★★☆ Missed the "within par" star.`, (2, 29)),
    (long_way, "★★★ New best!", (3, 32)),
    (long_way, "★★★", (3, 32)),
    (short_way, `★★☆ Missed the "never noticed" star.`, (3, 32)),
  ] {
    game.send("r" + keys_for(route))
    expect game.status_line() == "Home and fed! {result}"
    expect game.app.entries[0].best is some(score) and (score.stars, score.turns) == best
    expect not game.shows("Now get home")
  }
}

test "the longest result fits, and the keys say what to do next" {
  var game = Game(reefs.all()[0])
  game.send(keys_for(" ".repeat(10) + short_way))
  expect game.status_line()
    == `Home and fed! ★☆☆ New best! Missed the "never noticed" and "within par" stars.`
  expect game.text().lines()[23].starts_with("enter go on  r try again")
}

test "a win is only new until it's undone, restarted or left" {
  (keys, is_new) =
    each(("d", true), ("??", true), ("u{keys_for("<")}", false), ("ru", false), ("q\ru", false))

  screen = Game.after("\r{keys_for(long_way)}{keys}").text()
  expect screen.contains("Home and fed!") and screen.contains("New best") == is_new
}

test "the list shows the turn of a hunt that has begun and isn't over" {
  (keys, row) = each(
    ("\rd", "First Crab         ☆☆☆            "),
    ("\rdd", "First Crab         ☆☆☆      turn 1"),
    ("\rddr", "First Crab         ☆☆☆            "),
    ("\r{keys_for(long_way)}", "First Crab         ★★★ 32         "),
    ("\r{keys_for(long_way)}u", "First Crab         ★★★ 32  turn 31"),
    ("{down}\r{keys_for(">>>>>")}{down}11\r", "Along the Stripe   ☆☆☆            "),
  )

  expect Game.after("{keys}q").shows("│ {row} │")
}

test "a row has room for the longest name and long hunts" {
  var play = Play.new(Frozen.of(reefs.all()[6]))
  for _ in 0..1000 {
    play.aim(:rest)
    play.commit()
  }

  entry = Entry { play, best: Score { stars: 2, turns: 99_999 } }
  expect row_for(entry) == "Two Kinds of Blind ★★☆ 99999  1000"
  expect reefs.all().all(reef => reef.name.char_count() < name_columns)
}

test "Enter leads from each win to the next reef, and at last to a farewell" {
  menu = Game.after(routes.map(route => "\r{keys_for(route)}\r").join("")).text()
  expect menu.contains(farewell) and menu.count("★★★") == 8
}

test "the help fits, and the key that closes it does nothing else" {
  help = Game.after(each("?", "\rd?")).text()
  expect help.contains("How to hunt")
    and help.contains("x forgets a reef")
    and help.contains("u U r undo, redo, restart")
    and help.contains("back to the list, where q quits")
    and help.contains("each pale and dark")
    and not help.contains("…")
  expect Game.after("\rd?d").text() == Game.after("\rd").text()
}

test "no key makes a move while the help hides its preview" {
  var game = Game(reefs.all()[0])
  game.send("ddd")
  before = game.app
  for key in every_key() {
    game.send("?")
    expect game.shows("How to hunt")
    game.press(key)
    expect game.app == before and not game.has_quit()
  }
}

test "holding Enter to come back from the menu or the help doesn't get her caught" {
  var game = Game(reef_of(stripes, [sentry(:shark)]))
  game.send("{down}11")
  expect game.shows("Enter would get her caught!")

  game.send(each("q", "?"))
  game.send("\r".repeat(5))
  expect game.app.play().now.turns == 0 and game.shows("A hint.")
}

test "a hunt that ended in a strike starts afresh when it's opened again" {
  var game = Game(reef_of(stripes, [sentry(:shark)]))
  game.send("{down}11\r")
  expect game.app.play().now.outcome() is :caught

  game.send("q\r")
  expect game.app.play().now.turns == 0 and game.app.screen is :hunt
}

test "the chart is the selected reef's, with her head, its crabs and its hunters" {
  menu = Game.after(down).text()
  expect menu.contains("│. . ◉◉. . + + + + + + + + + + . . . . . │")
  expect menu.contains("│▓▓. . . . ' ' ' ' ' ' ' °°' ' . . . . ▓▓│")
  expect menu.contains("│▓▓▓▓▓▓▓▓+ + + + ● + + + + + + + ▓▓▓▓▓▓▓▓│")
}

test "news of the save and each reason for not saving fit on the list, the hunt and the question" {
  trouble = each(FsError.all.map(error => Trouble.disk(error)) + [:no_folder, :in_use, :other_save])
  var app = App.new(reefs.all())
  news = "Can't read the save: {trouble.reason()}."
  app.set_save_status(SaveStatus { ..app.save_status, failure: trouble.reason(), news })

  var game = Game.of(app)
  game.send(down.repeat(6))
  for text in [news, "Not saved: {trouble.reason()}.", "within par", "q quit"] {
    expect game.shows(text)
  }

  game.send("\r  ")
  expect game.shows("Not saved") and not game.shows("…")

  game.send("qq")
  expect game.words().contains("will be lost: {trouble.reason()}.")
}
