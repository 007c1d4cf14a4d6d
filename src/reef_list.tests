import system { FsError }
import ./fixtures { reef_of, sentry, stripes }
import ./game { Game }
import ./keyboard { down, up }
import ./play { Play }
import ./reefs
import ./routes { keys_for, long_way, routes }
import ./save_status { SaveStatus }
import ./stars { Score }
import ./store { Trouble }

test "each reef's story fits, and Enter opens that reef" {
  index = each(0..reefs.all().size)
  reef = copy reefs.all()[index]
  list = Game.after(down.repeat(index)).text()
  expect reef.story.lines().all(line => list.contains(line)) and list.contains("within par")
  expect Game.after(down.repeat(index) + "\r").shows(reef.hint)
}

test "q leaves a hunt where it is, and doesn't quit" {
  expect Game.after("\rddq").shows("Reefs")
  expect Game.after("\rddq\r").shows("Turn 1,")
}

test "each reef keeps its own hunt, with its preview and its turns to undo" {
  away = "\rdddq{down}\r    q{up}\r"
  expect Game.after(away).text() == Game.after("\rddd").text()
  expect Game.after("{away}u").text() == Game.after("\r").text()
}

test "a notice doesn't follow her to the next reef" {
  expect Game.after("\ra").shows("can't squeeze")
  expect Game.after("\raq{down}\r").text() == Game.after("{down}\r").text()
}

test "the farewell waits for the last reef" {
  wins = routes[..7].map(route => "\r{keys_for(route)}\r").join("")
  expect Game.after(wins).shows(tagline)
}

test "the list shows the turn of a hunt that has begun and isn't over" {
  (keys, row) = each(
    ("\rd", "First Crab         ☆☆☆            "),
    ("\rdd", "First Crab         ☆☆☆      turn 1"),
    ("\rddr", "First Crab         ☆☆☆            "),
    ("\r{keys_for(long_way)}", "First Crab         ★★★ 32         "),
    ("\r{keys_for(long_way)}u", "First Crab         ★★★ 32  turn 31"),
    ("{down}\r{keys_for(">>>>>")}{down}11\r", "Along the Stripe   ☆☆☆            "),
  )

  expect Game.after("{keys}q").shows("│ {row} │")
}

test "a row has room for the longest name and long hunts" {
  var play = Play.new(Frozen.of(reefs.all()[6]))
  for _ in 0..1000 {
    play.aim(:rest)
    play.commit()
  }

  entry = Entry { play, best: Score { stars: 2, turns: 99_999 } }
  expect row_for(entry) == "Two Kinds of Blind ★★☆ 99999  1000"
  expect reefs.all().all(reef => reef.name.char_count() < name_columns)
}

test "Enter leads from each win to the next reef, and at last to a farewell" {
  list = Game.after(routes.map(route => "\r{keys_for(route)}\r").join("")).text()
  expect list.contains(farewell) and list.count("★★★") == 8
}

test "a hunt that ended in a strike starts afresh when it's opened again" {
  var game = Game(reef_of(stripes, [sentry(:shark)]))
  game.send("{down}11\r")
  expect game.app.play().now().outcome() is :caught

  game.send("q\r")
  expect game.app.play().now().turns == 0 and game.app.screen is :hunt
}

test "the chart is the selected reef's, with her head, its crabs and its hunters" {
  list = Game.after(down).text()
  expect list.contains("│. . ◉◉. . + + + + + + + + + + . . . . . │")
  expect list.contains("│▓▓. . . . ' ' ' ' ' ' ' °°' ' . . . . ▓▓│")
  expect list.contains("│▓▓▓▓▓▓▓▓+ + + + ● + + + + + + + ▓▓▓▓▓▓▓▓│")
}

test "news of the save and each reason for not saving fit on the list, the hunt and the question" {
  trouble = each(FsError.all.map(error => Trouble.disk(error)) + [:no_folder, :in_use, :other_save])
  var app = App.new(reefs.all())
  news = "Can't read the save: {trouble.reason()}."
  app.set_save_status(SaveStatus { ..app.save_status, failure: trouble.reason(), news })

  var game = Game.of(app)
  game.send(down.repeat(6))
  for text in [news, "Not saved: {trouble.reason()}.", "within par", "q quit"] {
    expect game.shows(text)
  }

  game.send("\r  ")
  expect game.shows("Not saved") and not game.shows("…")

  game.send("qq")
  expect game.words().contains("will be lost: {trouble.reason()}.")
}
