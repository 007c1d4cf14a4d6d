import ./fixtures { reef_of, sentry, stripes }
import ./game { Game, keyboard }
import ./reefs
import ./routes { keys_for, routes }
import ./view

const down = "\x1b[B"

fn screen_after(keys: Str) -> Text {
  var session = ui.Session.new((80, 24)), app = App.new(reefs.all())
  session.send_keys(keys)
  session.render((edit provider) => with ui.View = edit provider { view.show(edit app) }).text()
}

test "each reef's story fits, and Enter opens that reef" {
  index = each(0..reefs.all().size)
  reef = copy reefs.all()[index]
  menu = screen_after(down.repeat(index))
  expect reef.story.lines().all(line => menu.contains(line)) and menu.contains("within par")
  expect screen_after(down.repeat(index) + "\r").contains(reef.hint)
}

test "q leaves a hunt where it is, and doesn't quit" {
  expect screen_after("\rddq").contains("Reefs")
  expect screen_after("\rddq\r").contains("Turn 1,")
}

test "each reef keeps its own hunt, with its preview and its turns to undo" {
  away = "\rdddq{down}\r    q\x1b[A\r"
  expect screen_after(away) == screen_after("\rddd")
  expect screen_after("{away}u") == screen_after("\r")
}

test "a notice doesn't follow her to the next reef" {
  expect screen_after("\ra").contains("can't squeeze")
  expect screen_after("\raq{down}\r") == screen_after("{down}\r")
}

test "a win that's only previewed earns nothing" {
  almost = "\r{keys_for(routes[0]).trim_suffix("\r")}"
  expect screen_after("{almost}q").contains("First Crab              ☆☆☆")
}

test "the farewell waits for the last reef" {
  wins = routes[..7].map(route => "\r{keys_for(route)}\r").join("")
  expect screen_after(wins).contains(tagline)
}

test "a win earns stars, and a worse one later doesn't take them away" {
  won = "\r{keys_for(routes[0])}"
  expect screen_after(won).contains("★★★")

  dawdled = "{won}q\r{keys_for(">><<".repeat(2) + routes[0])}"
  expect screen_after(dawdled).contains("★★☆")
  expect screen_after("{dawdled}q").contains("First Crab              ★★★")
}

test "Enter leads from each win to the next reef, and at last to a farewell" {
  menu = screen_after(routes.map(route => "\r{keys_for(route)}\r").join(""))
  expect menu.contains(farewell) and menu.count("★★★") == 8
}

test "the help fits, and the key that closes it does nothing else" {
  help = screen_after(each("?", "\rd?"))
  expect help.contains("How to hunt")
    and help.contains("each pale and dark")
    and not help.contains("…")
  expect screen_after("\rd?d") == screen_after("\rd")
}

test "no key makes a move while the help hides its preview" {
  var game = Game(reefs.all()[0])
  game.send("ddd")
  before = game.app
  for key in keyboard() {
    game.send("?")
    expect game.frame.text().contains("How to hunt")
    game.press(key)
    expect game.app == before and not game.has_quit()
  }
}

test "holding Enter to come back from the menu or the help doesn't get her caught" {
  var game = Game(reef_of(stripes, [sentry(:shark)]))
  game.send("{down}11")
  expect game.frame.text().contains("Enter would get her caught!")

  game.send(each("q", "?"))
  game.send("\r".repeat(5))
  expect game.app.play().now.turns == 0 and game.frame.text().contains("A hint.")
}

test "a hunt that ended in a strike starts afresh when it's opened again" {
  var game = Game(reef_of(stripes, [sentry(:shark)]))
  game.send("{down}11\r")
  expect game.app.play().now.outcome() is :caught

  game.send("q\r")
  expect game.app.play().now.turns == 0 and game.app.screen is :hunt
}

test "the chart is the selected reef's, with her head, its crabs and its hunters" {
  menu = screen_after(down)
  expect menu.contains("│. . ◉◉. . + + + + + + + + + + . . . . . │")
  expect menu.contains("│▓▓. . . . ' ' ' ' ' ' ' °°' ' . . . . ▓▓│")
  expect menu.contains("│▓▓▓▓▓▓▓▓+ + + + ● + + + + + + + ▓▓▓▓▓▓▓▓│")
}
