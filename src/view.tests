// What the screen says during a hunt, and how it fits the window.
import ./fixtures { reef_of, sand, sentry, stripes }
import ./body
import ./game { Game, single_spaced }
import ./grid
import ./keyboard { down, every_key, right, up }
import ./patrol { Patrol }
import ./reef { Reef }
import ./reefs
import ./routes { keys_for, long_way }
import ./senses { Kind }

test "keys reach the hunt" {
  expect Game(reef_of(sand), "dd").shows("2.~▟◉◉▙")
  expect Game(reef_of(sand), "w").shows("There's no room")
}

test "the header counts crabs and turns" {
  expect Game(reef_of(sand)).shows("Crabs 0/1   Turn 0, par 8   Unseen")
  expect Game(reef_of(sand), right.repeat(10)).shows("Now get home   Turn 5")
}

test "a preview names the patches that will stand out, and who will notice them" {
  screen = Game(reef_of(stripes, [sentry(:shark, 6), sentry(:wrasse, 5)]), down).text()
  expect screen.contains("PREVIEW  Glide south: 3 4 stand out.")
  expect screen.contains("A◐ shark brightness ■■□□□□ +2")
  expect screen.contains("B● wrasse color □□□□□□")
}

test "a preview warns of a strike, and the longest lines fit" {
  reef = reef_of(stripes, [sentry(:shark), sentry(:shark), sentry(:moray), sentry(:shark)])
  expect Game(reef, "{down}11").shows("1 2 3 4 5 6 stand out. Enter would get her caught!")
  expect not Game(reef, "{down}11").shows("…")
  expect Game(reef, "{down}11\r").shows("Caught!")
}

test "on the long way, only turn 17's preview eats a crab, and only turn 32's gets home" {
  var game = Game(reefs.all()[0])
  for index, letter in long_way.char_list() {
    game.send(keys_for("{letter}").trim_suffix("\r"))
    forecast = game.status_line().lower_ascii()
    expect forecast.contains("crab") == (index + 1 == 17)
    expect forecast.contains("home") == (index + 1 == 32)
    game.press(:enter)
  }
}

// Her first glide south eats the only crab, and leaves the den.
fn reef_with_crab_below(map: Str) -> Reef {
  Reef { ..reef_of(map, [sentry(:shark)]), crabs: [grid.Spot { x: 2, y: 2 }] }
}

test "a preview that gets her caught says nothing of a crab or of home" {
  reef = reef_with_crab_below(stripes)
  expect Game(reef, down).shows("stand out. Eats a crab! Enter goes.")

  forecast = Game(reef, "{down}11").status_line()
  expect forecast == "PREVIEW  Glide south: 1 2 3 4 5 6 stand out. Enter would get her caught!"

  var game = Game(reef)
  game.send(keys_for("v") + up)
  expect game.shows("Gets home!")

  game.send("11")
  expect game.app.play().shown().body.covers(reef.den) and game.app.play().now().crabs.is_empty()
  expect game.shows("get her caught!") and not game.shows("Gets")
}

test "a preview can both eat a crab and get her home" {
  reef = Reef { ..reef_of(sand), crabs: [grid.Spot { x: 3, y: 0 }] }
  expect Game(reef, "d").shows("nothing stands out. Eats a crab and gets home!")
}

fn hunters_row(game: Game) -> Text { single_spaced(game.text().lines()[21]) }

test "a hunter's line lists the patches in its view, whether they match or not" {
  expect hunters_row(Game(reefs.all()[1])) == "A● wrasse color □□□□□□ B● wrasse color □□□□□□"

  var game = Game.at_the_crossing()
  expect hunters_row(game) == "A● wrasse color ■■■■□□ +4 [123456] B● wrasse color ■□□□□□ +1 [124]"

  game.press(:escape)
  expect hunters_row(game) == "A● wrasse color □□□□□□ [12346] B● wrasse color □□□□□□ [12345]"
}

test "four hunters that each see and notice all six patches fit, with a gap between them" {
  (kind, rest) = each(
    (Kind.wrasse, "● wrasse color ■■■■■■ +6 [123456]"),
    (Kind.shark, "◐ shark brightness ■■■■■■ +6 [123456]"),
    (Kind.moray, "◇ moray outline ■■■■■■ +10 [123456]"),
  )

  // She glides off dark weed without repainting. They only turn to look once she's in open sand.
  patrol = Patrol.new(kind, 7, grid.Spot { x: 7, y: 3 }, "eeewe")
  map = "WWW.....\nWWW.....\n" + sand
  keys = "{down}11\r".repeat(3) + "{right}11"
  lines = Game(reef_of(map, List.filled(4, patrol)), keys)
    .text()
    .lines()
    .map(line => Text(line.trim_end()))
  expect lines[21] == "A{rest.pad_end(39)}B{rest}" and lines[22] == "C{rest.pad_end(39)}D{rest}"
}

test "she's told when only undoing can free her" {
  hook = reef_of("...#####\n.....###\n####.###\n####.###\n####...#\n########")
  expect Game(
    Reef { ..hook, den: grid.Spot { x: 2, y: 1 }, fan: body.Fan { toward: :west, side: :right } },
    "ddddssssssdddd",
  ).shows("wedged")
}

test "a window that's too small says so, and a larger one centers the game" {
  var game = Game(reef_of(sand))
  game.resize(each((79, 24), (80, 23)))
  game.send("dd")
  expect game.shows("at least 80 by 24")

  game.resize((101, 31))
  expect game.text().lines()[3].starts_with("          Test Reef")
}

test "in a window that's too small, no key changes the game, then or later" {
  // There's a turn to undo, and a preview to make.
  var game = Game(reef_of(sand))
  game.send("ddd")
  before = game.app
  screen = game.text()

  game.resize(each((79, 24), (80, 23), (200, 23), (79, 60), (1, 1)))
  for key in every_key().filter(each_key => each_key != :char('q')) {
    for _ in 0..2 {
      game.press(key)
      expect game.app == before and not game.has_quit()
    }
  }

  game.resize((80, 24))
  expect game.app == before and game.text() == screen

  game.press(:enter)
  expect game.app.play().now().turns == 2
}

test "q quits from a window that's too small" {
  var game = Game(reef_of(sand))
  game.resize((40, 10))
  game.press(:char('q'))
  expect game.has_quit()
}
