// A Session runs the view with no terminal.
import ./fixtures { reef_of, sand, sentry, stripes }
import ./body
import ./grid
import ./reef { Reef }

const down = "\x1b[B"
const right = "\x1b[C"

fn screen_after(reef: Reef, keys: Str, size: (Int, Int) = (80, 24)) -> Text {
  var session = ui.Session.new(size), app = App.new([reef])
  app.dive()
  session.send_keys(keys)
  session.render((edit provider) => with ui.View = edit provider { show(edit app) }).text()
}

test "keys reach the hunt" {
  expect screen_after(reef_of(sand), "dd").contains("2───◉◉╮")
  expect screen_after(reef_of(sand), "w").contains("There's no room")
}

test "the header counts crabs and turns" {
  expect screen_after(reef_of(sand), "").contains("Crabs 0/1   Turn 0, par 8   Unseen")
  expect screen_after(reef_of(sand), right.repeat(10)).contains("Now get home   Turn 5")
}

test "a preview names the patches that will stand out, and who will notice them" {
  screen = screen_after(reef_of(stripes, [sentry(:shark, 6), sentry(:wrasse, 5)]), down)
  expect screen.contains("PREVIEW  Glide south: 3 4 stand out.")
  expect screen.contains("A◐ shark brightness ■■□□□□ +2")
  expect screen.contains("B● wrasse color □□□□□□")
}

test "a preview warns of a strike, and the longest lines fit" {
  reef = reef_of(stripes, [sentry(:shark), sentry(:shark), sentry(:moray), sentry(:shark)])
  expect screen_after(reef, "{down}12")
    .contains("1 2 3 4 5 6 stand out. Enter would get her caught!")
  expect not screen_after(reef, "{down}12").contains("…")
  expect screen_after(reef, "{down}12\r").contains("Caught!")
}

test "she's told when only undoing can free her" {
  hook = reef_of("...#####\n.....###\n####.###\n####.###\n####...#\n########")
  expect screen_after(
    Reef { ..hook, den: grid.Spot { x: 2, y: 1 }, fan: body.Fan { toward: :west, side: :right } },
    "ddddssssssdddd",
  ).contains("wedged")
}

test "no move can be made in a window that's too small, and a larger one centers the game" {
  expect screen_after(reef_of(sand), "dd", each((79, 24), (80, 23))).contains("at least 80 by 24")
  expect screen_after(reef_of(sand), "", (101, 31)).lines()[3].starts_with("          Test Reef")
}
