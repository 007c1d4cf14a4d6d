// A Session runs the view with no terminal.
import ./fixtures { reef_of, sand }
import ./play { Play }

fn screen_after(keys: Str) -> Text {
  var session = ui.Session.new((80, 24)), app = App { play: Play.new(Frozen.of(reef_of(sand))) }
  session.send_keys(keys)
  session.render((edit provider) => with ui.View = edit provider { show(edit app) }).text()
}

test "keys reach the hunt" {
  expect screen_after("dd").contains("2───◉◉╮")
  expect screen_after("w").contains("There's no room")
}
