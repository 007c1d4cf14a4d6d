// A Session runs the view with no terminal.
import ./fixtures { reef_of }

test "the screen shows each cell's texture" {
  var session = ui.Session.new((80, 24))
  play = Play.new(Frozen.of(reef_of("....W#\n....W#")))
  frame = session.render((edit provider) => with ui.View = edit provider { show(play) })
  expect frame.text().contains(`.   "   ▓▒▓▓`)
}
