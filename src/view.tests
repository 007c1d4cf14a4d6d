// A Session runs the view with no terminal.

test "the screen shows each cell's texture" {
  var session = ui.Session.new((80, 24))
  seabed = Seabed.from_map(".W#")
  frame = session.render((edit provider) => with ui.View = edit provider { show(seabed) })
  expect frame.text().contains(`.   "   ▓▒▓▓`)
}
