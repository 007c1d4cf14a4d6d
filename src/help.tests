import ./game { Game }
import ./keyboard { every_key }
import ./reefs

test "the help fits, and the key that closes it does nothing else" {
  help = Game.after(each("?", "\rd?")).text()
  expect help.contains("How to hunt")
    and help.contains("x forgets a reef")
    and help.contains("u U r undo, redo, restart")
    and help.contains("back to the list, where q quits")
    and help.contains("each pale and dark")
    and not help.contains("…")
  expect Game.after("\rd?d").text() == Game.after("\rd").text()
}

test "no key makes a move while the help hides its preview" {
  var game = Game(reefs.all()[0])
  game.send("ddd")
  before = game.app
  for key in every_key() {
    game.send("?")
    expect game.shows("How to hunt")
    game.press(key)
    expect game.app == before and not game.has_quit()
  }
}
