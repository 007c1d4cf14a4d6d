// An Enter that's held on the way back to a hunt, from Ctrl-Z, the list, the help or a question.
import ./game { Game }
import ./reefs
import ./routes { keys_for, long_way }

const up = "\x1b[A"
const down = "\x1b[B"
const right = "\x1b[C"
const ctrl_z = "\x1a"

fn Game.shows(self, text: Str) -> Bool { @frame.text().contains(text) }

fn along_the_stripe(keys: Str) -> Game {
  var game = Game.at_menu(reefs.all())
  game.send("{down}\r{keys}")
  game
}

// Leaves Along the Stripe, and presses Enter until it's open again.
fn ways_back() -> List<Text> { ["q{up}\r{keys_for(long_way)}\r\r", "?\r", ctrl_z] }

test "after Ctrl-Z, a held Enter doesn't get her caught, and a safe preview is still there" {
  var game = along_the_stripe(keys_for(">>>>>>v^") + down)
  expect game.shows("Enter would get her caught!")

  game.send(ctrl_z + "\r".repeat(5))
  expect game.shows("Turn 8,") and game.app.play().now.outcome() is :hunting
  expect not game.shows("PREVIEW")

  game.send(right + ctrl_z)
  expect game.shows("PREVIEW  Glide east")
}

test "a held Enter doesn't make a move that was left aimed over turns to redo" {
  var game = along_the_stripe("  ".repeat(20) + "u".repeat(20) + down)
  game.send(each(ways_back()) + "\r".repeat(8))
  expect game.shows("Along the Stripe") and game.shows("Turn 0,") and not game.shows("PREVIEW")

  game.send("U".repeat(20))
  expect game.shows("Turn 20,")
}

test "with nothing to redo, a preview outlasts the list, the help and Ctrl-Z" {
  var game = along_the_stripe(down)
  game.send(each(ways_back()))
  expect game.shows("Along the Stripe") and game.shows("PREVIEW  Glide south")
}
