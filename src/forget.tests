import random
import extra/tui { Key, Mods }
import ./game { Game, too_small }
import ./keyboard { down, every_key, up }
import ./routes { keys_for, long_way, short_way }

fn Game.asks_to_forget(self) -> Bool { @words().contains("Forget First Crab?") }

// First Crab is won and selected, and Along the Stripe is at turn 1.
fn game_with_two_reefs_played() -> Game { Game.after("\r{keys_for(long_way)}\r\r  q{up}") }

test "x and y forget the selected reef, and no other" {
  var game = game_with_two_reefs_played()
  others = copy game.app.entries[1..]
  game.send("x")
  expect game.asks_to_forget()

  game.send("y")
  expect game.app.entries[0] == Game.after("").app.entries[0] and game.app.entries[1..] == others
  expect game.shows("First Crab         ☆☆☆")

  game.send("\ru")
  expect game.shows("Turn 0,")

  game.send(keys_for(short_way))
  expect game.shows("New best")
}

test "x asks about a best, a turn, a restart or a turn that was undone" {
  won_and_undone = keys_for(long_way) + "u".repeat(32)
  expect Game.after("\r{each(won_and_undone, "dd", "ddr", "ddu")}qx").asks_to_forget()
}

test "x asks about a best that has no hunt" {
  var progress = game_with_two_reefs_played().app.progress()
  progress.records[0].steps = []
  var game = Game.restored(progress)
  game.send("{up}x")
  expect game.asks_to_forget()
}

test "x does nothing with nothing to forget, or anywhere but the list" {
  var game = Game.after(each("", "\rdq", "\rdduqxy", "\rddq{down}", "\rdd"))
  before = game.app
  game.send("xy")
  expect game.app == before

  game = game_with_two_reefs_played()
  game.resize(too_small)
  game.send("xy")
  expect game.app == game_with_two_reefs_played().app
}

test "any other key closes the question, and does nothing else" {
  var game = game_with_two_reefs_played()
  before = game.app
  screen = game.text()
  presses = every_key().filter(key => key != :char('y')).map(key => (key, Mods.plain))
  for (key, mods) in presses + [(Key.char('y'), Mods.ctrl)] {
    game.send("x")
    expect game.asks_to_forget()

    game.press(key, mods)
    expect game.app == before and game.text() == screen and not game.has_quit()
  }
}

test "the question outlasts a resize, Ctrl-L and Ctrl-Z" {
  var game = Game.after("\rddqx")
  game.resize(each((30, 8), (120, 40)))
  game.press(:char(each('l', 'z')), :ctrl)
  expect game.asks_to_forget()
}

test "no keys but x and then y make a best worse" (seed: u64) {
  var rng = random.new(seed), game = game_with_two_reefs_played(), last = ""
  best = game.app.entries[0].best
  keys: List<Text> = ["x", "x", "y", "y", "u", "U", "r", "q", "?", "\r", "\r", "dd", up, down]
  for _ in 0..30 {
    key = keys[rng.below(keys.size)]
    if key == "y" and last == "x" { continue }
    game.send(key)
    last = key
    expect game.app.entries[0].best == best
  }
}
