import random
import ./app { App }
import ./controls
import ./game { Game }
import ./hunt { Plan }
import ./reefs
import ./routes { keys_for, long_way, routes }

const up = "\x1b[A"
const down = "\x1b[B"

fn game_after(keys: Str) -> Game {
  var game = Game.at_menu(reefs.all())
  game.send(keys)
  game
}

// The game as it would be at the next start.
fn Game.next_run(self) -> Game {
  Game.of(App.restored(reefs.all(), @app.progress()) else panic("its own progress was refused"))
}

test "the next run starts on the list, at the reef of the last turn, undo or restart" {
  // First Crab is won, and then Along the Stripe and The Crack each get a turn.
  opening = "\r{keys_for(long_way)}\r\r  q{down}\r  q"
  (keys, selected) = each(
    ("", 2),
    (up, 2),
    ("{up}\r  ", 1),
    ("{up}\ru", 1),
    ("{up}\rr", 1),
    ("{up}\rd", 2),
    ("{up}xy", 2),
    ("{down}\rur", 2),
    ("{up}{up}\r", 0),
  )

  app = game_after(opening + keys).next_run().app
  expect app.selected == selected and app.screen is :menu
}

test "a preview isn't kept" {
  expect game_after("\rddd").next_run().app.entries == game_after("\rdd").app.entries
}

test "the same keys play a restored hunt just as if the game had never quit" (seed: u64) {
  var rng = random.new(seed)
  index = rng.below(routes.size)
  route = routes[index][..min(rng.below(50), routes[index].size)]
  var game = game_after(down.repeat(index) + "\r  u" + keys_for(route))
  for _ in 0..20 {
    key = controls.bindings[rng.below(controls.bindings.size)].0
    game.press(key)
    if key is not :enter and game.app.play().preview is not none and rng.below(2) == 0 {
      game.press(:enter)
    }

    if game.app.screen is :menu { return }
  }

  game.press(:escape)
  game.send("q")
  var restored = game.next_run()
  expect restored.app.entries == game.app.entries

  for key in ["\r", "u", "u", "d", "d", "r", "u", "u", "u"] {
    game.send(key)
    restored.send(key)
    expect restored.frame.runs() == game.frame.runs()
  }
}

test "progress that the game couldn't have made is refused" {
  var progress = game_after("").app.progress()
  match each(0..5) {
    0 => progress.last_played = 8
    1 => progress.records.truncate(7)
    2 => progress.records.swap(0, 1)
    3 => progress.records[0].steps = [Frozen.of(:restart)]
    else => progress.records[0].steps = [Frozen.of(:turn(Plan { move: :squeeze(:west) }))]
  }

  expect App.restored(reefs.all(), progress) is none
}

// It has a best, a restart, and turns with every kind of move and with strokes.
fn sample() -> Progress {
  game_after("\r{keys_for(routes[0])}r{keys_for(" >")}1\r").app.progress()
}

test "a save reads back as it was written" (progress: Progress) {
  expect Progress.from_save(progress.to_save()) == progress
}

test "a save that's cut short, has a changed byte or goes on too long is refused" {
  save = sample().to_save()
  expect Progress.from_save(save) == sample()
  expect Progress.from_save(save + [0]) is none
  for at in 0..save.size {
    expect Progress.from_save(save[..at]) is none
    for flipped in [u8(1), 0x10, 0x80, 0xff] {
      var changed = copy save
      changed[at] ^= flipped
      expect Progress.from_save(changed) is none
    }
  }
}

test "other bytes aren't a save" (other: List<u8>) {
  expect Progress.from_save(other) is none
  expect Progress.from_save(concat(["lastrock", other])) is none
}
