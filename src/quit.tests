import extra/tui { Key, Mods }
import ./fixtures { reef_of, sand, sentry, stripes }
import ./game { Game, full_size, too_small }
import ./keyboard { down, every_key, up }
import ./routes { keys_for, routes }

// First Crab has its stars, and is back at its start.
fn win_and_undo() -> Text { "\r{keys_for(routes[0])}{"u".repeat(routes[0].size)}" }

test "with nothing to lose, q quits at once" {
  var game = Game.after(each("", "\rdduqxy", "\rdq", "\rrq"))
  game.resize(each(full_size, too_small))
  expect not game.has_quit()

  game.send("q")
  expect game.has_quit()
}

test "after a turn, q leads to the list, asks and goes back, and only y quits" {
  var game = Game.after("\rddq")
  list = game.text()
  expect list.contains("Reefs")

  game.send("q")
  expect game.asks_to_quit()

  game.send("q")
  expect game.text() == list

  game.send("\r")
  expect game.shows("Turn 1,")

  game.send("qq")
  expect game.asks_to_quit()

  game.send("y")
  expect game.has_quit()
}

test "q asks about an unsaved star, turn, restart or turn to redo, whichever reef has it" {
  var game = Game.after(each(win_and_undo(), "\rdd", "\rddr", "\rddu") + "q" + each("", down))
  game.resize(each(full_size, too_small, (20, 6)))
  game.send("q")
  expect game.asks_to_quit()

  game.send("y")
  expect game.has_quit()
}

test "q asks just while a reef differs from its save" {
  (keys, is_lost) = each(
    ("", false),
    ("\rdduq", true),
    ("\ruddq", false),
    ("\ruq", true),
    ("\ru  q", true),
    ("xy", true),
  )
  saved = Game.after("\rdd").app.progress()
  var game = Game.restored(saved)
  game.send("{keys}q")
  expect game.asks_to_quit() == is_lost and game.has_quit() != is_lost
}

test "any other key closes the question, and does nothing else" {
  // It's asked over the list, over a hunt with a preview, over a notice and over the help.
  (keys, size) =
    each(("dddq", full_size), ("ddd", too_small), ("dda", too_small), ("ddd?", too_small))
  var game = Game.after("\r{keys}")
  game.resize(size)
  before = game.app
  screen = game.text()
  presses = every_key().filter(key => key != :char('y')).map(key => (key, Mods.plain))
    + [(Key.char('y'), Mods.ctrl), (Key.tab, Mods.shift), (Key.down, Mods.ctrl)]
  for (key, mods) in presses {
    game.send("q")
    expect game.asks_to_quit()

    game.press(key, mods)
    expect game.app == before and game.text() == screen and not game.has_quit()
  }
}

test "Ctrl-L and Ctrl-Z leave the question up" {
  var game = Game.after("\rddqq")
  game.press(:char(each('l', 'z')), :ctrl)
  expect game.asks_to_quit()
}

test "the list still works after the question" {
  expect Game.after("\rddq{down}qq{down}{down}{up}").app.selected == 2
}

test "the question stays up when the window is resized" {
  var game = Game.after("\rddqq")
  for size in [too_small, (120, 40), (79, 24), full_size] {
    game.resize(size)
    expect game.asks_to_quit()
  }
}

type Step = q | enter | shrink | restore

test "with something to lose, no run of q and Enter ends the game" (steps: List<Step>) {
  var game = Game.at_menu([reef_of(stripes, [sentry(:shark)]), reef_of(sand)])

  // A turn, a restart, a strike that's previewed, and one that has happened.
  game.send("\r" + each("  ", "  r", "  {down}11", "{down}11\r"))
  for step in steps {
    match step {
      :q => game.press(:char('q'))
      :enter => game.press(:enter)
      :shrink => game.resize(too_small)
      :restore => game.resize(full_size)
    }

    expect not game.has_quit()
  }
}

test "after a win, no run of q and Enter ends the game" {
  var game = Game.after(each("\r{keys_for(routes[0])}", win_and_undo()))
  for _ in 0..4 {
    game.send(each("q", "\r"))
    expect not game.has_quit()
  }
}
