// Quitting with q, and the question that it asks if progress isn't saved.
import extra/tui { Key, Mods }
import server/scenarios { DiskFault, remove_file, set_disk_fault, wait, write_file }
import ./fixtures { reef_of, sand, sentry, stripes }
import ./game { Game, full_size, too_small }
import ./keyboard { down, every_key, up }
import ./machine {
  exit_within, next_list, not_saved, on_a_machine, press, quit, save_path, saved_bytes, saved_turn,
  screen, start, start_and_win, two_turns_on, win_on_a_slow_disk, won,
}
import ./routes { keys_for, routes }

// First Crab has its stars, and is back at its start.
fn win_and_undo() -> Text { "\r{keys_for(routes[0])}{"u".repeat(routes[0].size)}" }

test "with nothing to lose, q quits at once" {
  var game = Game.after(each("", "\rdduqxy", "\rdq", "\rrq"))
  game.resize(each(full_size, too_small))
  expect not game.has_quit()

  game.send("q")
  expect game.has_quit()
}

test "after a turn, q leads to the list, asks and goes back, and only y quits" {
  var game = Game.after("\rddq")
  list = game.text()
  expect list.contains("Reefs")

  game.send("q")
  expect game.asks_to_quit()

  game.send("q")
  expect game.text() == list

  game.send("\r")
  expect game.shows("Turn 1,")

  game.send("qq")
  expect game.asks_to_quit()

  game.send("y")
  expect game.has_quit()
}

test "q asks about an unsaved star, turn, restart or turn to redo, whichever reef has it" {
  var game = Game.after(each(win_and_undo(), "\rdd", "\rddr", "\rddu") + "q" + each("", down))
  game.resize(each(full_size, too_small, (20, 6)))
  game.send("q")
  expect game.asks_to_quit()

  game.send("y")
  expect game.has_quit()
}

test "q asks just while a reef differs from its save" {
  (keys, is_lost) = each(
    ("", false),
    ("\rdduq", true),
    ("\ruddq", false),
    ("\ruq", true),
    ("\ru  q", true),
    ("xy", true),
  )
  saved = Game.after("\rdd").app.progress()
  var game = Game.restored(saved)
  game.send("{keys}q")
  expect game.asks_to_quit() == is_lost and game.has_quit() != is_lost
}

test "any other key closes the question, and does nothing else" {
  // It's asked over the list, over a hunt with a preview, over a notice and over the help.
  (keys, size) =
    each(("dddq", full_size), ("ddd", too_small), ("dda", too_small), ("ddd?", too_small))
  var game = Game.after("\r{keys}")
  game.resize(size)
  before = game.app
  screen = game.text()
  presses = every_key().filter(key => key != :char('y')).map(key => (key, Mods.plain))
    + [(Key.char('y'), Mods.ctrl), (Key.tab, Mods.shift), (Key.down, Mods.ctrl)]
  for (key, mods) in presses {
    game.send("q")
    expect game.asks_to_quit()

    game.press(key, mods)
    expect game.app == before and game.text() == screen and not game.has_quit()
  }
}

test "Ctrl-L and Ctrl-Z leave the question up" {
  var game = Game.after("\rddqq")
  game.press(:char(each('l', 'z')), :ctrl)
  expect game.asks_to_quit()
}

test "the list still works after the question" {
  expect Game.after("\rddq{down}qq{down}{down}{up}").app.selected == 2
}

test "the question stays up when the window is resized" {
  var game = Game.after("\rddqq")
  for size in [too_small, (120, 40), (79, 24), full_size] {
    game.resize(size)
    expect game.asks_to_quit()
  }
}

type Step = q | enter | shrink | restore

test "with something to lose, no run of q and Enter ends the game" (steps: List<Step>) {
  var game = Game.at_list([reef_of(stripes, [sentry(:shark)]), reef_of(sand)])

  // A turn, a restart, a strike that's previewed, and one that has happened.
  game.send("\r" + each("  ", "  r", "  {down}11", "{down}11\r"))
  for step in steps {
    match step {
      :q => game.press(:char('q'))
      :enter => game.press(:enter)
      :shrink => game.resize(too_small)
      :restore => game.resize(full_size)
    }

    expect not game.has_quit()
  }
}

test "after a win, no run of q and Enter ends the game" {
  var game = Game.after(each("\r{keys_for(routes[0])}", win_and_undo()))
  for _ in 0..4 {
    game.send(each("q", "\r"))
    expect not game.has_quit()
  }
}

// The rest run the real program, which writes its saves.

const not_yet = "Quit? Your latest progress isn't saved yet: the disk is too slow."
const now_saved = "Quit? Your progress is now saved."

test "q q puts back a save that was deleted, without asking" with scenarios {
  on_a_machine(() => {
    game = start_and_win()
    remove_file(save_path)
    quit(game)
    expect game.stderr() == "" and next_list().contains(won)
  })
}

test "q q asks if another good save is in the way, and y leaves that alone" with scenarios {
  on_a_machine(() => {
    quit(start(), "{down}\r  qq")
    other = saved_bytes()
    remove_file(save_path)

    game = start_and_win()
    write_file(save_path, other)
    press(game, "qq", "couldn't be saved, and will be lost: another save is in the way")
    quit(game, "y")
    expect saved_bytes() == other and game.stderr().contains(not_saved)
  })
}

test "q asks while a slow disk is still putting the save back" with scenarios {
  on_a_machine(() => {
    game = start_and_win()
    remove_file(save_path)
    set_disk_fault(:slow(10s))
    game.type_text("qq")
    wait(6s)
    press(game, "", "the disk is too slow")
    game.type_text("y")
    expect exit_within(game, 20s) == 0 and next_list().contains(won)
  })
}

test "on a slow disk, the question on quitting changes once the win is saved" with scenarios {
  on_a_machine(() => {
    game = win_on_a_slow_disk(2s, 2s)
    game.type_text("qq")
    wait(6s)
    expect screen(game).contains(not_yet)

    wait(14s)
    expect screen(game).contains(now_saved)

    press(game, "\r", won)
    game.type_text("q")
    expect exit_within(game, 1s) == 0
  })
}

test "whatever the disk does, the question stays up and tells the truth" with scenarios {
  on_a_machine(() => {
    // The disk as it is for the turns, for q, and from when the question is up.
    game = two_turns_on(each(DiskFault.slow(4s), DiskFault.full, DiskFault.stalled("/state")))
    set_disk_fault(each(DiskFault.slow(4s), DiskFault.stalled("/state")), optional: true)
    game.type_text("qq")
    wait(5500ms)
    expect screen(game).contains(not_yet)

    last = each(DiskFault.ok, DiskFault.slow(4s), DiskFault.full)
    set_disk_fault(last, optional: true)
    var words = ""
    for _ in 0..20 {
      wait(1s)
      words = screen(game)
      expect words.ends_with("Press y to quit, or any other key to go back.")
      if words.contains(now_saved) { expect saved_turn() == 2 }
      if words.contains("will be lost") { expect last is :full }
    }

    is_saved = saved_turn() == 2
    expect is_saved or last is :full
    expect words.contains(if is_saved { now_saved } else { "will be lost: the disk is full." })

    if each(true, false) { press(game, "q", "Reefs") } else { quit(game, "y") }
  })
}
