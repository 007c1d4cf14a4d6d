// A game that's suspended may never be resumed, so Ctrl-Z saves first. held_keys.tests has what
// suspending does to a preview.
import server/scenarios { remove_file, set_disk_fault }
import ./machine {
  next_list, on_a_machine, press, save_path, saved_turn, start_and_win, start_nearly_home, suspend,
  won,
}
import ./routes { keys_for }

test "Ctrl-Z gives the terminal back only once a slow disk has the win" with scenarios {
  on_a_machine(() => {
    game = start_nearly_home()
    set_disk_fault(:slow(1s))  // A save has two syncs, so it takes 2 seconds.
    press(game, "\r{keys_for("<")}", "Turn 31,")
    press(game, keys_for("<"), "Home and fed!")

    waited = suspend(game)
    expect saved_turn() == 32 and 3500ms < waited < 4500ms
    game.signal(:kill)
    expect next_list().contains(won)
  })
}

test "Ctrl-Z puts back a save that was deleted" with scenarios {
  on_a_machine(() => {
    game = start_and_win()
    remove_file(save_path)
    _ = suspend(game)
    game.signal(:kill)
    expect next_list().contains(won)
  })
}
