// What becomes of her progress when the game ends.
import unix
import server/scenarios { HostProcess, set_disk_fault, wait }
import ./machine { on_a_machine, press, quit, screen, start }
import ./routes { keys_for, long_way }

const won = "First Crab ★★★ 32 │"
const not_saved = "your latest progress wasn't saved"

// Starts with a save that's two glides short of winning First Crab.
fn start_nearly_home() -> HostProcess {
  quit(start(), "\r{keys_for(long_way[..30])}qq")
  start("First Crab ☆☆☆ turn 30")
}

// Wins while turn 31 is being saved. A save has two syncs, and `later_sync` is the time that each
// takes after the first.
fn win_on_a_slow_disk(first_sync: Duration, later_sync: Duration) -> HostProcess {
  game = start_nearly_home()
  set_disk_fault(:slow(first_sync))
  game.type_text("\r{keys_for("<")}")
  wait(500ms)
  set_disk_fault(:slow(later_sync), optional: true)
  press(game, keys_for("<"), "Home and fed! ★★★ New best!")
  game
}

fn next_list() -> Text {
  set_disk_fault(:ok)
  screen(start())
}

test "on a slow disk, a closed terminal or SIGTERM keeps a win" with scenarios {
  on_a_machine(() => {
    (first_sync, later_sync, limit) = each((2s, 2s, 9s), (10s, 10s, 41s), (8s, 1ms, 9s))
    game = win_on_a_slow_disk(first_sync, later_sync)
    (signal, status) = each((unix.SignalKind.hup, 129), (unix.SignalKind.term, 143))
    game.signal(signal)
    expect game.wait_for_exit(limit) == status and game.stderr() == ""
    expect next_list().contains(won)
  })
}

test "on an ordinary disk, SIGTERM ends the game within a second" with scenarios {
  on_a_machine(() => {
    game = start_nearly_home()
    press(game, "\r{keys_for("<<")}", "Home and fed!")
    game.signal(:term)
    expect game.wait_for_exit(1s) == 143 and next_list().contains(won)
  })
}

test "a minute after SIGTERM, the game gives up on the disk and says so" with scenarios {
  on_a_machine(() => {
    game = win_on_a_slow_disk(50s, 50s)
    game.signal(:term)
    expect game.wait_for_exit(59s) is none
    expect game.wait_for_exit(2s) == 143
    expect game.stderr() == "lastrock: {not_saved}: the disk is too slow\n"

    list = next_list()
    expect not list.contains("damaged")
    expect ["☆☆☆ turn 30", "☆☆☆ turn 31", "★★★ 32"].any(row => list.contains("First Crab {row}"))
  })
}
