// Each way of ending the game, and what becomes of the terminal and of her progress.
import sim
import server/scenarios {
  DiskFault, HostProcess, main_host, read_file_bytes, remove_file, set_disk_fault, wait, write_file,
}
import ./keyboard { ctrl_c, down }
import ./machine {
  cross_the_stripe, exit_within, next_list, not_saved, on_a_machine, press, quit, save_folder,
  save_path, saved_bytes, screen, start, start_and_win, start_nearly_home, suspend, two_turns_on,
  win_on_a_slow_disk, won,
}
import ./main
import ./routes { keys_for, long_way }

// The first tests call main on a fake terminal, to see how that is left.

test "q quits, and the terminal is put back" with main {
  // If the q were lost, the program would rightly keep running.
  run_as_written()
  Stdin.after(2s, "q")
  expect main.main() == 0 and Terminal.mode is :normal
  expect Stdout.out.contains("Crab")
}

test "Ctrl-C isn't a success" with main {
  run_as_written()
  Stdin.after(1s, ctrl_c)
  expect main.main() == 130
}

test "Ctrl-C works on the help screen too" with main {
  run_as_written()
  Stdin.after(1s, "?")
  Stdin.after(2s, ctrl_c)
  expect main.main() == 130
}

// Neither XDG_STATE_HOME nor HOME is set unless a test sets one, so a turn can't be saved.
test "with a turn to lose, y quits, and Ctrl-C ends the game whether or not it has asked"
    with main {
  run_as_written()
  (keys, status) = each(("qqy", 0), (ctrl_c, 130), ("q{ctrl_c}", 130), ("qq{ctrl_c}", 130))
  Stdin.after(1s, "\rdd{keys}")
  expect main.main() == status and Terminal.mode is :normal
}

test "q q quits once the only turn is undone and forgotten" with main {
  run_as_written()
  Stdin.after(1s, "\rdduqxyq")
  expect main.main() == 0
}

test "the terminal is put back after SIGTERM, even with a turn to lose or the question up"
    with main {
  run_as_written()  // If the signal were lost, the program would rightly keep running.
  Stdin.after(500ms, each("", "\rdd", "\rddqq"))
  Signals.after(1s, :term)
  _ = main.main()
  expect Terminal.mode is :normal and Signals.exit_signal == :term
}

// The rest run the program on a simulated machine, to see what its next start finds.

// The ways to end the game. It gets no chance to save after a kill.
table Stop             | is_kill: Bool {
  quit                 | false
  ctrl_c               | false
  closed_input         | false
  term                 | false
  hangup               | false
  int                  | false
  usr1                 | false
  kill_after_a_second  | true
  kill_while_suspended | true
}

const gentle_stops: List<Stop> = Stop.all.filter(how => not how.is_kill)

fn stop(game: HostProcess, how: Stop) {
  match how {
    :quit => game.type_text("qqy")
    :ctrl_c => game.type_text(ctrl_c)
    :closed_input => game.close_input()
    :term => game.signal(:term)
    :hangup => game.signal(:hup)
    :int => game.signal(:int)
    :usr1 => game.signal(:usr1)
    :kill_after_a_second => {
      wait(1s)
      game.signal(:kill)
    }
    :kill_while_suspended => {
      _ = suspend(game)
      game.signal(:kill)
    }
  }
}

test "however the game is stopped, a restart is kept and can be undone" with scenarios {
  sim.set_max_delay(0ms)  // The keys below have to be handled within one sync.
  on_a_machine(() => {
    first = start()
    cross_the_stripe(first)

    // The restart comes while the disk is busy with an earlier save.
    scenarios.set_disk_fault(:slow(50ms))
    first.type_text("u")
    wait(10ms)
    first.type_text("{down}c3\rr")
    wait(10ms)
    expect screen(first).contains("Turn 0,")
    stop(first, each(Stop.all))
    expect first.wait_for_exit(10s) is not none
    game = start()
    press(game, "\r", "Along the Stripe Crabs 0/2 Turn 0,")
    press(game, "u", "Turn 6,")
  })
}

test "Ctrl-C at the question on forgetting ends the game, and forgets nothing" with scenarios {
  on_a_machine(() => {
    game = start_and_win()
    press(game, "qx", "Forget First Crab?")
    game.type_text(ctrl_c)
    expect exit_within(game, 1s) == 130 and next_list().contains(won)
  })
}

test "a kill or a power cut during a save leaves a turn that was reached" with scenarios {
  on_a_machine(() => {
    quit(start(), "\rddqq")
    first = start()
    scenarios.set_disk_fault(:slow(50ms), optional: true)
    first.type_text("\rdddd")
    wait(25ms * each(0..12))
    if each(true, false) { first.signal(:kill) } else { scenarios.power_loss() }
    scenarios.set_disk_fault(:ok)

    list = screen(start())
    expect [1, 2, 3].any(turn => list.contains("First Crab ☆☆☆ turn {turn} "))
  })
}

test "leaving tries again, and says so if that fails too" with scenarios {
  on_a_machine(() => {
    game = start()
    scenarios.set_disk_fault(:full)
    press(game, "\rdd", "Not saved")
    (before, keys, status) = each(("", "qqy", 0), ("qq", "y", 0), ("", ctrl_c, 130))
    game.type_text(before)
    wait(1s)

    is_mended = each(true, false)
    if is_mended { scenarios.set_disk_fault(:ok) }
    game.type_text(keys)
    expect game.wait_for_exit(10s) == status
    expect game.stderr().contains("wasn't saved") != is_mended

    scenarios.set_disk_fault(:ok)
    expect screen(start()).contains("turn 1") == is_mended
  })
}

test "on a slow disk, a closed terminal or SIGTERM keeps a win" with scenarios {
  on_a_machine(() => {
    (first_sync, later_sync, limit) = each((2s, 2s, 9s), (10s, 10s, 41s), (8s, 1ms, 9s))
    game = win_on_a_slow_disk(first_sync, later_sync)
    (signal, status) = each((SignalKind.hup, 129), (SignalKind.term, 143))
    game.signal(signal)
    expect exit_within(game, limit) == status and game.stderr() == ""
    expect next_list().contains(won)
  })
}

test "on an ordinary disk, SIGTERM ends the game within a second" with scenarios {
  on_a_machine(() => {
    game = start_nearly_home()
    press(game, "\r{keys_for("<<")}", "Home and fed!")
    game.signal(:term)
    expect exit_within(game, 1s) == 143 and next_list().contains(won)
  })
}

test "a minute after SIGTERM, the game gives up on the disk and says so" with scenarios {
  on_a_machine(() => {
    game = win_on_a_slow_disk(50s, 50s)
    game.signal(:term)
    expect game.wait_for_exit(59s) is none
    expect exit_within(game, 2s) == 143
    expect game.stderr() == "lastrock: {not_saved}: the disk is too slow\n"

    list = next_list()
    expect not list.contains("damaged")
    expect ["☆☆☆ turn 30", "☆☆☆ turn 31", "★★★ 32"].any(row => list.contains("First Crab {row}"))
  })
}

test "however the game ends, her progress is on the disk or it says that it isn't" with scenarios {
  set_time_limit(120s)
  on_a_machine(() => {
    // The time that the disk needs to save both turns.
    (disk, needed) = each(
      (DiskFault.slow(2s), 8s),
      (DiskFault.slow(14s), 56s),
      (DiskFault.slow(40s), 160s),
      (DiskFault.full, forever),
      (DiskFault.stalled("/state"), forever),
    )

    game = two_turns_on(disk)
    how = each(gentle_stops)
    stop(game, how)
    wait(500ms)

    // A game that hangs on is sent another signal.
    is_hurried = each(true, false) or disk is :stalled(_)
    if is_hurried { game.signal(each(SignalKind.int, SignalKind.term)) }
    is_signaled = is_hurried or how is not :quit | :ctrl_c | :closed_input
    limit = if is_signaled { 1m } else { 1h }
    expect exit_within(game, min(needed, limit) + 1s) is not none

    is_saved = needed <= limit
    expect game.stderr().contains(not_saved) != is_saved
    expect next_list().contains("First Crab ☆☆☆ turn 2") == is_saved
  })
}

test "every signal that would end the game, and can be caught, lets it save first" with scenarios {
  on_a_machine(() => {
    game = two_turns_on(:slow(2s))
    game.signal(:winch)
    game.signal(:chld)
    expect game.wait_for_exit(10s) is none

    press(game, "dd", "Turn 3,")
    signal = each(SignalKind.all.filter(kind => {
      kind.can_be_received and kind is not :winch | :chld | :cont | :tstp
    }))

    game.signal(signal)
    expect exit_within(game, 5s) == 128 + signal.number and next_list().contains("turn 3")
  })
}

// What can happen to the save while the game is open, and whether it can then be put back.
table Mishap      | can_be_mended: Bool {
  deleted         | true
  folder_deleted  | true
  cut_short       | true
  deleted_on_full | false
  folder_blocked  | false
  unreadable      | false
  older_save      | false
}

fn suffer(mishap: Mishap, older: [u8]) {
  if mishap is :folder_deleted | :folder_blocked {
    main_host().run_function(() => io.remove_tree(save_folder) catch e { panic("{e}") })
  }

  match mishap {
    :deleted => remove_file(save_path)
    :folder_deleted => {}
    :cut_short => write_file(save_path, saved_bytes()[..20])
    :deleted_on_full => {
      remove_file(save_path)
      set_disk_fault(:full, optional: true)
    }
    :folder_blocked => write_file(save_folder, "a file")
    :unreadable => main_host().edit_disk(disk => disk.denied = [save_path])
    :older_save => write_file(save_path, older)
  }
}

test "whatever became of the save, the game ends by putting it back or saying so" with scenarios {
  set_time_limit(120s)
  on_a_machine(() => {
    var game = start()
    press(game, "\r{keys_for(long_way[..31])}", "Turn 31,")
    wait(1s)
    older = saved_bytes()
    press(game, keys_for("<"), "Home and fed!")
    wait(1s)

    // The win may also be from an earlier run.
    if each(false, true) {
      quit(game)
      game = start(won)
      press(game, "{down}\r", "Turn 0,")
    }

    (mishap, how, latest) = (each(Mishap.all), each(gentle_stops), saved_bytes())
    suffer(mishap, older)
    if how is :quit {
      game.type_text("qq")
      expect (game.wait_for_exit(1s) == 0) == mishap.can_be_mended
      if not mishap.can_be_mended { press(game, "", "couldn't be saved, and will be lost: ") }
      game.type_text("y")
    } else {
      stop(game, how)
    }

    expect exit_within(game, 1s) is not none
    expect game.stderr().contains(not_saved) != mishap.can_be_mended
    if mishap.can_be_mended { expect saved_bytes() == latest and next_list().contains(won) }
    if mishap is :older_save { expect saved_bytes() == older }
    if mishap is :cut_short {
      expect read_file_bytes("{save_folder}/damaged-1") == copy latest[..20]
    }
  })
}

test "with no progress, ending asks nothing and writes nothing, whatever is there" with scenarios {
  on_a_machine(() => {
    quit(start(), "\rddqq")
    other = saved_bytes()
    remove_file(save_path)

    game = start()
    write_file(save_path, other)
    suffer(each(Mishap.all), other)
    changes = main_host().edit_disk(disk => disk.changes_tried)
    game.type_text(each("q", ctrl_c))
    expect exit_within(game, 1s) is not none and game.stderr() == ""
    expect main_host().edit_disk(disk => disk.changes_tried) == changes
  })
}

test "a save that's still there isn't written again" with scenarios {
  on_a_machine(() => {
    game = start_and_win()
    changes = main_host().edit_disk(disk => disk.changes_tried)
    stop(game, each(gentle_stops))
    expect exit_within(game, 1s) is not none and game.stderr() == ""
    expect main_host().edit_disk(disk => disk.changes_tried) == changes
  })
}
