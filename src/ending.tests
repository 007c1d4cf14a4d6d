// What becomes of her progress when the game ends.
import io
import unix { SignalKind }
import server/scenarios {
  DiskFault, HostProcess, main_host, read_file_bytes, remove_file, set_disk_fault, wait, write_file,
}
import ./keyboard { ctrl_c, down }
import ./machine {
  exit_within, next_list, not_saved, on_a_machine, press, quit, save_folder, save_path, saved_bytes,
  screen, start, start_and_win, start_nearly_home, two_turns_on, win_on_a_slow_disk, won,
}
import ./progress { Progress }
import ./routes { keys_for, long_way }

test "on a slow disk, a closed terminal or SIGTERM keeps a win" with scenarios {
  on_a_machine(() => {
    (first_sync, later_sync, limit) = each((2s, 2s, 9s), (10s, 10s, 41s), (8s, 1ms, 9s))
    game = win_on_a_slow_disk(first_sync, later_sync)
    (signal, status) = each((SignalKind.hup, 129), (SignalKind.term, 143))
    game.signal(signal)
    expect exit_within(game, limit) == status and game.stderr() == ""
    expect next_list().contains(won)
  })
}

test "on an ordinary disk, SIGTERM ends the game within a second" with scenarios {
  on_a_machine(() => {
    game = start_nearly_home()
    press(game, "\r{keys_for("<<")}", "Home and fed!")
    game.signal(:term)
    expect exit_within(game, 1s) == 143 and next_list().contains(won)
  })
}

test "a minute after SIGTERM, the game gives up on the disk and says so" with scenarios {
  on_a_machine(() => {
    game = win_on_a_slow_disk(50s, 50s)
    game.signal(:term)
    expect game.wait_for_exit(59s) is none
    expect exit_within(game, 2s) == 143
    expect game.stderr() == "lastrock: {not_saved}: the disk is too slow\n"

    list = next_list()
    expect not list.contains("damaged")
    expect ["☆☆☆ turn 30", "☆☆☆ turn 31", "★★★ 32"].any(row => list.contains("First Crab {row}"))
  })
}

type Stop = quit | ctrl_c | closed_input | term | hangup | int | usr1

fn stop(game: HostProcess, how: Stop) {
  match how {
    :quit => game.type_text("qqy")
    :ctrl_c => game.type_text(ctrl_c)
    :closed_input => game.close_input()
    :term => game.signal(:term)
    :hangup => game.signal(:hup)
    :int => game.signal(:int)
    :usr1 => game.signal(:usr1)
  }
}

test "however the game ends, her progress is on the disk or it says that it isn't" with scenarios {
  set_time_limit(120s)
  on_a_machine(() => {
    // The time that the disk needs to save both turns.
    (disk, needed) = each(
      (DiskFault.slow(2s), 8s),
      (DiskFault.slow(14s), 56s),
      (DiskFault.slow(40s), 160s),
      (DiskFault.full, forever),
      (DiskFault.stalled("/state"), forever),
    )

    game = two_turns_on(disk)
    how = each(Stop.all)
    stop(game, how)
    wait(500ms)

    // A game that hangs on is sent another signal.
    is_hurried = each(true, false) or disk is :stalled(_)
    if is_hurried { game.signal(each(SignalKind.int, SignalKind.term)) }
    is_signaled = is_hurried or how is not :quit | :ctrl_c | :closed_input
    limit = if is_signaled { 1m } else { 1h }
    expect exit_within(game, min(needed, limit) + 1s) is not none

    is_saved = needed <= limit
    expect game.stderr().contains(not_saved) != is_saved
    expect next_list().contains("First Crab ☆☆☆ turn 2") == is_saved
  })
}

test "every signal that would end the game, and can be caught, lets it save first" with scenarios {
  on_a_machine(() => {
    game = two_turns_on(:slow(2s))
    game.signal(:winch)
    game.signal(:chld)
    expect game.wait_for_exit(10s) is none

    press(game, "dd", "Turn 3,")
    signal = each(SignalKind.all.filter(kind => {
      kind.can_be_received and kind is not :winch | :chld | :cont | :tstp
    }))

    game.signal(signal)
    expect exit_within(game, 5s) == 128 + signal.number and next_list().contains("turn 3")
  })
}

test "q q puts back a save that was deleted, without asking" with scenarios {
  on_a_machine(() => {
    game = start_and_win()
    remove_file(save_path)
    quit(game)
    expect game.stderr() == "" and next_list().contains(won)
  })
}

test "q q asks if another good save is in the way, and y leaves that alone" with scenarios {
  on_a_machine(() => {
    quit(start(), "{down}\r  qq")
    other = saved_bytes()
    remove_file(save_path)

    game = start_and_win()
    write_file(save_path, other)
    press(game, "qq", "couldn't be saved, and will be lost: another save is in the way")
    quit(game, "y")
    expect saved_bytes() == other and game.stderr().contains(not_saved)
  })
}

// What can happen to the save while the game is open, and whether it can then be put back.
table Mishap      | can_be_mended: Bool {
  deleted         | true
  folder_deleted  | true
  cut_short       | true
  deleted_on_full | false
  folder_blocked  | false
  unreadable      | false
  older_save      | false
}

fn suffer(mishap: Mishap, older: [u8]) {
  if mishap is :folder_deleted | :folder_blocked {
    main_host().run_function(() => io.remove_tree(save_folder) catch e { panic("{e}") })
  }

  match mishap {
    :deleted => remove_file(save_path)
    :folder_deleted => {}
    :cut_short => write_file(save_path, saved_bytes()[..20])
    :deleted_on_full => {
      remove_file(save_path)
      set_disk_fault(:full, optional: true)
    }
    :folder_blocked => write_file(save_folder, "a file")
    :unreadable => main_host().edit_disk(disk => disk.denied = [save_path])
    :older_save => write_file(save_path, older)
  }
}

test "whatever became of the save, the game ends by putting it back or saying so" with scenarios {
  set_time_limit(120s)
  on_a_machine(() => {
    var game = start()
    press(game, "\r{keys_for(long_way[..31])}", "Turn 31,")
    wait(1s)
    older = saved_bytes()
    press(game, keys_for("<"), "Home and fed!")
    wait(1s)

    // The win may also be from an earlier run.
    if each(false, true) {
      quit(game)
      game = start(won)
      press(game, "{down}\r", "Turn 0,")
    }

    (mishap, how, latest) = (each(Mishap.all), each(Stop.all), saved_bytes())
    suffer(mishap, older)
    if how is :quit {
      game.type_text("qq")
      expect (game.wait_for_exit(1s) == 0) == mishap.can_be_mended
      if not mishap.can_be_mended { press(game, "", "couldn't be saved, and will be lost: ") }
      game.type_text("y")
    } else {
      stop(game, how)
    }

    expect exit_within(game, 1s) is not none
    expect game.stderr().contains(not_saved) != mishap.can_be_mended
    if mishap.can_be_mended { expect saved_bytes() == latest and next_list().contains(won) }
    if mishap is :older_save { expect saved_bytes() == older }
    if mishap is :cut_short {
      expect read_file_bytes("{save_folder}/damaged-1") == copy latest[..20]
    }
  })
}

test "with no progress, ending asks nothing and writes nothing, whatever is there" with scenarios {
  on_a_machine(() => {
    quit(start(), "\rddqq")
    other = saved_bytes()
    remove_file(save_path)

    game = start()
    write_file(save_path, other)
    suffer(each(Mishap.all), other)
    changes = main_host().edit_disk(disk => disk.changes_tried)
    game.type_text(each("q", ctrl_c))
    expect exit_within(game, 1s) is not none and game.stderr() == ""
    expect main_host().edit_disk(disk => disk.changes_tried) == changes
  })
}

test "a save that's still there isn't written again" with scenarios {
  on_a_machine(() => {
    game = start_and_win()
    changes = main_host().edit_disk(disk => disk.changes_tried)
    stop(game, each(Stop.all))
    expect exit_within(game, 1s) is not none and game.stderr() == ""
    expect main_host().edit_disk(disk => disk.changes_tried) == changes
  })
}

test "q asks while a slow disk is still putting the save back" with scenarios {
  on_a_machine(() => {
    game = start_and_win()
    remove_file(save_path)
    set_disk_fault(:slow(10s))
    game.type_text("qq")
    wait(6s)
    press(game, "", "the disk is too slow")
    game.type_text("y")
    expect exit_within(game, 20s) == 0 and next_list().contains(won)
  })
}

const not_yet = "Quit? Your latest progress isn't saved yet: the disk is too slow."
const now_saved = "Quit? Your progress is now saved."

test "on a slow disk, the question on quitting changes once the win is saved" with scenarios {
  on_a_machine(() => {
    game = win_on_a_slow_disk(2s, 2s)
    game.type_text("qq")
    wait(6s)
    expect screen(game).contains(not_yet)

    wait(14s)
    expect screen(game).contains(now_saved)

    press(game, "\r", won)
    game.type_text("q")
    expect exit_within(game, 1s) == 0
  })
}

test "whatever the disk does, the question stays up and tells the truth" with scenarios {
  on_a_machine(() => {
    // The disk as it is for the turns, for q, and from when the question is up.
    game = two_turns_on(each(DiskFault.slow(4s), DiskFault.full, DiskFault.stalled("/state")))
    set_disk_fault(each(DiskFault.slow(4s), DiskFault.stalled("/state")), optional: true)
    game.type_text("qq")
    wait(5500ms)
    expect screen(game).contains(not_yet)

    last = each(DiskFault.ok, DiskFault.slow(4s), DiskFault.full)
    set_disk_fault(last, optional: true)
    var words = ""
    for _ in 0..20 {
      wait(1s)
      words = screen(game)
      expect words.ends_with("Press y to quit, or any other key to go back.")
      if words.contains(now_saved) { expect saved_turn() == 2 }
      if words.contains("will be lost") { expect last is :full }
    }

    is_saved = saved_turn() == 2
    expect is_saved or last is :full
    expect words.contains(if is_saved { now_saved } else { "will be lost: the disk is full." })

    if each(true, false) { press(game, "q", "Reefs") } else { quit(game, "y") }
  })
}

// First Crab's turn in the save that's on the disk.
fn saved_turn() -> Int? {
  progress = try Progress.from_save(try read_file_bytes(save_path))
  progress.records[0].steps.size
}
