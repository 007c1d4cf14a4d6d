// What the game saves as it is played, and what it does about trouble with the save. These tests
// run the real program, as processes on a simulated machine that share one disk.
import server/scenarios {
  main_host, read_file, read_file_bytes, remove_file, run_command, start_command, wait, write_file,
}
import ./keyboard { up }
import ./machine {
  cross_the_stripe, on_a_machine, press, quit, save_folder, save_path, screen, start, start_and_win,
  won,
}
import ./routes { keys_for, long_way, short_way }

const set_aside = "The save was damaged, so it wasn't used. It's been kept as damaged-1."

test "q q quits without asking, and the hunt comes back with its undo" with scenarios {
  on_a_machine(() => {
    first = start()
    cross_the_stripe(first)
    left = screen(first)
    quit(first)

    game = start("Along the Stripe ☆☆☆ turn 6")
    press(game, "\r", "Turn 6, par 36 Noticed")
    expect screen(game) == left and left.contains(" 2 . ≠ ")
    expect left.contains("A● wrasse color ■■■■■□") and left.contains("B● wrasse color ■■■□□□")
    press(game, "u", "Turn 5, par 36 Unseen")
  })
}

test "what could be redone comes back, and a redo is saved like any turn" with scenarios {
  on_a_machine(() => {
    first = start()
    cross_the_stripe(first)
    left = screen(first)
    quit(first, "uuqq")

    second = start("Along the Stripe ☆☆☆ turn 4")
    press(second, "\rU", "Turn 5,")
    wait(1s)
    second.signal(:kill)

    game = start("Along the Stripe ☆☆☆ turn 5")
    press(game, "\rU", "Turn 6,")
    expect screen(game) == left
  })
}

test "the best of several wins is kept" with scenarios {
  on_a_machine(() => {
    first = start()
    first.type_text("\r")
    for route in [" {long_way}", short_way, long_way, long_way, short_way] {
      first.type_text("r" + keys_for(route))
    }

    quit(first)
    _ = start(won)
  })
}

test "a forgotten reef stays forgotten" with scenarios {
  on_a_machine(() => {
    first = start()
    press(first, "\r{keys_for(long_way)}\r\r  q{up}x", "Forget First Crab?")
    press(first, "\r", "First Crab ★★★ 32")
    quit(first, "xyq")

    game = start("First Crab ☆☆☆ │")
    expect screen(game).contains("Along the Stripe ☆☆☆ turn 1")
    press(game, "{up}\rud", "PREVIEW")
    expect screen(game).contains("First Crab Crabs 0/1 Turn 0,")
  })
}

test "a second copy changes nothing, and the first carries on" with scenarios {
  on_a_machine(() => {
    first = start()
    press(first, "\rdd", "Turn 1,")
    wait(1s)
    files = main_host().edit_disk(disk => copy disk.files)
    second = start_command("", has_terminal: true)
    expect second.wait_for_exit(1s) == 1 and second.stderr().contains("already running")
    expect main_host().edit_disk(disk => disk.files == files)

    quit(first, "ddqq")
    _ = start("First Crab ☆☆☆ turn 2")
  })
}

test "of copies that start at the same time, just one runs" with scenarios {
  on_a_machine(() => {
    copies = List.filled_by(3, _ => start_command("", has_terminal: true))
    wait(1s)
    expect copies.count(game => game.exit_code() == 1) == 2
    expect copies.count(game => screen(game).contains("Reefs")) == 1
  })
}

test "the save is under XDG_STATE_HOME, or else under HOME" with scenarios {
  (state, path) = each(
    ("XDG_STATE_HOME=/state", "/state/lastrock/save"),
    ("XDG_STATE_HOME=", "/home/ann/.local/state/lastrock/save"),
    ("OTHER=1", "/home/ann/.local/state/lastrock/save"),
  )

  on_a_machine(["HOME=/home/ann", state], () => {
    quit(start(), "\rddqq")
    expect main_host().edit_disk(disk => disk.files.keys()) == [path]
  })
}

test "a save that's cut short is set aside each time, and the list says so" with scenarios {
  on_a_machine(() => {
    var halves = List<List<u8>>()
    for route in [long_way, short_way] {
      quit(start(), "\r{keys_for(route)}qq")
      save = read_file_bytes(save_path) else panic("nothing was saved")
      half = copy save[..save.size / 2]
      write_file(save_path, half)
      halves.push(half)

      game =
        start("The save was damaged, so it wasn't used. It's been kept as damaged-{halves.size}.")
      expect screen(game).count("☆☆☆") == 8 and not screen(game).contains("Not saved")
      quit(game, "q")
    }

    for index, half in halves {
      expect read_file_bytes("{save_folder}/damaged-{index + 1}") == half
    }

    expect not screen(start()).contains("damaged")
  })
}

test "a damaged save is set aside only on a terminal, where the player is told" with scenarios {
  on_a_machine(() => {
    write_file(save_path, "hello")
    unseen = run_command("")
    expect unseen.exit_code == 1 and unseen.stderr.contains("can't use the terminal")
    expect read_file(save_path) == "hello" and read_file("{save_folder}/damaged-1") is none

    _ = start(set_aside)
    expect read_file("{save_folder}/damaged-1") == "hello"
  })
}

test "a save that's damaged during play is set aside at the next change" with scenarios {
  on_a_machine(() => {
    game = start_and_win()
    write_file(save_path, "hello")
    game.type_text("u")
    wait(1s)
    press(game, "q", set_aside)
    expect read_file("{save_folder}/damaged-1") == "hello"

    quit(game, "q")
    _ = start("First Crab ★★★ 32 turn 31")
  })
}

test "with a file in the folder's place, it says Not saved until saving works" with scenarios {
  on_a_machine(() => {
    write_file("/state", "a file")
    game = start("Can't read the save")
    press(game, "\rdd", "First Crab Not saved Crabs 0/1 Turn 1,")
    press(game, "q", "Not saved: there's a file where its folder should be.")
    press(game, "q", "couldn't be saved, and will be lost: ")
    game.type_text("q\rqq\rqqq\r\r")
    expect game.wait_for_exit(10s) is none

    remove_file("/state")
    press(game, "dd", "First Crab Crabs 0/1 Turn 2,")
    press(game, "q", "Reefs")
    expect not screen(game).contains("save")
    quit(game, "q")
    _ = start("First Crab ☆☆☆ turn 2")
  })
}

test "a save that couldn't be read is left as it is" with scenarios {
  on_a_machine(() => {
    quit(start(), "\r{keys_for(long_way)}qq")
    main_host().edit_disk(disk => disk.denied = [save_path])
    game = start("Can't read the save: access is denied.")
    press(game, "\rdd", "Not saved")
    main_host().edit_disk(disk => disk.denied = [])
    press(game, "ddq", "Not saved: another save is in the way, which the next start will use.")
    quit(game, "qy")
    _ = start(won)
  })
}
