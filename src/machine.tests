// Starts the real program on a simulated machine, types into it and reads its screen.
import extra/tui
import server/scenarios {
  DiskFault, HostProcess, becomes_true, read_file_bytes, set_disk_fault, start_command, wait,
}
import ./game { single_spaced }
import ./keyboard { ctrl_z, down }
import ./main
import ./progress { Progress }
import ./routes { keys_for, long_way }

pub const save_folder = "/state/lastrock"
pub const save_path = "/state/lastrock/save"

// What the list says after a win by `long_way`, and what the game says if it ends without saving.
pub const won = "First Crab ★★★ 32 │"
pub const not_saved = "your latest progress wasn't saved"

// The game sends this as it gives the terminal back.
pub const leave_screen = "\x1b[?1049l"

pub fn on_a_machine(settings: [Str] = ["XDG_STATE_HOME=/state"], story: fn()) {
  scenarios.run(main.main, autostart: false, settings: settings, story)
}

// What a terminal shows after this output.
pub fn shown_after(output: [u8]) -> Text {
  var pane = tui.Pane.new(80, 24, 0)
  _ = pane.push(output)
  pane.frame(0).text()
}

// The screen, with each run of spaces made into one.
pub fn screen(game: HostProcess) -> Text {
  single_spaced(shown_after(game.terminal_output().bytes))
}

pub fn press(game: HostProcess, keys: Str, expected: Str) {
  game.type_text(keys)
  _ = becomes_true(1s, () => screen(game).contains(expected))
  expect screen(game).contains(expected)
}

pub fn start(expected: Str = "Reefs") -> HostProcess {
  game = start_command("", has_terminal: true)
  press(game, "", expected)
  game
}

pub fn quit(game: HostProcess, keys: Str = "qq") {
  game.type_text(keys)
  expect game.wait_for_exit(10s) == 0
}

// Presses Ctrl-Z, and returns how long the game took to give the terminal back.
pub fn suspend(game: HostProcess) -> Duration {
  pressed = Clock.monotonic()
  game.type_text(ctrl_z)
  expect becomes_true(5s, () => game.terminal_output().contains(leave_screen))
  Clock.monotonic() - pressed
}

// A call that blocks the game makes the clock jump, so a wait alone can overrun its limit.
pub fn exit_within(game: HostProcess, limit: Duration) -> Int? {
  started = Clock.monotonic()
  status = game.wait_for_exit(limit)
  expect Clock.monotonic() - started <= limit
  status
}

pub fn next_list() -> Text {
  set_disk_fault(:ok)
  screen(start())
}

pub fn saved_bytes() -> List<u8> { read_file_bytes(save_path) else panic("nothing is saved") }

// First Crab's turn in the save that's on the disk.
pub fn saved_turn() -> Int? {
  progress = try Progress.from_save(try read_file_bytes(save_path))
  progress.records[0].steps.size
}

// The rest set up a game, for a test to go on from.

// Wins First Crab, and waits for that to be saved.
pub fn start_and_win() -> HostProcess {
  game = start()
  press(game, "\r{keys_for(long_way)}", "Home and fed!")
  wait(1s)
  game
}

// Starts with a save that's two glides short of winning First Crab.
pub fn start_nearly_home() -> HostProcess {
  quit(start(), "\r{keys_for(long_way[..30])}qq")
  start("First Crab ☆☆☆ turn 30")
}

// Wins while turn 31 is being saved. A save has two syncs, and `later_sync` is the time that each
// takes after the first.
pub fn win_on_a_slow_disk(first_sync: Duration, later_sync: Duration) -> HostProcess {
  game = start_nearly_home()
  set_disk_fault(:slow(first_sync))
  game.type_text("\r{keys_for("<")}")
  wait(500ms)
  set_disk_fault(:slow(later_sync), optional: true)
  press(game, keys_for("<"), "Home and fed! ★★★ New best!")
  game
}

// Plays two turns, the second while the first may still be being saved.
pub fn two_turns_on(disk: DiskFault) -> HostProcess {
  game = start()
  set_disk_fault(disk)
  press(game, "\rdd", "Turn 1,")
  press(game, "dd", "Turn 2,")
  game
}

pub fn cross_the_stripe(game: HostProcess) {
  press(game, "{down}\r{keys_for(">>>>>")}{down}c3\r", "Turn 6,")
}
