// Types into the built program, PROGRAM, on a terminal of its own, and checks what it draws
// and what it keeps between runs.
import exec
import settings
import tasks
import unix
import extra/tui

const north = "\x1b[A"
const south = "\x1b[B"
const east = "\x1b[C"
const west = "\x1b[D"

// `screen` is a terminal emulator.
type Game { child: exec.Child, screen: tui.Pane }

fn Game.start() -> Game {
  program = settings.program("PROGRAM") else panic("PROGRAM isn't set")
  options = exec.Start {
    input: :terminal,
    output: :terminal,
    error: :terminal,
    rows: 24,
    columns: 80,
    settings: [exec.EnvVar { name: "XDG_STATE_HOME", value: "state" }],
    input_permit: exec.any_input(),
  }

  :started(child) = exec.start(program, options) else panic("it didn't start")
  Game { child, screen: tui.Pane.new(80, 24, 0) }
}

fn Game.start_promptly() -> Game {
  started = Clock.monotonic()
  var game = Game.start()
  game.press("", "Reefs")
  if Clock.monotonic() - started > 1s { panic("it took over a second to start") }
  game
}

// Types the keys, and plays the program's output on the screen until that shows `text`.
fn Game.press(edit self, keys: Str, text: Str) {
  terminal = Exec.stream(@child, :input) else panic("it has no terminal")
  if not keys.is_empty() { terminal.add(keys.bytes) }
  while not @screen.frame(0).text().contains(text) {
    output = tasks.limit_waits(10s, () => terminal.next()) catch _ { none }
    _ = @screen.push(output else panic("it didn't show {text}, but {@screen.frame(0).text()}"))
  }
}

// Reads to the end, since it can't end while the terminal's buffer is full.
fn Game.wait_for_end(self) -> exec.StopResult {
  terminal = Exec.stream(@child, :input) else panic("it has no terminal")
  while tasks.limit_waits(10s, () => terminal.next()) is not none {}
  exec.wait_for_end(@child)
}

fn Game.signal(self, kind: unix.SignalKind) {
  if Exec.signal(@child, kind, false) is not :done { panic("it couldn't be signaled") }
  _ = @wait_for_end()
}

fn main() {
  var game = Game.start()
  game.press("", "First Crab")
  game.press("\r{east}", "Glide east: nothing stands out.")

  // A long wait in the den, all of which is kept for undoing.
  for batch in 1..=50 { game.press("  ".repeat(100), "Turn {batch * 100},") }

  var second = Game.start()
  second.press("", "already running")
  if second.wait_for_end() is not :exited(1) { panic("a second copy didn't exit with 1") }

  game.press("r", "Turn 0,")
  _ = tasks.sleep(2s)
  game.signal(:kill)

  game = Game.start_promptly()
  game.press("\r", "Turn 0,")
  game.press("u", "Turn 5000,")
  game.press("u", "Turn 4999,")
  game.signal(:term)

  game = Game.start()
  game.press("", "turn 4999")
  game.press("\r", "Turn 4999,")
  for batch in reverse 0..50 {
    game.press("u".repeat(100), "Turn {max(batch * 100 - 1, 0)},")
  }

  game.signal(:term)

  game = Game.start_promptly()
  game.press("\r", "Turn 0,")
  for batch in 1..=50 { game.press("U".repeat(100), "Turn {batch * 100},") }
  game.press("U", "Turn 0,")
  game.press("U", "Nothing to redo.")
  for (key, turns) in [(east, 14), (south, 3), (north, 3), (west, 12)] {
    game.press(key.repeat(2 * turns), "")
  }

  game.press("", "Home and fed! ★★★ New best!")
  game.press("\r", "Gliding along a stripe")
  game.press("q", "")
  if game.wait_for_end() is not :exited(0) { panic("it didn't end cleanly") }

  game = Game.start()
  game.press("", "★★★ 32")
  game.signal(:hup)
}
