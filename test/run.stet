// Types into the built program, PROGRAM, on a terminal of its own, and checks what it draws.
import exec
import net
import settings
import tasks
import extra/tui

const north = "\x1b[A"
const south = "\x1b[B"
const east = "\x1b[C"
const west = "\x1b[D"

// Plays the program's output on `screen`, which is a terminal emulator, until that shows `text`.
fn wait_for(terminal: net.Conn, edit screen: tui.Pane, text: Str) {
  while not screen.frame(0).text().contains(text) {
    output = tasks.limit_waits(10s, () => terminal.next()) catch _ { none }
    _ = screen.push(output else panic("it didn't show {text}, but {screen.frame(0).text()}"))
  }
}

fn main() {
  program = settings.program("PROGRAM") else panic("PROGRAM isn't set")
  options = exec.Start {
    input: :terminal,
    output: :terminal,
    rows: 24,
    columns: 80,
    settings: [exec.EnvVar { name: "XDG_STATE_HOME", value: "state" }],
    input_permit: exec.any_input(),
  }

  :started(child) = exec.start(program, options) else panic("it didn't start")
  terminal = Exec.stream(child, :input) else panic("it has no terminal")
  var screen = tui.Pane.new(80, 24, 0)
  wait_for(terminal, edit screen, "First Crab")
  terminal.add("\r{east}".bytes)
  wait_for(terminal, edit screen, "Glide east: nothing stands out.")

  // A long wait in the den, all of which is kept for undoing.
  for batch in 1..=30 {
    terminal.add("  ".repeat(100).bytes)
    wait_for(terminal, edit screen, "Turn {batch * 100},")
  }

  terminal.add("r".bytes)
  for (key, turns) in [(east, 14), (south, 3), (north, 3), (west, 12)] {
    terminal.add(key.repeat(2 * turns).bytes)
  }

  wait_for(terminal, edit screen, "Home and fed!")
  terminal.add("\r".bytes)
  wait_for(terminal, edit screen, "Gliding along a stripe")
  terminal.add("q".bytes)

  // Read to the end, since it can't end while the terminal's buffer is full.
  while tasks.limit_waits(10s, () => terminal.next()) is not none {}
  if not exec.wait_for_end(child) is :exited(0) { panic("it didn't end cleanly") }
}
