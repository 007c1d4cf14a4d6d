// How the program starts, and how it reads and draws on a terminal. These tests run the real main
// on a fake terminal. Time is simulated, so waiting takes no time.
import random
import extra/tui { Key }
import ./controls
import ./game { Game }
import ./keyboard { bytes_of, ctrl_c, down }
import ./machine { leave_screen, shown_after }

with main

test "it says so if there's no terminal" {
  Terminal.attached = false
  expect main() == 1 and Log.lines.any(line => line.contains("can't use the terminal"))
}

test "the reef has colors only on a terminal that can tell them apart" {
  run_as_written()
  (term, has_color) = each(("xterm-256color", true), ("xterm", false))
  Env.vars["TERM"] = term
  Stdin.after(1s, "q")
  expect main() == 0
  expect Stdout.out.contains("48;5;223") == has_color
  expect not Stdout.out.contains("101m")
}

// Runs the program on the keys that are waiting, and returns what it showed after the last of them.
fn last_screen() -> Text {
  Stdin.after(1h, ctrl_c)
  expect main() == 130
  (drawn, _) = Stdout.out.cut_bytes(leave_screen)
  shown_after(drawn)
}

test "Esc drops a preview even if the next key is right behind it" {
  run_as_written()
  Stdin.after(1s, "\rd")
  Stdin.after(2s, "\x1b")
  Stdin.after(2020ms, "a")
  expect last_screen().contains("She can't squeeze into herself.")
}

test "however quickly keys arrive, each does what it would do alone" (seed: u64) {
  run_as_written()
  Env.vars["XDG_STATE_HOME"] = "state"
  var rng = random.new(seed), keys: List<Key> = [:enter]
  for _ in 0..20 {
    keys.push(controls.bindings[rng.below(controls.bindings.size)].0)
  }

  var alone = Game.at_list(reefs.all()), time = 1s
  for key in keys {
    alone.press(key)
    Stdin.after(time, bytes_of(key))
    time += [0ms, 20ms, 1s][rng.below(3)]
  }

  expect last_screen() == alone.text()
}

test "with NO_COLOR, the ground under each hunter shows by its texture" {
  run_as_written()
  Env.vars["TERM"] = "xterm-256color"
  Env.vars["NO_COLOR"] = "1"
  Stdin.after(1s, down.repeat(4) + "\r")
  screen = last_screen()
  expect screen.contains("Moray's Garden") and not Stdout.out.contains("48;5;")
  expect [" A:", " B:", " C."].all(cell => screen.contains(cell))
}
