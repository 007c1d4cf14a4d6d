// Starts the real program on a simulated machine, types into it and reads its screen.
import extra/tui
import server/scenarios { HostProcess, becomes_true, start_command }
import ./game { single_spaced }
import ./main

pub const save_path = "/state/lastrock/save"

pub fn on_a_machine(settings: [Str] = ["XDG_STATE_HOME=/state"], story: fn()) {
  scenarios.run(main.main, autostart: false, settings: settings, story)
}

// The screen, with each run of spaces made into one.
pub fn screen(game: HostProcess) -> Text {
  var pane = tui.Pane.new(80, 24, 0)
  _ = pane.push(game.terminal_output().bytes)
  single_spaced(pane.frame(0).text())
}

pub fn press(game: HostProcess, keys: Str, expected: Str) {
  game.type_text(keys)
  _ = becomes_true(1s, () => screen(game).contains(expected))
  expect screen(game).contains(expected)
}

pub fn start(expected: Str = "Reefs") -> HostProcess {
  game = start_command("", has_terminal: true)
  press(game, "", expected)
  game
}

pub fn quit(game: HostProcess, keys: Str = "qq") {
  game.type_text(keys)
  expect game.wait_for_exit(10s) == 0
}
