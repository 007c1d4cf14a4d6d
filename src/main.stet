// lastrock
//
// Runs the game on the terminal until the player quits.
import cli
import io
import settings
import ./ending
import ./reefs
import ./app { App }
import ./autosave
import ./store { Store }

// Wearing the Last Rock: sneak an octopus across a patterned reef.
data Options is cli.Cli {}

fn save_folder() -> Path? {
  settings.path("XDG_STATE_HOME/lastrock") else settings.path("HOME/.local/state/lastrock")
}

pub fn main() -> u8 {
  _ = cli.read<Options>("lastrock") catch e { return cli.report(e) }
  var store = Store.new(save_folder() catch _ { none }, reefs.all())

  // After any other trouble the game is still played, and each save tries again.
  store.lock() catch trouble {
    if trouble is :in_use {
      return io.report(1, "lastrock: another copy is already running")
    }
  }

  var app = App.new(reefs.all())

  // Without a terminal, nobody would be told that a damaged save had been set aside.
  if Terminal.is_terminal(:input) and Terminal.is_terminal(:output) {
    autosave.restore(edit store, edit app)
  }

  // The writer runs outside the screen, where no signal cancels it.
  autosave.with_writer(edit store, edit app, (edit lent) => ending.play_until_exit(edit lent))
}
