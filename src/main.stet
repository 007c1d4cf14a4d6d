// lastrock
//
// Runs the game on the terminal until the player quits.
import cli
import colors { ColorSupport }
import io
import screen_io { ScreenIo }
import settings
import tasks
import terminal
import extra/term_ui as ui
import ./reefs
import ./app { App }
import ./autosave { Writer }
import ./store { Store }
import ./view

// Wearing the Last Rock: sneak an octopus across a patterned reef.
data Options is cli.Cli {}

// How long the program has to finish after a signal such as SIGTERM.
const time_to_stop = 5s

// With only 16 colors, different grounds would come out alike, so textures alone are clearer.
fn usable_colors(reported: ColorSupport) -> ColorSupport {
  if reported is :ansi16 { :no_color } else { reported }
}

fn save_folder() -> Path? {
  settings.path("XDG_STATE_HOME/lastrock") else settings.path("HOME/.local/state/lastrock")
}

// Carries on from the save, and runs the view until it ends. However it ends, the game is saved.
fn run_game(edit app: App, edit writer: Writer, options: ui.Options) -> ui.Ending {
  writer.restore(edit app)
  ending = tasks.cancel_when_with(
    edit writer,
    () => ui.run(edit app, options, (edit draft, edit provider) => with ui.View = edit provider {
      autosave.keep_up(edit draft)
      view.show(edit draft)
    }),
    lent => lent.write_offers(),
  )

  writer.write(Frozen.of(app.progress()))
  ending
}

// Takes over the terminal, runs the game, and then puts the terminal back.
fn run_on_screen(edit app: App, edit writer: Writer) -> ui.Ending {
  options = ui.Options {
    uses_mouse: false,
    uses_alt: false,  // Otherwise Esc and a key that's right behind it are read as one.
    palette: usable_colors(terminal.palette(:output)),
    redraw_on: autosave.reported,
  }

  (ending, received) = terminal.full_screen(time_to_stop, screen => with ScreenIo = screen.io() {
    run_game(edit app, edit writer, options)
  })

  // If a signal stopped the program, it exits by that signal once main has returned.
  if received is some(signal) { Signals.exit_with_signal(signal) }
  ending
}

pub fn main() -> u8 {
  _ = cli.read<Options>("lastrock") catch e { return cli.report(e) }
  var store = Store.new(save_folder() catch _ { none }, reefs.all())

  // After any other trouble the game is still played, and each save tries again.
  store.lock() catch trouble {
    if trouble is :in_use {
      return io.report(1, "lastrock: another copy is already running")
    }
  }

  var app = App.new(reefs.all())
  var writer = Writer { store, status: app.save_status }
  ending = run_on_screen(edit app, edit writer) catch e {
    return io.report(1, "lastrock: can't use the terminal: {e}")
  }

  if writer.status.failure is some(reason)
      and app.progress().records != writer.status.saved.records {
    io.print_error("lastrock: your latest progress wasn't saved: {reason}")
  }

  match ending {
    :quit => 0
    :interrupted => 130  // as a shell reports Ctrl-C
  }
}
