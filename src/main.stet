// lastrock
//
// Runs the game on the terminal until the player quits.
import cli
import colors { ColorSupport }
import io
import screen_io { ScreenIo }
import settings
import sockets
import tasks
import terminal
import unix { SignalKind }
import extra/term_ui as ui
import ./reefs
import ./app { App }
import ./autosave
import ./store { Store }
import ./suspending
import ./view

// Wearing the Last Rock: sneak an octopus across a patterned reef.
data Options is cli.Cli {}

// A signal ends the program after this long, whatever it's doing, so it has to outlast the wait for
// the last save.
const time_to_stop = autosave.last_wait + 5s

// The signals that would end the program and can be caught, apart from those that `full_screen`
// catches.
const other_stops: List<SignalKind> = SignalKind.all.filter(kind => {
  kind.can_be_received and kind is not :term | :int | :hup | :quit | :winch | :chld | :cont | :tstp
})

const not_saved = "lastrock: your latest progress wasn't saved"

// With only 16 colors, different grounds would come out alike, so textures alone are clearer.
fn usable_colors(reported: ColorSupport) -> ColorSupport {
  if reported is :ansi16 { :no_color } else { reported }
}

fn save_folder() -> Path? {
  settings.path("XDG_STATE_HOME/lastrock") else settings.path("HOME/.local/state/lastrock")
}

// Runs the view until it ends, and then waits for the last save.
fn run_view(edit app: App, options: ui.Options) -> ui.Ending {
  ending = suspending.queue_resumes(resumes => {
    ui.run(edit app, options, (edit draft, edit provider) => with ui.View = edit provider {
      suspending.handle_resume(edit draft, resumes)
      autosave.keep_up(edit draft)
      view.show(edit draft)
    })
  })

  autosave.finish(edit app)
  ending
}

// Takes over the terminal, runs the game, and then puts the terminal back.
fn run_on_screen(edit app: App) -> ui.Ending {
  options = ui.Options {
    uses_mouse: false,
    uses_alt: false,  // Otherwise Esc and a key that's right behind it are read as one.
    palette: usable_colors(terminal.palette(:output)),
    redraw_on: autosave.reported,
  }

  ((ending, other), received) = sockets.receive_signals(other_stops, signals => {
    terminal.full_screen(time_to_stop, screen => with ScreenIo = screen.io() {
      tasks.race(() => run_view(edit app, options), () => signals.next())
    })
  })

  // If a signal stopped the program, it exits by that signal in place of its status.
  if (received else other) is some(signal) { Signals.exit_with_signal(signal) }
  ending
}

table exit_status(ending: ui.Ending) -> u8 {
  :quit        => 0
  :interrupted => 130  // as a shell reports Ctrl-C
}

// Runs the game, and then says so if its progress isn't saved. Returns the exit status.
fn run_game(edit app: App) -> u8 {
  status = exit_status(run_on_screen(edit app)) catch e {
    io.report(1, "lastrock: can't use the terminal: {e}")
  }

  match app.standing() {
    :saved => {}
    :failed(reason) => io.print_error("{not_saved}: {reason}")
    :slow => {
      io.print_error("{not_saved}: the disk is too slow")

      // Returning would wait for the save that's under way. It's safe to cut one off.
      tasks.quit(status)
    }
  }

  status
}

pub fn main() -> u8 {
  _ = cli.read<Options>("lastrock") catch e { return cli.report(e) }
  var store = Store.new(save_folder() catch _ { none }, reefs.all())

  // After any other trouble the game is still played, and each save tries again.
  store.lock() catch trouble {
    if trouble is :in_use {
      return io.report(1, "lastrock: another copy is already running")
    }
  }

  var app = App.new(reefs.all())

  // Without a terminal, nobody would be told that a damaged save had been set aside.
  if Terminal.is_terminal(:input) and Terminal.is_terminal(:output) {
    autosave.restore(edit store, edit app)
  }

  // The writer runs outside the screen, where no signal cancels it.
  autosave.with_writer(edit store, edit app, (edit lent) => run_game(edit lent))
}
