// lastrock
//
// Runs the game on the terminal until the player quits.
import cli
import colors { ColorSupport }
import io
import screen_io { ScreenIo }
import terminal
import extra/term_ui as ui
import ./reefs
import ./app { App }
import ./view

// Wearing the Last Rock: sneak an octopus across a patterned reef.
data Options is cli.Cli {}

// How long the program has to finish after a signal such as SIGTERM.
const time_to_stop = 5s

// With only 16 colors, different grounds would come out alike, so textures alone are clearer.
fn usable_colors(reported: ColorSupport) -> ColorSupport {
  if reported is :ansi16 { :no_color } else { reported }
}

// Takes over the terminal, runs the view until it ends, and then puts the terminal back.
fn run_on_screen(edit app: App) -> ui.Ending {
  options = ui.Options {
    uses_mouse: false,
    uses_alt: false,  // Otherwise Esc and a key that's right behind it are read as one.
    palette: usable_colors(terminal.palette(:output)),
  }

  (ending, received) = terminal.full_screen(time_to_stop, screen => with ScreenIo = screen.io() {
    ui.run(edit app, options, (edit draft, edit provider) => with ui.View = edit provider {
      view.show(edit draft)
    })
  })

  // If a signal stopped the program, it exits by that signal once main has returned.
  if received is some(signal) { Signals.exit_with_signal(signal) }
  ending
}

fn main() -> u8 {
  _ = cli.read<Options>("lastrock") catch e { return cli.report(e) }
  var app = App.new(reefs.all())
  ending = run_on_screen(edit app) catch e {
    return io.report(1, "lastrock: can't use the terminal: {e}")
  }

  match ending {
    :quit => 0
    :interrupted => 130  // as a shell reports Ctrl-C
  }
}
