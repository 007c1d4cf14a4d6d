// How the game ends. Whatever ends it, these things happen in order:
//
// 1. The view stops, at q or y (quit.stet), Ctrl-C, the end of the input or a signal.
// 2. The game waits for its last save.
// 3. The terminal is put back.
// 4. If the progress isn't saved, the game says so.
// 5. The program exits by the signal if there was one, and otherwise with a status.
import io
import screen_io { ScreenIo }
import sockets
import tasks
import terminal
import unix { SignalKind }
import extra/term_ui as ui
import ./app { App }
import ./autosave
import ./view

// How long the game waits for the disk after a signal or a closed terminal.
const last_wait = 1m

// A signal ends the program after this long, whatever it's doing, so it has to outlast the wait for
// the last save.
const time_to_stop = last_wait + 5s

// The signals that would end the program and can be caught, apart from those that `full_screen`
// catches.
const other_signals: List<SignalKind> = SignalKind.all.filter(kind => {
  kind.can_be_received and kind is not :term | :int | :hup | :quit | :winch | :chld | :cont | :tstp
})

const unsaved_warning = "lastrock: your latest progress wasn't saved"

// What stopped the view.
data Cause { ending: ui.Ending, signal: SignalKind? }

table exit_status(ending: ui.Ending) -> u8 {
  :quit        => 0
  :interrupted => 130  // as a shell reports Ctrl-C
}

// Runs the game through all five steps, and returns the exit status.
pub fn play_until_exit(edit app: App) -> u8 {
  status = {
    cause = play_and_save(edit app)

    // This takes effect when the program exits.
    if cause.signal is some(signal) { Signals.exit_with_signal(signal) }
    exit_status(cause.ending)
  } catch e {
    io.report(1, "lastrock: can't use the terminal: {e}")
  }

  match app.standing() {
    :saved => {}
    :failed(reason) => io.print_error("{unsaved_warning}: {reason}")
    :slow => {
      io.print_error("{unsaved_warning}: the disk is too slow")

      // Returning would wait for the save that's under way. It's safe to cut one off.
      tasks.quit(status)
    }
  }

  status
}

// Takes over the terminal, and does steps 1 to 3. `full_screen` cancels the view at SIGTERM,
// SIGINT, SIGHUP or SIGQUIT, and the race cancels it at any of the other signals.
fn play_and_save(edit app: App) -> Cause {
  sockets.receive_signals(other_signals, others => {
    (cause, caught) = terminal.full_screen(time_to_stop, screen => with ScreenIo = screen.io() {
      (ending, signal) = tasks.race(
        () => {
          view_ending = view.run(edit app)
          wait_for_last_save(edit app)
          view_ending
        },
        () => others.next(),
      )

      Cause { ending, signal }
    })

    Cause { ..cause, signal: caught else cause.signal }
  })
}

// Waits as long as the save takes, but no longer than `last_wait` once a signal has come or the
// terminal has closed.
fn wait_for_last_save(edit app: App) {
  autosave.offer(app)

  // A signal cancels this first wait. A terminal can also close without sending one.
  if Terminal.is_terminal(:input) and autosave.wait_for_writer(edit app, forever) { return }

  // A second SIGINT would otherwise end the program at once, and without a word.
  _ = sockets.ignore_signals([:int], () => {
    tasks.uncanceled(forever, () => autosave.wait_for_writer(edit app, last_wait))
  })
}
