// Suspending the game, and resuming it. The Enter that resumes it from a shell may repeat into the
// hunt, so each way drops a preview that would do harm.
import sockets { SignalQueue }
import extra/term_ui as ui
import ./app { App }
import ./autosave

// Nothing is written while the game is suspended, and it may never be resumed, so it saves first.
// The key is then passed on to `ui.run`, which gives the terminal back and stops the program.
pub fn handle_ctrl_z(edit app: App) {
  ui.intercept_keys(event => {
    if event is :key(:char('z'), :ctrl) {
      autosave.save_now(edit app)
      app.suspend()
    }

    false
  })
}

// A signal such as SIGSTOP stops the program with no Ctrl-Z, and the game learns of that only from
// the SIGCONT that resumes it. This queues those while `run_view` runs, for `handle_resume`.
pub fn queue_resumes(run_view: fn(SignalQueue) -> ui.Ending) -> ui.Ending {
  sockets.receive_signals([:cont], run_view)
}

pub fn handle_resume(edit app: App, resumes: SignalQueue) {
  if resumes.next(wait: 0s) is not none { app.suspend() }
}
