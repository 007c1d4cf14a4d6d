// The way out of the game, which asks first if there's progress that couldn't be saved.
import extra/term_ui as ui
import ./app { App }
import ./autosave
import ./question { ask }

pub fn handle_q(edit app: App) {
  if not ui.is_pressed(:char('q')) { return }
  autosave.save_now(edit app)
  if app.request_quit() { ui.quit() }
}

pub fn question(edit app: App) {
  reason = app.save_status.failure else "the disk is too slow"
  warning = "Quit? Your latest progress couldn't be saved, and will be lost: {reason}."
  ask(warning, "quit", is_agreed => if is_agreed { ui.quit() } else { app.close_question() })
}
