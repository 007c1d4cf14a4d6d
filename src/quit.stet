// The way out of the game, which asks first if there's progress that isn't saved.
import extra/term_ui as ui
import ./app { App }
import ./autosave
import ./question { ask }

pub fn handle_q(edit app: App) {
  if not ui.is_pressed(:char('q')) { return }
  autosave.save_now(edit app)
  if app.request_quit() { ui.quit() }
}

pub fn question(edit app: App) {
  warning = match app.standing() {
    :slow => "Quit? Your latest progress isn't saved yet: the disk is too slow."
    :saved => "Quit? Your progress is now saved."
    :failed(reason) => "Quit? Your latest progress couldn't be saved, and will be lost: {reason}."
  }

  ask(warning, "quit", is_agreed => if is_agreed { ui.quit() } else { app.close_question() })
}
