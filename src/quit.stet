// The way out of the game, which asks first if there's something to lose.
import extra/term_ui as ui
import ./app { App }
import ./question { ask }

pub fn handle_q(edit app: App) {
  if ui.is_pressed(:char('q')) and app.request_quit() { ui.quit() }
}

pub fn question(edit app: App) {
  warning = "Quit? Your stars and hunts will be lost."
  ask(warning, "quit", is_agreed => if is_agreed { ui.quit() } else { app.close_question() })
}
