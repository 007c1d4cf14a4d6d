// Lays out the screen, and passes keys on.
import extra/term_ui as ui
import ./app { App }
import ./board
import ./controls

// This runs again after every key, so it changes the state only inside a handler.
pub fn show(edit app: App) {
  ui.label("Wearing the Last Rock")
  ui.canvas((edit frame) => board.draw(edit frame, app.play))
  ui.label(app.notice else "")
  for (key, command) in controls.bindings {
    if ui.is_pressed(key) { app.command(command) }
  }

  if ui.is_pressed(:char('q')) { ui.quit() }
}
