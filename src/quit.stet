// The way out of the game, which asks first if there's something to lose.
import extra/term_ui as ui
import ./app { App }
import ./palette

pub fn handle_q(edit app: App) {
  if ui.is_pressed(:char('q')) and app.request_quit() { ui.quit() }
}

// This is also shown in a window that's too small, so it has no border and its lines wrap.
pub fn question(edit app: App) {
  ui.spacer()
  ui.text("Quit? Your stars and hunts will be lost.", style: palette.warning, align: :center)
  ui.text("Press y to quit, or any other key to go back.", align: :center)
  ui.spacer()
  ui.on_event(event => {
    match event {
      :key(:char('y'), :plain) => ui.quit()
      // These still interrupt, suspend and redraw.
      :key(:char('c' | 'z' | 'l'), :ctrl) => return false
      :key(_, _) => app.close_question()
      else => return false
    }

    true
  })
}
