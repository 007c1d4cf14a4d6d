// What the screen shows, and what each key does.
import extra/term_ui as ui
import ./board
import ./play { Play }

pub fn show(play: Play) {
  ui.label("Wearing the Last Rock")
  ui.canvas((edit frame) => board.draw(edit frame, play))
  if ui.is_pressed(:char('q'), help: "quit") { ui.quit() }
  ui.key_help()
}
