// A question that only y agrees to.
import extra/term_ui as ui
import ./palette

// `answer` is told whether the player agreed. A question is also shown in a window that's too
// small, so it has no border and its lines wrap.
pub fn ask(warning: Str, action: Str, answer: fn(Bool)) {
  ui.spacer()
  ui.text(warning, style: palette.warning, align: :center)
  ui.text("Press y to {action}, or any other key to go back.", align: :center)
  ui.spacer()
  ui.on_event(event => {
    match event {
      :key(:char('y'), :plain) => answer(true)
      // These still interrupt, suspend and redraw.
      :key(:char('c' | 'z' | 'l'), :ctrl) => return false
      :key(_, _) => answer(false)
      else => return false
    }

    true
  })
}
