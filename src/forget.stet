// Forgetting a reef, which always asks first.
import extra/term_ui as ui
import ./app { App }
import ./question { ask }

pub fn handle_x(edit app: App) {
  if ui.is_pressed(:char('x')) { app.request_forget() }
}

pub fn question(edit app: App) {
  warning =
    "Forget {app.play().now().reef.name}? Its best, hunt, undo and redo will be gone for good."
  ask(warning, "forget it", is_agreed => if is_agreed {
    app.forget()
  } else {
    app.close_question()
  })
}
