// Lays out the screen, and passes keys on.
import colors { ColorSupport }
import terminal
import extra/term_ui as ui
import ./app { App }
import ./autosave
import ./board
import ./controls
import ./dashboard
import ./forget
import ./help
import ./reef_list
import ./quit
import ./suspending

pub const columns = 80
pub const rows = 24

// Shows the game on the terminal until it's quit or interrupted.
pub fn run(edit app: App) -> ui.Ending {
  options = ui.Options {
    uses_mouse: false,
    uses_alt: false,  // Otherwise Esc and a key that's right behind it are read as one.
    palette: usable_colors(terminal.palette(:output)),
    redraw_on: autosave.reported,
  }

  suspending.queue_resumes(resumes => {
    ui.run(edit app, options, (edit draft, edit provider) => with ui.View = edit provider {
      suspending.handle_resume(edit draft, resumes)
      autosave.keep_up(edit draft)
      show(edit draft)
    })
  })
}

// With only 16 colors, different grounds would come out alike, so textures alone are clearer.
fn usable_colors(reported: ColorSupport) -> ColorSupport {
  if reported is :ansi16 { :no_color } else { reported }
}

// This runs again after every key, so it changes the state only inside a handler.
pub fn show(edit app: App) {
  suspending.handle_ctrl_z(edit app)
  ui.with_size((width, height) => {
    match app.question {
      some(:quit) => return quit.question(edit app)
      some(:forget) => return forget.question(edit app)
      none => {}
    }

    // Part of a preview could be cut off in a smaller window, so no move can be made there.
    if width < columns or height < rows { return too_small(edit app) }
    ui.column(
      height: :fill,
      padding: ((width - columns) / 2, (height - rows) / 2),
      () => current_screen(edit app),
    )
  })
}

fn current_screen(edit app: App) {
  if app.is_showing_help { return help_screen(edit app) }
  match app.screen {
    :list => reef_list.show(edit app)
    :hunt => hunt_screen(edit app)
  }

  if ui.is_pressed(:char('?')) { app.open_help() }
}

fn help_screen(edit app: App) {
  help.show()
  ui.on_event(event => {
    // Keys such as Ctrl-C are left to do their usual job.
    if event is not :key(_, :plain) { return false }
    app.close_help()
    true
  })
}

fn too_small(edit app: App) {
  ui.text("Please make the window at least {columns} by {rows}, or press q to quit.")
  quit.handle_q(edit app)
}

fn hunt_screen(edit app: App) {
  dashboard.above(app.play(), is_unsaved: app.save_status.failure is not none)
  ui.canvas((edit frame) => board.draw(edit frame, app.play()))
  dashboard.below(app.play(), app.notice, app.is_new_best)
  for (key, command) in controls.bindings {
    if ui.is_pressed(key) { app.command(command) }
  }

  // q is next to the keys that squeeze, so it mustn't lose the hunt.
  if ui.is_pressed(:char('q')) { app.open_list() }
}
