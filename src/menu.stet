// The list of reefs, with a chart and the story of the one that's selected.
import extra/term_ui as ui
import ./app { App }
import ./board
import ./dashboard
import ./palette
import ./quit
import ./stars { stars_text }

const tagline = "Sneak out, eat every crab and get home, with a skin that can't keep up."
const farewell = "Every crab on the reef is eaten, and she's asleep in her den. Well hunted!"

pub fn show(edit app: App) {
  ui.column(height: :fill, gap: 1, padding: (2, 1), () => {
    ui.column(() => {
      ui.label("W E A R I N G   T H E   L A S T   R O C K", style: palette.strong, align: :center)
      if app.entries.all(entry => entry.best > 0) {
        ui.label(farewell, style: palette.success, align: :center)
      } else {
        ui.label(tagline, style: palette.muted, align: :center)
      }
    })

    ui.row(height: :fixed(11), gap: 2, () => {
      ui.panel("Reefs", width: :fill, padding: (1, 0), () => reef_list(edit app))
      ui.panel(
        "Chart",
        width: :fixed(42),
        () => ui.canvas((edit frame) => board.draw_chart(edit frame, app.play().now)),
      )
    })

    ui.text(app.play().now.reef.story)
    ui.label("★ home with every crab   ★ never noticed   ★ within par", style: palette.muted)
  })

  dashboard.keys([("↑↓", "choose"), ("enter", "hunt"), ("?", "help"), ("q", "quit")])
  if ui.is_pressed(:enter) { app.dive() }
  quit.handle_q(edit app)
}

fn reef_list(edit app: App) {
  selected = ui.list("reefs", app.entries.size, app.selected, index => {
    entry = app.entries[index]
    ui.label("{entry.play.now.reef.name.pad_end(24)}{stars_text(entry.best)}")
  })

  app.select(selected)
}
