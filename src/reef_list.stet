// The list of reefs, with a chart and the story of the one that's selected.
import extra/term_ui as ui
import ./app { App }
import ./board
import ./dashboard
import ./entry { Entry }
import ./forget
import ./palette
import ./quit
import ./stars { stars_text }

const tagline = "Sneak out, eat every crab and get home, with a skin that can't keep up."
const farewell = "Every crab on the reef is eaten, and she's asleep in her den. Well hunted!"

// The list's rows are this wide at 80 columns, and the longest name fits before its stars.
const row_columns = 34
const name_columns = 19

pub fn show(edit app: App) {
  ui.column(height: :fill, gap: 1, padding: (0, 1), () => {
    ui.column(() => {
      ui.label("W E A R I N G   T H E   L A S T   R O C K", style: palette.strong, align: :center)
      if app.entries.all(entry => entry.best is not none) {
        ui.label(farewell, style: palette.success, align: :center)
      } else {
        ui.label(tagline, style: palette.muted, align: :center)
      }
    })

    ui.row(height: :fixed(11), () => {
      ui.panel("Reefs", width: :fill, () => rows(edit app))
      ui.panel(
        "Chart",
        width: :fixed(42),
        () => ui.canvas((edit frame) => board.draw_chart(edit frame, app.play().now())),
      )
    })

    ui.column(gap: 1, padding: (2, 0), () => {
      ui.text(app.play().now().reef.story)
      ui.label("★ home with every crab   ★ never noticed   ★ within par", style: palette.muted)
    })
  })

  if app.save_status.news is some(news) { ui.label(news, style: palette.warning) }
  if app.save_status.failure is some(reason) {
    ui.label("Not saved: {reason}.", style: palette.warning)
  }

  dashboard.keys([
    ("↑↓", "choose"),
    ("enter", "hunt"),
    ("x", "forget"),
    ("?", "help"),
    ("q", "quit"),
  ])
  if ui.is_pressed(:enter) { app.open_reef() }
  forget.handle_x(edit app)
  quit.handle_q(edit app)
}

fn rows(edit app: App) {
  ui.label(" " + "Best       Hunt".pad_start(row_columns), style: palette.muted)
  selected = ui.list("reefs", app.entries.size, app.selected, index => {
    ui.label(" " + row_for(app.entries[index]))
  })

  app.select(selected)
}

// A reef's name, the stars and turns of its best, and the turn of a hunt that's under way.
fn row_for(entry: Entry) -> Text {
  hunt = entry.play.now()
  var row = hunt.reef.name.pad_end(name_columns) + stars_text(entry.best?.stars else 0)
  if entry.best is some(best) { row.add(" {best.turns}") }
  if hunt.turns == 0 or hunt.outcome() is not :hunting { return row }

  // Long numbers leave no room for the word.
  room = row_columns - row.char_count()
  turn = " turn {hunt.turns}"
  row + (if turn.size <= room { turn } else { " {hunt.turns}" }).pad_start(room)
}
