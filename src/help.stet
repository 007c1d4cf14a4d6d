// The rules and the keys, on one screen.
import extra/term_ui as ui
import extra/tui { Run }
import ./color { Color }
import ./hunter { strike_level }
import ./palette
import ./senses { Kind }

const keys = [
  ("←↑↓→", "glide: all of her moves a cell", "1-6", "add or remove a * of your own"),
  ("wasd", "squeeze: she follows her head", "c", "another color for the newest *"),
  ("e", "spread: e again for another way", "esc", "drop the preview"),
  ("space", "rest, and only repaint", "u U r", "undo, redo, restart"),
  ("enter", "go (or a move's key again)", "q", "back to the list, where q quits"),
]

table notices(kind: Kind) -> Str {
  :wrasse => "each patch of the wrong hue"
  :shark  => "each patch that's pale on dark, or dark on pale"
  :moray  => "each outer side of a wrong patch where the ground has no edge"
}

pub fn show() {
  ui.panel("How to hunt", height: :fill, gap: 1, padding: (1, 0), () => {
    ui.text(
      "Cover every crab, and then get home. Her six patches carry their colors, and only two can be repainted in a turn. "
        + "A preview puts a * on the two that need it most, and a number (1 is her head) drops those. A third * replaces the oldest. "
        + "The game saves each hunt by itself, and each reef's best: the most stars, and then the fewest turns. On the list, x forgets a reef."
    )

    ui.column(key_table)
    ui.column(() => {
      hunters()
      legend()
    })
  })

  ui.label("Press any key to go back.", style: palette.muted)
}

fn key_table() {
  for (key, action, other_key, other_action) in keys {
    ui.styled_text([
      Run { text: key.pad_end(5), style: palette.strong },
      Run { text: " {action.pad_end(33)}" },
      Run { text: other_key.pad_end(6), style: palette.strong },
      Run { text: other_action },
    ])
  }
}

fn hunters() {
  ui.text(
    "A hunter's sign marks its view, and its ground shows beside its letter. Its suspicion fades by 1 on a quiet turn, and at {strike_level} it strikes. It gains 1 for:"
  )

  for kind in Kind.all {
    ui.styled_text([
      Run { text: " {palette.sign(kind)} {kind.name.pad_end(7)}", style: palette.hunter(kind) },
      Run { text: " {notices(kind)}" },
    ])
  }
}

fn legend() {
  ui.label("A patch shows the texture that it wears, and below the reef its ground too.")
  ui.label("A hunter's line ends with the patches in its view: [124] is 1, 2 and 4.")
  ui.styled_text([
    Run { text: "!!", style: palette.alarm },
    Run { text: " stands out   ≠≠ wrong, but unnoticed   * repainted   ≈≈ a hunter's round" },
  ])

  ui.styled_text(
    Color.all.flat_map(color => {
      name = if color.shade is :dark { " {color.hue.name}   " } else { "" }
      [palette.swatch(color), Run { text: name }]
    }) + [Run { text: "(each pale and dark)", style: palette.muted }]
  )
}
