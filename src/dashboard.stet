// The lines above and below the board, which say in words what the board shows.
import extra/term_ui as ui
import extra/tui { Run, Style }
import ./board
import ./body { Body, Move, Patch }
import ./hunt { Hunt }
import ./hunter { strike_level }
import ./palette
import ./play { Play, Preview }
import ./stars { is_unseen, is_within_par, stars_for, stars_text }

const hunters_per_row = 2
const hunter_rows = 2
pub const max_hunters = hunters_per_row * hunter_rows

const key_help = [
  ("←↑↓→", "glide"),
  ("wasd", "squeeze"),
  ("e", "spread"),
  ("spc", "rest"),
  ("1-6", "paint"),
  ("u", "undo"),
  ("q", "menu"),
  ("?", "help"),
]

// Once she's home, the result needs all of its line, so these take the place of the keys above.
const key_help_at_home = [
  ("enter", "go on"),
  ("r", "try again"),
  ("u", "undo"),
  ("q", "menu"),
  ("?", "help"),
]

fn run(text: Str, style: Style = Style {}) -> Run { Run { text, style } }

fn line(take runs: List<Run>, width: ui.Length = :auto) {
  ui.styled_text(runs, wraps: false, width: width)
}

pub fn above(play: Play, is_unsaved: Bool) {
  hunt = play.now()
  ui.row(gap: 3, () => {
    ui.label(hunt.reef.name, style: palette.strong, width: :fill)
    if is_unsaved { ui.label("Not saved", style: palette.warning) }
    ui.label(goal(hunt))
    ui.label("Turn {hunt.turns}, par {hunt.reef.par}")
    ui.label(if hunt.was_ever_noticed { "Noticed" } else { "Unseen" })
  })
}

fn goal(hunt: Hunt) -> Text {
  if hunt.outcome() is :home { return "Home" }
  if hunt.crabs.is_empty() { return "Now get home" }
  "Crabs {hunt.reef.crabs.size - hunt.crabs.size}/{hunt.reef.crabs.size}"
}

pub fn below(play: Play, notice: Text?, is_new_best: Bool) {
  line(
    if notice is some(message) {
      [run(message, palette.warning)]
    } else {
      status(play, is_new_best)
    }
  )
  ui.row(() => for patch in Body.patches() { line(patch_runs(play, patch), :fill) })

  hunters = play.shown().hunters
  ui.column(height: :fixed(hunter_rows), () => {
    for first in 0..hunters.size by hunters_per_row {
      ui.row(() => {
        for index in first..min(first + hunters_per_row, hunters.size) {
          line(hunter_runs(play.shown(), index), :fill)
        }
      })
    }
  })

  if play.now().outcome() is :home { keys(key_help_at_home) } else { keys(key_help) }
}

pub fn keys(help: [(Str, Str)]) {
  line(help.flat_map(((key, action)) => [
    run(key, palette.strong),
    run(" {action}  ", palette.muted),
  ]))
}

fn status(play: Play, is_new_best: Bool) -> List<Run> {
  if play.preview is some(preview) { return forecast(play.now(), preview) }

  hunt = play.now()
  match hunt.outcome() {
    :caught => [
      run("Caught!", palette.warning),
      run(" Press u to take that back, or r to start again."),
    ]
    :home => [
      run("Home and fed! {stars_text(stars_for(hunt))}", palette.success),
      run(if is_new_best { " New best!" } else { "" }, palette.strong),
      run(missed_stars(is_unseen(hunt), is_within_par(hunt))),
    ]
    :hunting if hunt.is_wedged() => [
      run("She's wedged in.", palette.warning),
      run(" Press u to back out."),
    ]
    :hunting if hunt.hunters.any(hunter => hunter.is_staring()) => [
      run("Noticed!", palette.warning),
      run(" A hunter stays and stares until it sees nothing wrong."),
    ]
    :hunting => [run(hunt.reef.hint)]
  }
}

// The stars have the names that the list gives them.
table missed_stars(was_unseen: Bool, made_par: Bool) -> Str {
  true  | true  => ""
  true  | false => ` Missed the "within par" star.`
  false | true  => ` Missed the "never noticed" star.`
  false | false => ` Missed the "never noticed" and "within par" stars.`
}

fn forecast(now: Hunt, preview: Preview) -> List<Run> {
  hunt = preview.hunt
  exposed = Body.patches().filter(patch => hunt.stands_out(patch))
  verdict = match exposed.size {
    0 => run("nothing stands out.", palette.success)
    1 => run("{numbers(exposed)} stands out.", palette.warning)
    else => run("{numbers(exposed)} stand out.", palette.warning)
  }

  opening = [run(" PREVIEW ", palette.banner), run(" {describe(preview.plan.move)}: "), verdict]
  if hunt.outcome() is :caught {
    return opening + [run(" Enter would get her caught!", palette.warning)]
  }

  (news, prompt) = outlook(
    hunt.crabs.size < now.crabs.size,
    hunt.outcome() is :home,
    preview.plan.move is :spread(_),
  )

  opening + [run(news, palette.success), run(prompt)]
}

// What a move achieves, and as much about the keys as there's then room for.
table outlook(eats_crab: Bool, gets_home: Bool, is_spread: Bool) -> (Str, Str) {
  true  | true  | _     => (" Eats a crab and gets home!", "")
  true  | false | true  => (" Eats a crab!", " Enter goes, e for another.")
  true  | false | false => (" Eats a crab!", " Enter goes.")
  false | true  | true  => (" Gets home!", " Enter goes, e for another.")
  false | true  | false => (" Gets home!", " Enter goes.")
  false | false | true  => ("", " Enter goes, e tries another way.")
  false | false | false => ("", " Same key or Enter goes.")
}

fn describe(move: Move) -> Text {
  match move {
    :rest => "Rest"
    :glide(direction) => "Glide {direction.name}"
    :squeeze(direction) => "Squeeze {direction.name}"
    :spread(_) => "Spread"
  }
}

fn numbers(patches: [Patch], separator: Str = " ") -> Text {
  patches.map(patch => "{patch + 1}").join(separator)
}

// What a patch wears, beside the ground that's under it.
fn patch_runs(play: Play, patch: Patch) -> List<Run> {
  hunt = play.shown()
  [
    run("{patch + 1}{if play.is_repainting(patch) { "*" } else { " " }}", palette.strong),
    palette.swatch(hunt.skin[patch]),
    run(if hunt.is_wrong(patch) { "≠" } else { "=" }),
    palette.swatch(hunt.ground_under(patch)),
    if hunt.stands_out(patch) { run("!!", palette.alarm) } else { run("") },
  ]
}

// This has half a row, so there's no room for spaces between the numbers of the patches in view.
fn hunter_runs(hunt: Hunt, index: Size) -> List<Run> {
  hunter = hunt.hunters[index]
  seen = hunt.patches_seen_by(hunter)
  kind = hunter.patrol.kind
  filled = min(hunter.suspicion, strike_level)
  [
    run("{board.hunter_letter(index)}{palette.sign(kind)}", palette.hunter(kind)),
    run(" {kind.name} "),
    run("{kind.sense} ", palette.muted),
    run("■".repeat(filled), palette.warning),
    run("□".repeat(strike_level - filled), palette.muted),
    run(if hunter.is_staring() { " +{hunter.noticed.sum()}" } else { "" }, palette.warning),
    run(if seen.is_empty() { "" } else { " [{numbers(seen, "")}]" }),
  ]
}
