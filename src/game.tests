// Runs the whole interface with no terminal, a key at a time. Nothing writes its saves, so all
// progress that's made here is something to lose.
import extra/term_ui as ui
import extra/tui { Frame, Key, Mods }
import ./app { App }
import ./reef { Reef }
import ./reefs
import ./routes { keys_for }
import ./view

// `frame` is what's on the screen.
pub type Game { pub readonly app: App, pub readonly frame: Frame, session: ui.Session }

// Starts as the program does, in the smallest window that NOTES.md allows.
pub fn Game.at_menu(listed: [Reef]) -> Game { Game.of(App.new(listed)) }

pub fn Game.of(take app: App) -> Game {
  var game = Game { app, frame: Frame.new((80, 24)), session: ui.Session.new((80, 24)) }

  game.redraw()
  game
}

// Starts a hunt on this reef.
pub fn Game.new(reef: Reef) -> Game {
  var game = Game.at_menu([reef])
  game.app.dive()
  game.redraw()
  game
}

// Along the Stripe, after five glides east, with a glide south previewed. 1 and 2 are suggested.
pub fn Game.at_the_crossing() -> Game {
  var game = Game(reefs.all()[1])
  game.send(keys_for(">>>>>"))
  game.press(:down)
  game
}

pub fn Game.press(edit self, key: Key, mods: Mods = :plain) {
  @session.send_event(:key(key, mods))
  @redraw()
}

pub fn Game.send(edit self, keys: Str) {
  @session.send_keys(keys)
  @redraw()
}

pub fn Game.resize(edit self, size: (Int, Int)) {
  @session.resize(size)
  @redraw()
}

pub fn Game.has_quit(self) -> Bool { @session.has_quit() }

fn Game.redraw(edit self) {
  @frame = @session.render((edit provider) => with ui.View = edit provider { view.show(edit @app) })
}
