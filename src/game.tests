// Runs the whole interface with no terminal, a key at a time. Nothing writes its saves, so all
// progress that's made here is something to lose.
import extra/term_ui as ui
import extra/tui { Frame, Key, Mods }
import ./app { App }
import ./keyboard { down }
import ./progress { Progress }
import ./reef { Reef }
import ./reefs
import ./routes { keys_for }
import ./view

// `frame` is what's on the screen.
pub type Game { pub readonly app: App, pub readonly frame: Frame, session: ui.Session }

// Starts as the program does, on the list, in the smallest window that README.md allows.
pub fn Game.at_menu(listed: [Reef]) -> Game { Game.of(App.new(listed)) }

pub fn Game.of(take app: App) -> Game {
  var game = Game { app, frame: Frame.new((80, 24)), session: ui.Session.new((80, 24)) }

  game.redraw()
  game
}

// Starts with all of the reefs, and sends these keys.
pub fn Game.after(keys: Str) -> Game {
  var game = Game.at_menu(reefs.all())
  game.send(keys)
  game
}

// Starts as the program does when it finds this progress saved.
pub fn Game.restored(progress: Progress) -> Game {
  Game.of(App.restored(reefs.all(), progress) else panic("the progress was refused"))
}

// Starts a hunt on this reef, and sends these keys.
pub fn Game.new(reef: Reef, keys: Str = "") -> Game {
  var game = Game.at_menu([reef])
  game.send("\r{keys}")
  game
}

// Along the Stripe, after five glides east, with a glide south previewed. 1 and 2 are suggested.
pub fn Game.at_the_crossing() -> Game { Game(reefs.all()[1], keys_for(">>>>>") + down) }

pub fn Game.press(edit self, key: Key, mods: Mods = :plain) {
  @session.send_event(:key(key, mods))
  @redraw()
}

pub fn Game.send(edit self, keys: Str) {
  @session.send_keys(keys)
  @redraw()
}

pub fn Game.resize(edit self, size: (Int, Int)) {
  @session.resize(size)
  @redraw()
}

pub fn Game.has_quit(self) -> Bool { @session.has_quit() }

pub fn Game.text(self) -> Text { @frame.text() }

pub fn Game.shows(self, text: Str) -> Bool { @text().contains(text) }

// The screen as one line, for text that's wrapped or laid out in columns.
pub fn Game.words(self) -> Text { single_spaced(@text()) }

// The line below the board, which has the preview, the notice or how the hunt stands.
pub fn Game.status_line(self) -> Text { @text().lines()[19].trim() }

// Makes each run of spaces and line breaks into one space.
pub fn single_spaced(text: Str) -> Text { text.words().list().join(" ") }

fn Game.redraw(edit self) {
  @frame = @session.render((edit provider) => with ui.View = edit provider { view.show(edit @app) })
}
