// Runs the whole interface with no terminal, a key at a time. Nothing writes its saves, so all
// progress that's made here is something to lose.
import extra/term_ui as ui
import extra/tui { Frame, Key, Mods }
import ./app { App }
import ./keyboard { down }
import ./progress { Progress }
import ./reef { Reef }
import ./reefs
import ./routes { keys_for }
import ./view

// The smallest window that README.md allows, and one that's smaller.
pub const full_size = (80, 24)
pub const too_small = (70, 20)

// `frame` is what's on the screen.
pub type Game { pub readonly app: App, pub readonly frame: Frame, session: ui.Session }

// Starts as the program does, on the list.
pub fn Game.at_list(listed: [Reef]) -> Game { Game.of(App.new(listed)) }

pub fn Game.of(take app: App) -> Game {
  var game = Game { app, frame: Frame.new(full_size), session: ui.Session.new(full_size) }

  game.redraw()
  game
}

// Starts with all of the reefs, and sends these keys.
pub fn Game.after(keys: Str) -> Game {
  var game = Game.at_list(reefs.all())
  game.send(keys)
  game
}

// Starts as the program does when it finds this progress saved.
pub fn Game.restored(progress: Progress) -> Game {
  Game.of(App.restored(reefs.all(), progress) else panic("the progress was refused"))
}

// Starts a hunt on this reef, and sends these keys.
pub fn Game.new(reef: Reef, keys: Str = "") -> Game {
  var game = Game.at_list([reef])
  game.send("\r{keys}")
  game
}

// Along the Stripe, after five glides east, with a glide south previewed. 1 and 2 are suggested.
pub fn Game.at_the_crossing() -> Game { Game(reefs.all()[1], keys_for(">>>>>") + down) }

// She was caught at turn 6, started again and rested, and all of that has been undone.
pub fn Game.with_a_strike_to_redo() -> Game {
  var game = Game.at_the_crossing()
  game.send("11\r")
  expect game.shows("Caught!")

  game.send("r  " + "u".repeat(8))
  game
}

pub fn Game.press(edit self, key: Key, mods: Mods = :plain) {
  @session.send_event(:key(key, mods))
  @redraw()
}

pub fn Game.send(edit self, keys: Str) {
  @session.send_keys(keys)
  @redraw()
}

// The turn that she's at after each key.
pub fn Game.turns_after(edit self, keys: Str) -> List<Int> {
  keys.char_list().map(key => {
    @press(:char(key))
    expect @shows("Turn {@app.play().now().turns},")
    @app.play().now().turns
  })
}

pub fn Game.resize(edit self, size: (Int, Int)) {
  @session.resize(size)
  @redraw()
}

pub fn Game.has_quit(self) -> Bool { @session.has_quit() }

pub fn Game.text(self) -> Text { @frame.text() }

pub fn Game.shows(self, text: Str) -> Bool { @text().contains(text) }

// The screen as one line, for text that's wrapped or laid out in columns.
pub fn Game.words(self) -> Text { single_spaced(@text()) }

// The line below the board, which has the preview, the notice or how the hunt stands.
pub fn Game.status_line(self) -> Text { @text().lines()[19].trim() }

pub fn Game.asks_to_quit(self) -> Bool {
  @words().contains("Quit? Your latest progress isn't saved yet")
    and @words().contains("y to quit")
    and not @has_quit()
}

// Makes each run of spaces and line breaks into one space.
pub fn single_spaced(text: Str) -> Text { text.words().list().join(" ") }

fn Game.redraw(edit self) {
  @frame = @session.render((edit provider) => with ui.View = edit provider { view.show(edit @app) })
}
