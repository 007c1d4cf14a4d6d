// A held key never gets her caught. An Enter that's held on the way back to a hunt, from Ctrl-Z,
// the list, the help or a question, never costs turns to redo either.
import random
import server/scenarios { wait }
import ./fixtures { reef_of, sentry, stripes }
import ./game { Game, full_size, too_small }
import ./keyboard { ctrl_z, down, right, up }
import ./machine { on_a_machine, press, screen, start }
import ./routes { keys_for, long_way }

// A session takes no more keys after Ctrl-Z, so this carries on in a new one.
fn Game.send_and_resume(edit self, keys: Str) {
  @send(keys)
  self = Game.of(@app)
}

fn along_the_stripe(keys: Str) -> Game { Game.after("{down}\r{keys}") }

// Leaves Along the Stripe, and presses Enter until it's open again.
fn ways_back() -> List<Text> { ["q{up}\r{keys_for(long_way)}\r\r", "?\r", ctrl_z] }

test "only Enter makes a move that gets her caught" {
  var game = Game(reef_of(stripes, [sentry(:shark)]), down.repeat(2) + right.repeat(3))
  expect game.app.play().now().outcome() is :hunting
    and game.app.play().shown().outcome() is :caught

  game.press(:enter)
  expect game.app.play().now().outcome() is :caught

  game.send("u")
  expect game.app.play().now().outcome() is :hunting and game.app.play().now().turns == 1
}

test "a held U stops at a strike, which Enter redoes without dropping what follows" {
  var game = Game.with_a_strike_to_redo()
  expect game.turns_after("UUUUUUUU") == [1, 2, 3, 4, 5, 5, 5, 5]
  expect game.shows("Glide south: 1 2 3 4 5 6 stand out. Enter would get her caught!")

  game.send("{down}{down}\r")
  expect game.shows("Caught!") and game.turns_after("UUuuu") == [0, 1, 0, 6, 5]
}

test "holding Enter to come back from the list or the help doesn't get her caught" {
  var game = Game(reef_of(stripes, [sentry(:shark)]))
  game.send("{down}11")
  expect game.shows("Enter would get her caught!")

  game.send(each("q", "?"))
  game.send("\r".repeat(5))
  expect game.app.play().now().turns == 0 and game.shows("A hint.")
}

test "holding Enter to close the question doesn't get her caught" {
  var game = Game.at_the_crossing()
  game.send("11")
  expect game.shows("Enter would get her caught!")

  game.resize(too_small)
  game.send("q")
  expect game.asks_to_quit()

  game.resize(full_size)
  expect game.asks_to_quit()

  game.send("\r".repeat(5))
  expect game.app.play().now().turns == 5 and game.app.play().now().outcome() is :hunting
  expect game.app.play().preview is none and game.shows("Turn 5,")
}

test "a held Enter doesn't redo a strike on the way back from the list or the help" {
  var game = Game.with_a_strike_to_redo()
  game.send("UUUUUU{each("q", "?")}\r\r\r")
  expect game.shows("Turn 5,") and game.app.play().history.future.size == 3
}

test "after Ctrl-Z, a held Enter doesn't get her caught, and a safe preview is still there" {
  var game = along_the_stripe(keys_for(">>>>>>v^") + down)
  expect game.shows("Enter would get her caught!")

  game.send_and_resume(ctrl_z)
  game.send("\r".repeat(5))
  expect game.shows("Turn 8,") and game.app.play().now().outcome() is :hunting
  expect not game.shows("PREVIEW")

  game.send_and_resume(right + ctrl_z)
  expect game.shows("PREVIEW  Glide east")
}

test "a held Enter doesn't make a move that was left aimed over turns to redo" {
  var game = along_the_stripe("  ".repeat(20) + "u".repeat(20) + down)
  game.send_and_resume(each(ways_back()))
  game.send("\r".repeat(8))
  expect game.shows("Along the Stripe") and game.shows("Turn 0,") and not game.shows("PREVIEW")

  game.send("U".repeat(20))
  expect game.shows("Turn 20,")
}

test "with nothing to redo, a preview outlasts the list, the help and Ctrl-Z" {
  var game = along_the_stripe(down)
  game.send_and_resume(each(ways_back()))
  expect game.shows("Along the Stripe") and game.shows("PREVIEW  Glide south")
}

type Detour = suspend | list | help | question_on_quitting | question_on_forgetting

// Leaves the hunt, and comes back by as few presses of Enter as that takes.
fn Game.go_round(edit self, detour: Detour) {
  match detour {
    :suspend => @send_and_resume(ctrl_z)
    :list => @send("q\r")
    :help => @send("?\r")
    :question_on_quitting => {
      @resize(too_small)
      @send("q\r")
      @resize(full_size)
    }
    :question_on_forgetting => @send("qx\r\r")
  }
}

test "a detour keeps a preview just when Enter would do no harm" (seed: u64, detour: Detour) {
  set_time_limit(120s)
  var rng = random.new(seed), game = Game.at_the_crossing()
  keys: List<Text> = ["u", "u", "U", "r", "  ", "\r", "{down}11", "{down}11\ru", right, "e", "c"]
  for _ in 0..12 {
    game.send(keys[rng.below(keys.size)])
    before = game.app.play()
    if before.now().outcome() is not :hunting { continue }

    // What Enter would do is found by trying it.
    var tried = Game.of(game.app)
    tried.press(:enter)
    is_harmless = tried.app.play().now().outcome() is not :caught
      and tried.app.play().history.future == before.history.future

    var away = Game.of(game.app)
    away.go_round(detour)
    expect away.app.play().preview == if is_harmless { before.preview } else { none }

    away.send("\r".repeat(3))
    expect away.app.play().now().outcome() is :hunting
      and away.app.play().history.future == before.history.future
  }
}

test "however the program was stopped, an Enter that resumes it does no harm" with scenarios {
  on_a_machine(() => {
    game = start()
    press(game, "{down}\r{keys_for(">>>>>")}{each("{down}11", "uu{right}")}", "PREVIEW")
    if each(true, false) { game.type_text(ctrl_z) } else { game.signal(:stop) }
    wait(1s)
    game.signal(:cont)
    game.type_text("\r\r\r")
    wait(1s)
    game.type_text("UU")
    wait(1s)
    expect screen(game).contains("Turn 5,")
  })
}
