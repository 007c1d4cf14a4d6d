// Redoing, by real keys.
import random
import ./game { Game }
import ./hunt { Hunt }
import ./keyboard { down, up }
import ./reefs
import ./routes { keys_for, long_way }

const nothing = "Nothing to redo."

fn first_crab_after(route: Str) -> Game { Game.after("\r" + keys_for(route)) }

test "U redoes each turn that was undone, and then says that there's nothing to redo" {
  var game = first_crab_after(">>>")
  screen = game.frame.runs()
  expect game.turns_after("uuUU") == [2, 1, 2, 3] and game.frame.runs() == screen
  expect game.turns_after("U") == [3] and game.shows(nothing)
  expect game.turns_after("u") == [2] and not game.shows(nothing)
}

test "U drops a preview, and redoes a turn with its own repainting" {
  var game = Game.at_the_crossing()
  game.send("c3\ru")
  expect game.shows("Turn 5, par 36   Unseen")

  game.send("{up}U")
  hunt = game.app.play().now()
  expect not game.shows("PREVIEW") and game.shows("Turn 6, par 36   Noticed")
  expect hunt.hunters.map(hunter => hunter.suspicion) == [5, 3] and hunt.skin[1] == :pale_sand
}

test "U drops a preview even with nothing to redo" {
  var game = first_crab_after(">")
  game.send("{down}U\r")
  expect game.app.entries == first_crab_after(">").app.entries
}

test "a restart is redone too" {
  var game = first_crab_after(">>>")
  game.send("r  ")
  expect game.turns_after("uuuuu") == [0, 3, 2, 1, 0]
  expect game.turns_after("UUUUU") == [1, 2, 3, 0, 1]
}

test "a new turn or restart drops what could be redone, even if it's the turn that was undone" {
  (keys, turn) = each(("  ", 2), ("r", 0), (keys_for(">")[..], 2))
  var game = first_crab_after(">>>")
  game.send("uu{keys}")
  expect game.turns_after("U") == [turn] and game.shows(nothing)
}

test "r at turn 0 and a move that's refused drop nothing" {
  var game = first_crab_after(">")
  game.send("u{each("r", "a\r")}")
  expect game.turns_after("U") == [1]
}

test "aiming, Esc, the help, the list and another reef drop nothing" {
  var game = first_crab_after(">>>")
  game.send("uu{down}")
  game.press(:escape)
  game.send("??q")
  (before, list) = (game.app, game.frame.runs())
  game.send("U")
  expect game.app == before and game.frame.runs() == list

  game.send("{down}\r  U")
  expect game.shows("Along the Stripe") and game.shows(nothing)

  game.send("q{up}\r")
  expect game.turns_after("UU") == [2, 3]
}

test "a win that's redone isn't a new best" {
  var game = first_crab_after(long_way)
  expect game.shows("★★★ New best")

  game.send("u".repeat(16))
  expect game.shows("Crabs 0/1   Turn 16,") and game.shows("V°°V")

  game.send("U".repeat(16))
  expect game.shows("Home and fed! ★★★") and game.shows("Turn 32,") and not game.shows("New best")

  screen = game.frame.runs()
  game.send("U")
  expect game.frame.runs() == screen
}

test "U leaves a win's result on the screen, even when it's held through the win" {
  var game = first_crab_after(long_way)
  game.send("U")
  expect game.shows("Home and fed! ★★★ New best!")

  game.send("uuu" + "U".repeat(10))
  expect game.shows("Home and fed! ★★★") and not game.shows("New best")
}

test "U leaves a strike on the screen" {
  var game = Game.at_the_crossing()
  game.send("c3\r \r")
  expect game.shows("Caught!") and game.shows("Turn 7,")

  screen = game.frame.runs()
  game.send("U")
  expect game.frame.runs() == screen
}

test "x and y forget what could be redone" {
  var game = first_crab_after(">")
  game.send("uqx")
  expect game.shows("Forget First Crab?")

  game.send("y\rU")
  expect game.shows(nothing)
}

test "a strike that's repainted is a new turn" {
  var game = Game.with_a_strike_to_redo()
  game.send("UUUUUU13\r")
  expect game.shows("Noticed!") and game.turns_after("U") == [6] and game.shows(nothing)
}

test "opening a hunt that's over starts it afresh, and keeps the turns after its restart" {
  var game = Game.at_the_crossing()
  if each(true, false) { game.send("11\r") } else { game = first_crab_after(long_way) }
  ended = copy game.app.play().now()
  game.send("r    uuu")
  expect game.app.play().now() == ended

  game.send("q\r")
  expect game.shows("Turn 0,") and game.turns_after("UUuuu") == [1, 2, 1, 0, ended.turns]
}

// A model of undoing and redoing, as one line of hunts and a place on it.
data Timeline { hunts: List<Hunt>, at: Int }

fn Timeline.add(edit self, hunt: Hunt) {
  @at += 1
  @hunts.truncate(@at)
  @hunts.push(hunt)
}

test "whatever is pressed, u and U move along one line of hunts that were reached" (seed: u64) {
  var rng = random.new(seed), game = Game(reefs.all()[1])
  var line = Timeline { hunts: [game.app.play().now()], at: 0 }
  for letter in ">>>>>".chars {
    game.send(keys_for("{letter}"))
    line.add(game.app.play().now())
  }

  keys: List<Text> = ["u", "u", "u", "U", "U", "U", "r", "  ", "{down}11\r", up, "q\r", "??"]
  for _ in 0..30 {
    key = keys[rng.below(keys.size)]
    before = copy line.hunts[line.at]
    has_next = line.at + 1 < line.hunts.size
    game.send(key)
    if key == "u" {
      if line.at > 0 { line.at -= 1 }
    } else if key == "U" {
      expect game.shows(nothing) == (not has_next and before.outcome() is :hunting)
      if has_next { line.at += 1 }
      if has_next and line.hunts[line.at].outcome() is :caught {
        expect game.app.play().now() == before
        game.press(:enter)
      }
    } else if key == "q\r" and before.outcome() is not :hunting {
      if has_next { line.at += 1 } else { line.add(copy line.hunts[0]) }
    } else if game.app.play().now() != before {
      line.add(game.app.play().now())
    }

    expect game.app.play().now() == line.hunts[line.at]
  }
}
