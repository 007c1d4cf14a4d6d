import ./fixtures { play_on, reef_of, sand, stripes }
import ./game { Game }
import ./grid { Spot }
import ./keyboard { every_key }
import ./reef { Reef }

fn obey_all(edit play: Play, commands: [Command]) {
  for command in commands { _ = obey(edit play, command) }
}

const east = Command.aim(:glide(:east))
const south = Command.aim(:glide(:south))

test "a move's key previews it, and the same key again makes it" {
  var play = play_on(sand)
  obey_all(edit play, [east, south, east])
  expect play.now().turns == 0

  obey_all(edit play, [east, east])
  expect play.now().turns == 1 and play.now().body.head().x == 3
}

test "a restart can be undone" {
  var play = play_on(sand)
  obey_all(edit play, [east, east, :restart, :restart])
  expect play.now() == play_on(sand).now()

  obey_all(edit play, [:undo])
  expect play.now().turns == 1
}

test "a command that can't be carried out says why" {
  var play = play_on(sand)
  expect obey(edit play, :aim(:glide(:north))) == "There's no room for her there."
  expect obey(edit play, :aim(:squeeze(:west))) == "She can't squeeze into herself."
}

// The rest press real keys, and take what each should do from README.md.

// She lies as 541 above 632, with her head at (3, 1) and room on every side.
fn game_in_the_open() -> Game { Game(Reef { ..reef_of(stripes), den: Spot { x: 3, y: 1 } }) }

fn repainted_patches(game: Game) -> List<Int> {
  preview = game.app.play().preview else return []
  preview.plan.strokes.map(stroke => stroke.patch + 1)
}

test "each move's key aims that move, and the same key again or Enter makes it" {
  // Her own body lies to the south and west of her head, until it has moved.
  (first, key, move) = each(
    ("", Key.up, Move.glide(:north)),
    ("", Key.right, Move.glide(:east)),
    ("", Key.down, Move.glide(:south)),
    ("", Key.left, Move.glide(:west)),
    ("", Key.char('w'), Move.squeeze(:north)),
    ("", Key.char('d'), Move.squeeze(:east)),
    ("dd", Key.char('s'), Move.squeeze(:south)),
    ("ww", Key.char('a'), Move.squeeze(:west)),
    ("", Key.char(' '), Move.rest),
  )

  var game = game_in_the_open()
  game.send(first)
  before = copy game.app.play().now()
  game.press(key)
  expect game.app.play().aimed_move() == some(move) and game.app.play().now() == before

  game.press(each(key, Key.enter))
  expect some(game.app.play().now().body) == before.body.after(move)
  expect game.app.play().now().turns == before.turns + 1 and game.app.play().preview is none
}

test "e only ever tries another spread" {
  var game = game_in_the_open()
  for _ in 0..10 {
    last = game.app.play().aimed_move()
    game.press(:char('e'))
    expect game.app.play().aimed_move() is some(:spread(_)) and game.app.play().aimed_move() != last
    expect game.app.play().now().turns == 0
  }
}

test "each number repaints the patch that has it, and c then changes that patch alone" {
  number = each(1..=6)
  var game = game_in_the_open(), skin = copy game.app.play().now().skin
  game.send("{number}")
  expect repainted_patches(game) == [number]

  game.send("c\r")
  skin[number - 1] = if number is 1 | 4 | 5 { :dark_coral } else { :pale_coral }
  expect game.app.play().now().skin == skin
}

test "c comes round through every color" {
  var game = game_in_the_open(), worn = List<Text>()
  for _ in 0..7 {
    game.press(:char('c'))
    worn.push(game.app.play().shown().skin[0].name)
  }

  expect Set.of(worn).size == 6 and worn[6] == worn[0]
}

test "aiming another move brings back the suggested patches" {
  var game = game_in_the_open()
  game.press(:down)
  game.send("56")
  expect repainted_patches(game) == [5, 6]

  game.press(:up)
  expect repainted_patches(game) == [1, 2]
}

test "a number replaces the suggestion, the next add or remove a *, and c goes to the newest" {
  (keys, patches) = each(
    ("1", [1]),
    ("5", [5]),
    ("13", [1, 3]),
    ("23", [2, 3]),
    ("21", [2, 1]),
    ("121", [2]),
    ("1134", [3, 4]),
    ("136", [3, 6]),
  )

  var game = game_in_the_open()
  game.press(:down)
  game.send(keys)
  expect repainted_patches(game) == patches

  game.send("c")
  expect patches.filter(number => game.app.play().shown().is_wrong(number - 1))
    == patches.last_items(1)
}

test "two different numbers over a suggestion repaint just those two patches" {
  (first, second) = (each(0..6), each(0..6))
  if first == second { return }
  var game = game_in_the_open(), skin = copy game.app.play().now().skin
  game.press(:down)
  game.send("{first + 1}{second + 1}\r")
  for patch in [first, second] { skin[patch] = game.app.play().now().ground_under(patch) }
  expect game.app.play().now().skin == skin and game.app.play().now().wrong_patches().size == 4
}

test "another spread brings back the suggestion, which a number then replaces" {
  // The third spread is the first that takes patches onto another color.
  var game = game_in_the_open(), untouched = game_in_the_open()
  game.send("ee56e")
  untouched.send("eee")
  expect game.app == untouched.app and repainted_patches(game).size == 2

  game.send("1")
  expect repainted_patches(game) == [1]
}

test "a visit to the list or the help changes neither the *s nor whose they are" {
  (keys, patches) = each(("", [3]), ("5", [5, 3]), ("c", [2, 3]))
  var game = game_in_the_open()
  game.press(:down)
  game.send(keys + each("q\r", "??") + "3")
  expect repainted_patches(game) == patches
}

test "at the crossing, 1 3 means 1 and 3, until another move is aimed" {
  var game = Game.at_the_crossing()
  expect repainted_patches(game) == [1, 2]

  game.send("13")
  expect repainted_patches(game) == [1, 3] and game.shows(": 2 4 5 6 stand out.")
  expect game.app.play().shown().hunters.map(hunter => hunter.noticed.sum()) == [4, 2]

  game.send("6")
  expect repainted_patches(game) == [3, 6]

  game.press(:up)
  game.press(:down)
  expect repainted_patches(game) == [1, 2]
}

test "at the crossing, c recolors a typed number's patch" {
  var game = Game.at_the_crossing()
  game.send("1c")
  expect repainted_patches(game) == [1] and game.app.play().shown().skin[0] == :dark_weed
}

test "at the crossing, c makes the suggestion the player's own" {
  var game = Game.at_the_crossing()
  game.send("c3")
  skin = game.app.play().shown().skin
  expect repainted_patches(game) == [2, 3] and skin[1] == :pale_sand and skin[2] == :dark_coral
}

test "at the crossing, 1 1 leaves no *" {
  var game = Game.at_the_crossing()
  game.send("11")
  expect repainted_patches(game).is_empty()
  expect game.shows("Enter would get her caught!")
}

test "Esc drops a preview, and Enter then has nothing to make" {
  var game = game_in_the_open()
  game.send("dd")
  before = game.app
  game.send(each("d", "e", "3c", " "))
  game.press(:escape)
  expect game.app == before

  game.press(:enter)
  expect game.app == before
}

test "u and Backspace take back one turn, and r takes back all of them" {
  var game = game_in_the_open()
  game.send("ddddd")
  (key, turns) = each((Key.char('u'), 1), (Key.backspace, 1), (Key.char('r'), 0))
  game.press(key)
  expect game.app.play().now().turns == turns and game.app.play().preview is none
}

test "no other key does anything" {
  var game = game_in_the_open()
  game.send("ddd")
  before = game.app
  for key in every_key() {
    if key is :up | :down | :left | :right | :enter | :escape | :backspace { continue }
    if key is :char(letter) and "wasde 123456cuUr?q".char_list().has(letter) { continue }
    game.press(key)
    expect game.app == before and not game.has_quit()
  }
}
