// Reads the screen back, with its colors, and compares it with the hunt that it should show. During
// a preview, that's the hunt as it will be once the move is made.
import random
import extra/tui { Frame }
import ./board
import ./body { Body, Move, Patch }
import ./color { Color }
import ./controls
import ./fixtures { reef_of }
import ./game { Game, single_spaced }
import ./grid { Direction, Spot }
import ./hunt { Hunt }
import ./hunter { Hunter }
import ./model
import ./palette
import ./play { Play }
import ./reef { Reef }
import ./reefs
import ./routes { keys_for, routes }
import ./senses { Kind }

// Some columns of one line, and the background of each.
data Strip { letters: List<Char>, fills: List<tui.Color> }

fn Strip.text(self, from: Int = 0, to: Int = 4) -> Text {
  @letters[from..to].map(letter => "{letter}").join("")
}

fn Strip.is_filled_with(self, fill: tui.Color) -> Bool {
  @fills.all(each_fill => each_fill == fill)
}

fn lines_of(frame: Frame) -> List<Strip> {
  frame.runs().map(runs => {
    var line = Strip { letters: [], fills: [] }
    for run in runs {
      line.letters.extend(run.text.char_list())
      fill = if run.style.reverse { run.style.color } else { run.style.background }
      line.fills.grow_to(line.letters.size, fill)
    }

    line.letters.grow_to(80, ' ')
    line.fills.grow_to(80, :usual)
    line
  })
}

// The top row of a cell of the board is 0, and the bottom row is 1.
fn row_of_cell(lines: [Strip], spot: Spot, row: Int) -> Strip {
  line = lines[1 + 2 * spot.y + row]
  left = 4 * spot.x
  Strip { letters: copy line.letters[left..left + 4], fills: copy line.fills[left..left + 4] }
}

fn fill_of(color: Color) -> tui.Color { palette.ground(color).background }

table sign_of(kind: Kind) -> Str {
  :wrasse => "●"
  :shark  => "◐"
  :moray  => "◇"
}

// What the player should be told. It's read from the hunt's fields, and not by the game's helpers.
data Truth { hunt: Hunt, repainted: List<Patch> }

fn truth_of(game: Game) -> Truth {
  play = game.app.play()
  preview = play.preview else return Truth { hunt: play.now(), repainted: [] }
  Truth {
    hunt: play.now().after(preview.plan),
    repainted: preview.plan.strokes.map(stroke => stroke.patch),
  }
}

fn Truth.ground(self, spot: Spot) -> Color? { @hunt.reef.seabed.rows[spot.y][spot.x] }

fn Truth.ground_under(self, patch: Patch) -> Color {
  @ground(@hunt.body.spots[patch]) else panic("she lies on rock")
}

fn Truth.is_noticed(self, patch: Patch) -> Bool {
  @hunt.hunters.any(hunter => hunter.noticed[patch] > 0)
}

// A cell has a column for each kind of hunter, which has its sign if one of them sees that cell.
fn Truth.view_signs(self, spot: Spot, blank: Str) -> Text {
  Kind.all
    .map(kind => {
      is_seen = @hunt.hunters.any(hunter => {
        hunter.patrol.kind == kind and model.sees(@hunt.reef, hunter.patrol, hunter.pose(), spot)
      })

      Text(if is_seen { sign_of(kind) } else { blank })
    })
    .join("")
}

fn check_hunter(top: Strip, hunter: Hunter) {
  kind = hunter.patrol.kind
  expect top.text().replace(sign_of(kind), "o") == match hunter.pose().facing {
    :north => `/oo\`
    :east => "><o>"
    :south => `\oo/`
    :west => "<o><"
  }

  style = if hunter.noticed.sum() > 0 { palette.alarm } else { palette.hunter(kind) }
  expect top.is_filled_with(style.background)
}

// A corner of her cell has the patch's fill, unless no other patch is beside it either way.
fn Truth.corner_fills(self, patch: Patch, dy: Int) -> List<tui.Color> {
  spot = @hunt.body.spots[patch]
  [-1, 1].map(dx => {
    is_joined = @hunt.body.spots.has(Spot { x: spot.x + dx, y: spot.y })
      or @hunt.body.spots.has(Spot { x: spot.x, y: spot.y + dy })
    if is_joined { fill_of(@hunt.skin[patch]) } else { palette.highlight.color }
  })
}

fn check_number(top: Strip, truth: Truth, patch: Patch) {
  worn = truth.hunt.skin[patch]
  if patch == 0 {
    expect top.text() == "▟◉◉▙"
    expect top.fills
      == [fill_of(worn), palette.highlight.color, palette.highlight.color, fill_of(worn)]
  } else {
    corners = truth.corner_fills(patch, -1)
    expect top.text(1, 3) == "{patch + 1}{palette.texture(worn)}"
    expect top.fills == [corners[0], fill_of(worn), fill_of(worn), corners[1]]
  }
}

fn check_top_row(top: Strip, truth: Truth, spot: Spot) {
  hunt = truth.hunt
  ground = truth.ground(spot)
  if hunt.hunters.first_where(each_one => each_one.pose().spot == spot) is some(hunter) {
    check_hunter(top, hunter)
  } else if hunt.body.spots.find(spot) is some(patch) {
    check_number(top, truth, patch)
  } else if spot == hunt.reef.den {
    // The den doesn't hide her, so it mustn't hide a view.
    expect top.text().replace("─", " ").replace("╮", " ") == "╭" + truth.view_signs(spot, " ")
  } else if ground is some(color) {
    expect top.text() == palette.texture(color) + truth.view_signs(spot, " ")
    expect top.is_filled_with(fill_of(color))
  } else {
    expect top.text() == "▓▒▓▓" and top.is_filled_with(palette.rock.background)
  }
}

fn check_marks(bottom: Strip, truth: Truth, patch: Patch) {
  worn = truth.hunt.skin[patch]
  ground = truth.ground_under(patch)
  (mark, fill) = if truth.is_noticed(patch) {
    ('!', palette.alarm.background)
  } else if worn != ground {
    ('≠', fill_of(ground))
  } else {
    (' ', fill_of(worn))
  }

  // A patch that has no mark may have her arms there.
  expect bottom.text(1, 3).replace(")", " ").replace("(", " ")
    == "{mark}{if truth.repainted.has(patch) { '*' } else { mark }}"
  expect bottom.fills[1] == fill

  // Where the top row can't show the texture, this one does.
  spot = truth.hunt.body.spots[patch]
  if patch == 0 or truth.hunt.hunters.any(hunter => hunter.pose().spot == spot) {
    expect bottom.text(0, 1) == palette.texture(worn) and bottom.text(3, 4) == palette.texture(worn)
    expect bottom.fills[0] == fill_of(worn) and bottom.fills[3] == fill_of(worn)
  } else {
    expect truth.corner_fills(patch, 1) == [bottom.fills[0], bottom.fills[3]]
  }
}

fn check_bottom_row(bottom: Strip, truth: Truth, spot: Spot) {
  hunt = truth.hunt
  if hunt.body.spots.find(spot) is some(patch) {
    check_marks(bottom, truth, patch)
  } else if hunt.crabs.has(spot) {
    expect bottom.text() == "V°°V"
  } else if spot == hunt.reef.den {
    expect bottom.text() == "home"
  } else if hunt.hunters.find_where(hunter => hunter.pose().spot == spot) is some(index) {
    color = truth.ground(spot) else panic("a hunter is on rock")
    own = palette.hunter(hunt.hunters[index].patrol.kind).background
    expect bottom.text() == " {Char("ABCD"[index])}{palette.texture(color)} "
    expect bottom.fills == [own, own, fill_of(color), fill_of(color)]
  } else if truth.ground(spot) is some(color) {
    is_on_a_round = hunt.reef.patrols.any(patrol => patrol.round.any(pose => pose.spot == spot))
    expect bottom.text() == "{if is_on_a_round { "≈≈" } else { "  " }}{palette.texture(color)} "
    expect bottom.is_filled_with(fill_of(color))
  } else {
    expect bottom.text() == "▓▓▓▒" and bottom.is_filled_with(palette.rock.background)
  }
}

fn Strip.words(self) -> Text { single_spaced(@text(0, 80)) }

// The header is the one line that stays with the turns that have been made.
fn check_header(line: Strip, now: Hunt) {
  reef = now.reef
  eaten = reef.crabs.count(crab => not now.crabs.has(crab))
  goal: Text = if now.outcome() is :home {
    "Home"
  } else if eaten == reef.crabs.size {
    "Now get home"
  } else {
    "Crabs {eaten}/{reef.crabs.size}"
  }

  record = if now.was_ever_noticed { "Noticed" } else { "Unseen" }
  expect line.words() == "{reef.name} {goal} Turn {now.turns}, par {reef.par} {record}"
}

fn check_forecast(line: Strip, truth: Truth, now: Hunt, move: Move) {
  name = match move {
    :rest => "Rest"
    :glide(direction) => "Glide {direction.name}"
    :squeeze(direction) => "Squeeze {direction.name}"
    :spread(_) => "Spread"
  }

  numbers = Body.patches().filter(patch => truth.is_noticed(patch)).map(patch => "{patch + 1}")
  subject = if numbers.is_empty() { "nothing" } else { numbers.join(" ") }
  verb = if numbers.size > 1 { "stand" } else { "stands" }
  spots = truth.hunt.body.spots
  eats = now.crabs.any(crab => spots.has(crab))
  is_home = spots.has(now.reef.den) and now.crabs.all(crab => spots.has(crab))
  prompt: Text = if truth.hunt.hunters.any(hunter => hunter.suspicion >= 6) {
    "Enter would get her caught!"
  } else if eats or is_home {
    news = if eats { "Eats a crab!" } else { "Gets home!" }
    "{news} Enter goes{if move is :spread(_) { ", e for another" } else { "" }}."
  } else if move is :spread(_) {
    "Enter goes, e tries another way."
  } else {
    "Same key or Enter goes."
  }

  expect line.words() == "PREVIEW {name}: {subject} {verb} out. {prompt}"
}

fn check_status(line: Strip, now: Hunt) {
  opening: Text = match now.outcome() {
    :caught => "Caught!"
    :home => "Home and fed!"
    :hunting if now.is_wedged() => "She's wedged in."
    :hunting if now.hunters.any(hunter => hunter.noticed.sum() > 0) => "Noticed!"
    :hunting => now.reef.hint
  }

  expect line.words().starts_with(opening)
}

fn check_row_of_patches(line: Strip, truth: Truth) {
  var words = List<Text>(), fills = List<tui.Color>()
  for patch in Body.patches() {
    worn = truth.hunt.skin[patch]
    ground = truth.ground_under(patch)
    words.push("{patch + 1}{if truth.repainted.has(patch) { "*" } else { "" }}")
    words.extend([palette.texture(worn), if worn == ground { "=" } else { "≠" }])
    words.push(palette.texture(ground))
    fills.extend([fill_of(worn), fill_of(ground)])
    if truth.is_noticed(patch) {
      words.push("!!")
      fills.extend([palette.alarm.background; 2])
    }
  }

  expect line.words() == words.join(" ")

  // Of what's written there, only the textures and the marks have a fill.
  var drawn = List<tui.Color>()
  for column, fill in line.fills {
    if fill is not :usual and line.letters[column] != ' ' { drawn.push(fill) }
  }

  expect drawn == fills
}

fn check_meters(lines: [Strip], hunt: Hunt) {
  var meters = List<Text>()
  for index, hunter in hunt.hunters {
    kind = hunter.patrol.kind
    sense = ["color", "brightness", "outline"][Int(kind)]
    bar = [1, 2, 3, 4, 5, 6].map(level => if hunter.suspicion >= level { "■" } else { "□" })
    gain = if hunter.noticed.sum() > 0 { " +{hunter.noticed.sum()}" } else { "" }
    var seen = ""
    for patch, spot in hunt.body.spots {
      if model.sees(hunt.reef, hunter.patrol, hunter.pose(), spot) { seen.add_int(patch + 1) }
    }

    name = "{Char("ABCD"[index])}{sign_of(kind)} {kind.name} {sense}"
    meters.push("{name} {bar.join("")}{gain}{if seen.is_empty() { "" } else { " [{seen}]" }}")
  }

  expect lines.map(line => line.words()).join(" ").trim() == meters.join(" ")
}

// Returns the hunt that the screen shows.
fn check_screen(game: Game) -> Hunt {
  lines = lines_of(game.frame)

  // A line that's cut off ends in an ellipsis.
  expect game.text().lines().size == 24 and not game.shows("…")

  truth = truth_of(game)
  for y in 0..9 {
    for x in 0..20 {
      spot = Spot { x, y }
      check_top_row(row_of_cell(lines, spot, 0), truth, spot)
      check_bottom_row(row_of_cell(lines, spot, 1), truth, spot)
    }
  }

  check_header(lines[0], game.app.play().now())
  if game.app.play().preview is some(preview) {
    check_forecast(lines[19], truth, game.app.play().now(), preview.plan.move)
  } else if game.app.notice is some(notice) {
    expect lines[19].words() == notice
  } else {
    check_status(lines[19], truth.hunt)
  }

  check_row_of_patches(lines[20], truth)
  check_meters(lines[21..23], truth.hunt)
  truth.hunt
}

test "all the way round each reef, the screen shows each turn before it's played" {
  index = each(0..routes.size)
  var game = Game(reefs.all()[index])
  for letter in routes[index].chars {
    game.send(keys_for("{letter}").trim_suffix("\r"))
    previewed = check_screen(game)
    game.press(:enter)
    expect game.app.play().now() == previewed
  }

  expect check_screen(game).outcome() is :home
}

test "at Moray's Garden, each hunter's cell shows the sand that it lies on" {
  (spot, text, color) = each(
    (Spot { x: 10, y: 8 }, " A: ", Color.dark_sand),
    (Spot { x: 9, y: 0 }, " B: ", Color.dark_sand),
    (Spot { x: 19, y: 2 }, " C. ", Color.pale_sand),
  )

  bottom = row_of_cell(lines_of(Game(reefs.all()[4]).frame), spot, 1)
  expect bottom.text() == text and bottom.fills[2] == fill_of(color)
}

// How many of her 48 characters have the fill that their patch wears. The board begins at
// `lines[1]`.
fn worn_fill_count(lines: [Strip], hunt: Hunt) -> Int {
  Body.patches().sum(patch => {
    [0, 1].sum(row => {
      row_of_cell(lines, hunt.body.spots[patch], row).fills
        .count(fill => fill == fill_of(hunt.skin[patch]))
    })
  })
}

test "squeezed into a line along the stripe, she blends in" {
  var game = Game(reefs.all()[1])
  game.send(keys_for("dddddd"))
  hunt = check_screen(game)
  expect hunt.body.spots.all(spot => spot.y == 2) and hunt.wrong_patches().is_empty()
  expect worn_fill_count(lines_of(game.frame), hunt) == 44
}

// Squeezes her every way on open sand, until she has lain in each shape that she can.
fn every_shape() -> List<Play> {
  sand = List.filled(40, ".".repeat(40)).join("\n")
  reef = Reef { ..reef_of(sand), den: Spot { x: 19, y: 19 } }
  var plays: List<Play> = [Play.new(Frozen.of(reef))], shapes = Set<List<(Int, Int)>>()
  var found = List<Play>(), at = 0
  while at < plays.size {
    play = copy plays[at]
    at += 1
    body = play.now().body
    shape = body.spots.map(spot => (spot.x - body.head().x, spot.y - body.head().y))
    if shapes.has(shape) { continue }
    shapes.add(shape)
    found.push(play)
    for direction in Direction.all {
      var next = copy play
      next.aim(:squeeze(direction)) catch _ { continue }
      next.commit()
      plays.push(next)
    }
  }

  found
}

test "in any shape, three quarters of her has its fill, and some stands out without color" {
  plays = every_shape()
  expect plays.size == 284  // That's how many ways a chain of six cells can lie.
  for play in plays {
    var frame = Frame.new((160, 80))
    board.draw(edit frame, play)
    lines = [Strip { letters: [], fills: [] }] + lines_of(frame)
    expect worn_fill_count(lines, play.now()) >= 36

    // Her eyes, and at least two corners.
    reversed = frame.runs().flat_map(runs => runs.filter(run => run.style.reverse))
    expect reversed.sum(run => run.text.char_count()) >= 4
  }
}

// A good route never lets a patch stand out, and random keys only sometimes do.
test "the screen shows each turn of a blunder, up to the strike" {
  var game = Game(reefs.all()[7])
  game.send(keys_for(">>"))
  while game.app.play().now().outcome() is :hunting {
    game.press(if game.app.play().now().turns == 2 { :down } else { :char(' ') })

    // She puts on a wrong color in place of those that are suggested.
    game.send("c")
    _ = check_screen(game)
    game.press(:enter)
    _ = check_screen(game)
    expect game.app.play().now().turns < 30
  }

  expect game.app.play().now().outcome() is :caught
}

test "the screen shows a hunter losing interest once she's mended" {
  var game = Game(reefs.all()[1])
  game.send(keys_for(">>>>>>") + "c\r")
  expect check_screen(game).was_ever_noticed

  game.send(" \r")
  expect check_screen(game).hunters.all(hunter => hunter.noticed.sum() == 0)
}

test "whatever is pressed, the screen shows the hunt or its preview" (seed: u64) {
  set_time_limit(120s)
  var rng = random.new(seed)
  index = rng.below(routes.size)
  var game = Game(reefs.all()[index])

  // Part of a good route takes her out among the hunters.
  game.send(keys_for(routes[index][..6 + rng.below(15)]))
  var shown = check_screen(game)
  for _ in 0..40 {
    (key, command) = controls.bindings[rng.below(controls.bindings.size)]
    before = copy game.app.play().now()
    was_previewed = game.status_line().starts_with("PREVIEW ")
    is_go = rng.below(3) == 0
    game.press(if is_go { :enter } else { key })
    if game.app.screen is :list { return }
    if is_go or command is not :undo | :redo | :restart {
      expect game.app.play().now() == before or (was_previewed and game.app.play().now() == shown)
    }

    shown = check_screen(game)
  }
}
