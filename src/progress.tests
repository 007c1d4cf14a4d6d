import codec
import random
import ./app { App }
import ./controls
import ./game { Game }
import ./hunt { Plan }
import ./keyboard { down, up }
import ./reefs
import ./routes { keys_for, long_way, routes }

// The game as it would be at the next start.
fn Game.next_run(self) -> Game { Game.restored(@app.progress()) }

test "the next run starts on the list, at the reef of the last turn, undo, redo or restart" {
  // First Crab is won, and then Along the Stripe and The Crack each get a turn.
  opening = "\r{keys_for(long_way)}\r\r  q{down}\r  q"
  (keys, selected) = each(
    ("", 2),
    (up, 2),
    ("{up}\r  ", 1),
    ("{up}\ru", 1),
    ("{up}\rr", 1),
    ("\ruq{up}\r  q{down}\rU", 2),
    ("{up}\rU", 2),
    ("{up}\rd", 2),
    ("{up}xy", 2),
    ("{down}\rur", 2),
    ("{up}{up}\r", 0),
  )

  app = Game.after(opening + keys).next_run().app
  expect app.selected == selected and app.screen is :list
}

test "a preview isn't kept" {
  expect Game.after("\rddd").next_run().app.entries == Game.after("\rdd").app.entries
}

test "the same keys play a restored hunt just as if the game had never quit" (seed: u64) {
  var rng = random.new(seed)
  index = rng.below(routes.size)
  route = routes[index][..min(rng.below(50), routes[index].size)]
  var game = Game.after(down.repeat(index) + "\r  u" + keys_for(route))
  for _ in 0..20 {
    key = controls.bindings[rng.below(controls.bindings.size)].0
    game.press(key)
    if key is not :enter and game.app.play().preview is not none and rng.below(2) == 0 {
      game.press(:enter)
    }

    if game.app.screen is :list { return }
  }

  game.press(:escape)
  game.send("q")
  var restored = game.next_run()
  expect restored.app.entries == game.app.entries

  for key in ["\r", "U", "U", "u", "u", "U", "d", "d", "r", "u", "u", "u", "U"] {
    game.send(key)
    restored.send(key)
    expect restored.frame.runs() == game.frame.runs()
  }
}

test "progress that the game couldn't have made is refused" {
  var progress = Game.after("").app.progress()
  match each(0..7) {
    0 => progress.last_played = 8
    1 => progress.records.truncate(7)
    2 => progress.records.swap(0, 1)
    3 => progress.records[0].steps = [Frozen.of(:restart)]
    4 => progress.records[0].undone = [Frozen.of(:restart)]
    5 => progress.records[0].undone = [Frozen.of(:turn(Plan { move: :squeeze(:west) }))]
    else => progress.records[0].steps = [Frozen.of(:turn(Plan { move: :squeeze(:west) }))]
  }

  expect App.restored(reefs.all(), progress) is none
}

// It has a best, a restart, turns with every kind of move and with strokes, and one that's undone.
fn sample() -> Progress {
  Game.after("\r{keys_for(routes[0])}r{keys_for(" >")}1\r  u").app.progress()
}

test "a save reads back as it was written" (progress: Progress) {
  expect Progress.from_save(progress.to_save()) == progress
}

test "a save that's cut short, has a changed byte or goes on too long is refused" {
  save = sample().to_save()
  expect Progress.from_save(save) == sample()
  expect Progress.from_save(save + [0]) is none
  for at in 0..save.size {
    expect Progress.from_save(save[..at]) is none
    for flipped in [u8(1), 0x10, 0x80, 0xff] {
      var changed = copy save
      changed[at] ^= flipped
      expect Progress.from_save(changed) is none
    }
  }
}

test "other bytes aren't a save" (other: List<u8>) {
  expect Progress.from_save(other) is none
  expect Progress.from_save(concat(["lastrock", other])) is none
}

// The game wrote this before it had redoing.
const old_save = """
  bGFzdHJvY2sZPzRfgtmNtpIBqAM4FMNoAZ2CDWJwZwMYIEpGaXJzdCBDcmFieCLBMUOCXxjlscHKzMBvcmDBMUOCXxjlscHK
  zMBvcmDBMUOCXxjlscHKzMBvcmDBMUOCXxjlscHKzMBvcmDBMUOCXxjlscHKzMBvcqICJl+588CHBADAhwQBwTFDgl8Y5bHB
  yszAb3KiAiZfufPAhwQCwIcEA8ExQ4JfGOWxwcrMwG9yogImX7nzwIcEBMCHBAXBMUOCXxjlscHKzMBvcmDBMUOCXxjlscHK
  zMBvcmDBMUOCXxjlscHKzMBvcqICJl+588C8bwDAvG8BwTFDgl8Y5bHByszAb3KiAiZfufPAvG8CwLxvA8ExQ4JfGOWxwcrM
  wG9yogImX7nzwLxvBMC8bwXBMUOCXxjlscHKzMBvcmDBMUOCXxjlscHKzMBvcmDBMUOCXxjlscHKzMBdI6ICJl+588D6DAHA
  +gwCwTFDgl8Y5bHByszAXSOiAiZfufPA+gwAwPoMA8ExQ4JfGOWxwcrMwF0jogImX7nzwPoMBMD6DAXBMUOCXxjlscHKzMDr
  SWDBMUOCXxjlscHKzMDrSaICJl+588C8bwDAvG8DwTFDgl8Y5bHByszA60miAiZfufPAvG8BwLxvAsExQ4JfGOWxwcrMwEej
  ogImX7nzwLxvBMC8bwXBMUOCXxjlscHKzMBHo2DBMUOCXxjlscHKzMBHo6ICJl+588CHBATAhwQFwTFDgl8Y5bHByszAR6Oi
  AiZfufPAhwQCwIcEA8ExQ4JfGOWxwcrMwEejogImX7nzwIcEAMCHBAHBMUOCXxjlscHKzMBHo2DBMUOCXxjlscHKzMBHo2DB
  MUOCXxjlscHKzMBHo6ICJl+588C8bwTAvG8FwTFDgl8Y5bHByszAR6OiAiZfufPAvG8CwLxvA8ExQ4JfGOWxwcrMwEejogIm
  X7nzwLxvAMC8bwHBMUOCXxjlscHKzMBHo2DBMUOCXxjlscHKzMBHo2DAcO/BMUOCXxjlscE2KcBvcmDgUEFsb25nIHRoZSBT
  dHJpcGVmwTFDgl8Y5bHByszAb3JgwTFDgl8Y5bHByszAb3JgwTFDgl8Y5bHByszAb3KiAiZfufPANXQAwIcEAcExQ4JfGOWx
  wcrMwG9yogImX7nzwIcEAsA1dAPBMUOCXxjlscHKzMBvcqICJl+588A1dATAhwQFwTFDgl8Y5bHByszAXSOiAiZfufPAvG8B
  wDV0AuBJVGhlIENyYWNrYOBOU2hhcmsgU2hhbGxvd3Ng4E5Nb3JheSdzIEdhcmRlbmDgUUFnYWluc3QgdGhlIEdyYWluYOBS
  VHdvIEtpbmRzIG9mIEJsaW5kYOBNVGhlIExhc3QgUm9ja2A=
  """

test "a save from before there was redoing comes back whole" {
  save = codec.from_base64(old_save) else panic("it isn't base64")
  progress = Progress.from_save(save) else panic("it wasn't read")
  played = Game.after("\r{keys_for(long_way)}rddq{down}\r{keys_for(">>>>>")}{down}c3\r")
  expect App.restored(reefs.all(), progress) is some(app) and app.entries == played.app.entries
}
