import system { FakeDisk }
import ./history { Step }
import ./hunt { Plan }
import ./machine { save_folder, save_path }
import ./reefs

with Fs, Disk, FileInfo, FileControl = FakeDisk.new()

fn new_store() -> Store { Store.new(save_folder, reefs.all()) }

fn after_rests(count: Size) -> Progress {
  var progress = App.new(reefs.all()).progress()
  progress.records[0].steps = List.filled(count, Frozen.of(Step.turn(Plan { move: :rest })))
  progress
}

// The turn that the next start would find.
fn loaded_turn() -> Int? {
  var store = new_store()
  (try store.load()).play().now().turns
}

fn save_rests(count: Size) {
  var store = new_store()
  _ = store.load()
  store.save(after_rests(count))
}

test "what's saved is loaded, and nothing else is written" {
  expect loaded_turn() is none
  save_rests(1)
  save_rests(2)
  expect loaded_turn() == 2 and Fs.files.keys() == [save_path]
}

test "each damaged save is kept under a new name" {
  var illegal = after_rests(0)
  illegal.records[0].steps = [Frozen.of(:restart)]
  damaged: List<List<u8>> = [
    [],
    copy after_rests(9).to_save()[..40],
    copy "hello".bytes,
    illegal.to_save(),
  ]
  for index, contents in damaged {
    Fs.files[save_path] = contents
    var store = new_store()
    expect store.load() is none and store.damage == some(:kept_as("damaged-{index + 1}"))
    store.save(after_rests(1))
  }

  for index, contents in damaged {
    expect io.read("/state/lastrock/damaged-{index + 1}") == contents
  }

  expect loaded_turn() == 1
}

test "a damaged save isn't written over until it has been set aside" {
  Fs.files[save_path] = copy "hello".bytes
  Fs.denied = ["/state/lastrock/damaged-1"]
  var store = new_store()
  expect store.load() fails Trouble.disk(:denied)
  expect store.save(after_rests(1)) fails Trouble.disk(:denied)
  expect store.damage is some(:in_place) and io.read_text(save_path) == "hello"

  Fs.denied = []
  store.save(after_rests(1))
  expect io.read_text("/state/lastrock/damaged-1") == "hello" and loaded_turn() == 1
}

test "a save that couldn't be read is never written over, even once it can be" {
  save_rests(5)
  Fs.denied = [save_path]
  var store = new_store()
  expect store.load() fails Trouble.disk(:denied)
  expect store.save(after_rests(1)) fails Trouble.disk(:denied)

  Fs.denied = []
  expect store.save(after_rests(1)) fails Trouble.other_save
  expect loaded_turn() == 5
}

test "a second store is kept out until the first is dropped" {
  var first = new_store(), second = new_store()
  first.lock()
  expect second.lock() fails Trouble.in_use
  expect second.save(after_rests(1)) fails Trouble.in_use

  _ = take first
  second.save(after_rests(1))
}

test "if the folder is removed, the new one is locked by whoever saves first" {
  var first = new_store(), second = new_store()
  first.save(after_rests(1))
  io.remove_tree(save_folder)
  second.save(after_rests(7))
  expect first.save(after_rests(2)) fails Trouble.in_use

  io.remove_tree(save_folder)
  first.save(after_rests(2))
  expect second.save(after_rests(8)) fails Trouble.in_use
  expect loaded_turn() == 2
}

test "wherever a save fails, the old one or the new is there, and the next one works" {
  var store = new_store()
  store.save(after_rests(1))
  Fs.failing_changes = [each(0..8)]
  store.save(after_rests(2)) catch _ {}
  expect loaded_turn() is some(1 | 2)

  Fs.failing_changes = []
  store.save(after_rests(3))
  expect loaded_turn() == 3
}

test "wherever the power fails, the old save or the new is there" {
  save_rests(1)
  Disk.power_loss_after = each(0..10)
  save_rests(2) catch _ {}
  Disk.restart(each(0..10))
  expect loaded_turn() is some(1 | 2)
}

test "with no folder, nothing can be saved" {
  var store = Store.new(none, reefs.all())
  expect store.save(after_rests(1)) fails Trouble.no_folder
}

test "an older save that's put back is left alone, even if this run wrote it" {
  var store = new_store()
  store.save(after_rests(1))
  store.save(after_rests(2))
  Fs.files[save_path] = after_rests(1).to_save()
  expect store.holds(after_rests(1)) and not store.holds(after_rests(2))
  expect store.save(after_rests(3)) fails Trouble.other_save
}
