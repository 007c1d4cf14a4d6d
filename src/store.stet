// The folder that holds the save. This is the only module that touches files.
import cores
import io
import system { FsError }
import ./app { App }
import ./progress { Progress }
import ./reef { Reef }

// Why the save couldn't be read or written.
pub type Trouble = no_folder | in_use | other_save | disk(FsError)

pub fn Trouble.reason(self) -> Text {
  match self {
    :no_folder => "neither XDG_STATE_HOME nor HOME is set"
    :in_use => "another copy of the game is running"
    :other_save => "another save is in the way, which the next start will use"
    :disk(:not_folder | :exists) => "there's a file where its folder should be"
    :disk(error) => "{error}"
  }
}

// What became of a damaged save.
pub type Damage = in_place | kept_as(Text)

// `folder` identifies the one that was locked, which may since have been moved or removed.
type Hold { _lock: io.Lock, folder: io.Stat }

pub type Store {
  folder: Path?,
  reefs: List<Reef>,
  hold: Hold? = none,
  // The only saves that may be written over: the one that this run last loaded or wrote. After a
  // write that fails, it's both the old one and the new, since that may have left either.
  own_saves: List<List<u8>> = [],
  pub readonly damage: Damage? = none,
}

// A copy that has just been killed may take a moment to let go.
const lock_wait = 200ms

pub fn Store.new(take folder: Path?, take reefs: List<Reef>) -> Store { Store { folder, reefs } }

// Keeps other copies of the game out until the store is dropped. It makes the folder if need be.
pub fn Store.lock(edit self) fails Trouble {
  folder = @folder else fail Trouble.no_folder
  if @hold is some(hold) and on_disk(() => io.stat(folder)) is some(now) {
    if now.is_same_file(hold.folder) { return }
  }

  @hold = on_disk(() => {
    io.make_folders(folder)
    opened = io.Folder.open_to_edit(folder)
    lock = opened.lock(lock_wait) catch io.Error { reason: :busy, .. } { fail Trouble.in_use }
    Hold { _lock: lock, folder: opened.stat() else fail Trouble.disk(:missing) }
  })
}

// Returns none if there's no save, or if it's damaged.
pub fn Store.load(edit self) -> App? fails Trouble {
  found = try @read()
  app = @game_in(found) else {
    @set_aside()
    return none
  }

  @own_saves = [found]
  app
}

// Whether the next start would find this progress. It wouldn't, if the save can't be read.
pub fn Store.holds(self, progress: Progress) -> Bool {
  found = @read() catch _ { none }
  found is some(save) and Progress.from_save(save) == progress
}

pub fn Store.save(edit self, progress: Progress) fails Trouble {
  // Nothing is written without the lock, or without a look at what's there.
  claim before io.save(_, _, _) { Store.lock returned _ and Store.read returned _ }
  claim before io.save(_, _, _) { Store.set_aside never failed }
  claim if succeeds { io.save returned _ }

  @lock()
  var own_saves = List<List<u8>>()
  if @read() is some(found) {
    if @own_saves.has(found) {
      own_saves.push(found)
    } else if @game_in(found) is none {
      @set_aside()
    } else {
      fail Trouble.other_save
    }
  }

  save = progress.to_save()
  @own_saves = own_saves + [save]
  path = @path("save")
  on_disk(() => io.save(path, save))
  @own_saves = [save]
}

fn Store.path(self, name: Str) -> Path fails Trouble {
  folder = @folder else fail Trouble.no_folder
  "{folder}/{name}"
}

fn Store.read(self) -> List<u8>? fails Trouble {
  path = @path("save")
  on_disk(() => io.read(path)) catch Trouble.disk(:missing) { none }
}

fn Store.game_in(self, save: [u8]) -> App? { App.restored(@reefs, try Progress.from_save(save)) }

// Gives the save the first name of damaged-1, damaged-2 and so on that's free.
fn Store.set_aside(edit self) fails Trouble {
  @damage = :in_place
  @lock()
  var number = 0
  loop {
    number += 1
    name = "damaged-{number}"
    (from, to) = (@path("save"), @path(name))
    on_disk(() => io.rename_new(from, to)) catch Trouble.disk(:exists) { continue }

    @damage = :kept_as(name)
    return
  }
}

// Every call on files goes through this, so that a disk that hangs holds up only the calling task.
fn on_disk<R: Owned>(call: concurrent fn() -> R fails io.Error | Trouble) -> R fails Trouble {
  cores.without_blocking(call) catch error {
    match error {
      io.Error(failure) => fail Trouble.disk(failure.reason)
      Trouble(trouble) => fail trouble
      cores.Interrupted(_) => fail Trouble.disk(:canceled)
    }
  }
}
