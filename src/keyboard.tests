// Keys, and what a terminal sends for them.
import extra/tui { Key }

pub const up = "\x1b[A"
pub const down = "\x1b[B"
pub const right = "\x1b[C"
pub const left = "\x1b[D"
pub const ctrl_c = "\x03"
pub const ctrl_z = "\x1a"

// What a terminal sends for a key that the game uses.
pub fn bytes_of(key: Key) -> Text {
  match key {
    :up => up
    :down => down
    :right => right
    :left => left
    :enter => "\r"
    :escape => "\x1b"
    :backspace => "\x7f"
    :char(letter) => "{letter}"
    else => panic("the game has a new key")
  }
}

// Every printable key and every named one, whether or not the game has a use for it.
pub fn every_key() -> List<Key> {
  var keys: List<Key> = [:up, :down, :left, :right, :enter, :escape, :backspace, :tab]
  keys.extend([:home, :end, :page_up, :page_down, :insert, :delete, :function(1)])
  for byte in 32..127 { keys.push(:char(Char(u8(byte)))) }
  keys
}
