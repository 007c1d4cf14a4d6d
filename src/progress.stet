// All that's kept between runs. A hunt is kept as the steps that led to it, so it comes back by
// being played again, and can only come back as something that the rules allow.
import bytes { Bytes }
import crc
import ./history { Step }
import ./stars { Score }

// `reef` is the reef's name. A save from before there was redoing has nothing in `undone`.
pub data Record {
  reef: Text,
  best: Score?,
  steps: List<Frozen<Step>>,
  undone: List<Frozen<Step>> = [],
}

// The reef has no best, and nothing to undo or redo.
pub fn Record.is_blank(self) -> Bool { @best is none and @steps.is_empty() and @undone.is_empty() }

// There's a record for each reef, in order.
pub data Progress { records: List<Record>, last_played: Size }

Progress is Bytes { is_saved = true }

pub fn Progress.is_blank(self) -> Bool { @records.all(record => record.is_blank()) }

// A save is this signature, the CRC-32 of the rest, and then the progress.
const signature = "lastrock"
const header_size = 12

pub fn Progress.to_save(self) -> List<u8> {
  body = bytes.encode(self)
  concat([signature, crc.crc32(0, body).be_bytes(), body])
}

// Returns none if the save is cut short, has been changed or isn't the game's.
pub fn Progress.from_save(save: [u8]) -> Progress? {
  if save.size < header_size or not save.starts_with(signature) { return none }
  body = save[header_size..]
  if save.be32(signature.size) != crc.crc32(0, body) { return none }
  bytes.try_decode<Progress>(body)
}

pub proof fn a_save_reads_back(progress: Progress) {
  claim Progress.from_save(progress.to_save()) == progress
}

pub proof fn a_changed_byte_is_refused(save: [u8], changed: [u8], at: Size, byte: u8) {
  require Progress.from_save(save) is not none
  require at < save.size, byte != save[at], changed == save.with_item_at(at, byte)

  claim Progress.from_save(changed) is none

  if at >= header_size {
    crc.crc32_shows_change(0, save[header_size..], at - header_size, byte)
  }
}
