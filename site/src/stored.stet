// What the browser holds, which all of its tabs share: the records, and a seal on their game.
import storage
import ./records { Records }

// A slot whose save has failed keeps the unsaved value, and stops hearing other tabs. So one slot
// only reads, and always has what the browser holds, and another only writes.
const records_key = "records"
live reader = storage.slot(records_key, Records(), shows_notice: false)
live writer = storage.slot(records_key, Records(), shows_notice: false)

pub live records = @reader.value
pub live has_failed = @writer.has_failed

// The seal says that the saved game has every call that was made in it. Without it the game mustn't
// go on, or a clip would be called again.
const seal_key = "records-seal"
live seal = storage.slot(seal_key, false)

pub live is_sealed = @seal.value

// A tab that was asleep may not have heard what the others did.
pub fn catch_up() {
  @reader.read_again()
  @seal.read_again()
}

// Returns whether the browser now holds these records. The seal is left as it was.
pub fn write(changed: Records) -> Bool {
  @writer.read_again()
  @writer.set(changed)
  @reader.read_again()
  @reader.value == changed
}

// Writes records that have a new call, and seals them. If either can't be done, this breaks the
// seal and returns false.
//
// The seal's slot only reads, since it has to be broken just when the browser is full. A full
// browser can still remove a key, but a slot can only write to one.
pub fn write_sealed(changed: Records) -> Bool {
  is_written = write(changed) and Storage.set(:local, seal_key, "true")
  if not is_written { _ = Storage.set(:local, seal_key, none) }
  @seal.read_again()
  is_written
}
