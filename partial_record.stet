// The record that a reader is putting together from its fragments.

import ./checksum { RecordChecksum }
import ./events { Record }

pub type PartialRecord {
  // If this is false, records are checked but not held, so their size costs no memory.
  pub readonly keeps_bytes: Bool,

  bytes: List<u8> = [],
  checksum: RecordChecksum = RecordChecksum.new(),
}

// The payloads that were added since the record was started.
pub spec fn PartialRecord.so_far(self) -> [u8] { @checksum.covered }

// Whether it holds all that it should. It doesn't once it has been taken or has refused a payload.
pub spec fn PartialRecord.is_sound(self) -> Bool { @bytes == @so_far() or not @keeps_bytes }

pub fn PartialRecord.new(keeps_bytes: Bool) -> PartialRecord { PartialRecord { keeps_bytes } }

// Forgets any earlier record.
pub fn PartialRecord.start(edit self) {
  @bytes.clear()
  @checksum = RecordChecksum.new()
}

// Adds a fragment's payload, and returns whether the record so far has the `expected` checksum.
// If it doesn't, the record is lost, and another has to be started.
pub fn PartialRecord.add(edit self, payload: [u8], expected: u32) -> Bool {
  if @checksum.add(payload) != expected { return false }
  if @keeps_bytes { @bytes.extend(payload) }
  true
}

// Hands over the record once it's complete, if its bytes were kept.
pub fn PartialRecord.take_record(edit self, offset: Size) -> Record? {
  if @keeps_bytes { Record { offset, bytes: replace(edit @bytes, []) } } else { none }
}
