// Claims can't name the calls of a callback. So `read_at` and `on_record` are only called through
// the three functions here, and claims name those.

part of recordlog

// Reads from `offset` to the start of `into`, and returns how many bytes there were.
fn fetch<E>(offset: Size, edit into: [u8], read_at: fn(Size, edit [u8]) -> Int fails E) -> Size
    fails E {
  claim if succeeds { result <= into.size }

  size = read_at(offset, edit into)
  if not 0 <= size <= into.size { panic("read_at returns how many bytes it copied") }
  size
}

// Passes on a record that was read forward.
fn deliver<E>(record: Record, on_record: fn(Record) fails E) fails E { on_record(record) }

// Passes on a record that was read backward.
fn offer<E>(record: Record, on_record: fn(Record) -> Flow fails E) -> Flow fails E {
  on_record(record)
}

// Whether each read so far gave some of the bytes of `log`, and only gave none at its end.
spec fn has_only_read(log: [u8]) -> Bool {
  every fetch(offset, chunk, _) returned size {
    if size == 0 {
      offset >= log.size
    } else {
      0 < size <= chunk.size
        and offset + size <= log.size
        and chunk[..size] == log[offset..offset + size]
    }
  }
}

// Whether `log` has the size that was given, and the bytes that have been read.
spec fn is_read_from(log: [u8], size: Int) -> Bool { log.size == size and has_only_read(log) }

// Whether `record` is the first of `records` that hasn't been delivered.
spec fn is_next(record: Record, records: [Entry]) -> Bool {
  records.get(deliver.calls.size) == entry_of(record)
}

// Whether `record` is the last of `records` that hasn't been offered.
spec fn is_next_newest(record: Record, records: [Entry]) -> Bool {
  records.get(records.size - 1 - offer.calls.size) == entry_of(record)
}
