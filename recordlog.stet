// Lays records of any size across fixed, checksummed blocks, so that a reader can start anywhere,
// step over damage and recognize an unfinished final write.

pub module

must only panic explicitly

import ./events
import ./format as formats
import ./reader as readers
import ./writer as writers

pub type BlockSize = formats.BlockSize
pub type Format = formats.Format
pub type Writer = writers.Writer
pub type Reader = readers.Reader
pub type Event = events.Event
pub type Record = events.Record
pub type Skip = events.Skip
pub type Cause = events.Cause
pub type Ending = events.Ending

const chunk_size = 65_536

// Passes each of a reader's records and skipped ranges on, in the log's order. Returns how the log
// ends, if this reader can tell. `read_at` copies bytes from an offset in the log to the start of a
// buffer, and returns how many there were, which is 0 only at the log's end.
pub fn drain<E>(
  edit reader: Reader,
  read_at: fn(Size, edit [u8]) -> Int fails E,
  on_record: fn(Record) fails E,
  on_skip: fn(Skip) fails E,
) -> Ending? fails E {
  var chunk = List.filled(chunk_size, u8(0))
  loop {
    match reader.next() {
      :record(record) => on_record(record)
      :skipped(skip) => on_skip(skip)
      :needs_bytes(offset) => {
        size = read_at(offset, edit chunk)
        bytes = chunk.slice(0, size) else panic("read_at returns how many bytes it copied")
        if bytes.is_empty() { reader.close() } else { reader.push(offset, bytes) }
      }
      :end_of_log(ending) => return ending
      :end_of_range => return none
    }
  }
}

// Reads a whole log as `drain` does, and returns where appending can resume.
pub fn recover<E>(
  format: Format,
  read_at: fn(Size, edit [u8]) -> Int fails E,
  on_record: fn(Record) fails E,
  on_skip: fn(Skip) fails E,
) -> Ending fails E {
  var reader = Reader.new(format)
  drain(edit reader, read_at, on_record, on_skip)
    else panic("a reader from 0 reaches the log's end")
}
