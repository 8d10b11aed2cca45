// Lays records of any size across fixed, checksummed blocks, so that a reader can start anywhere,
// step over damage and recognize an unfinished final write.

pub module

must only panic explicitly

part callbacks, from_end, proofs/from_end

import ./contents { Entry, entry_of, intact_records, is_the_ending, is_unrecognized }
import ./events
import ./format as formats
import ./piece { Piece, is_piece_at, piece_at }
import ./reader as readers
import ./writer as writers

pub type BlockSize = formats.BlockSize
pub type Format = formats.Format
pub type Writer = writers.Writer
pub type Reader = readers.Reader
pub type Event = events.Event
pub type Record = events.Record
pub type Skip = events.Skip
pub type Cause = events.Cause
pub type Ending = events.Ending
pub type Flow = events.Flow
pub type Unrecognized = events.Unrecognized
pub type FileTooShort = events.FileTooShort

// This is a whole number of blocks in any Format.
const chunk_size = 65_536

// Passes each of a reader's records and skipped ranges on, in the log's order. Returns how the log
// ends, if this reader can tell, or fails with `Unrecognized` if the file isn't this log. `read_at`
// copies bytes from an offset in the log to the start of a buffer, and returns how many there were,
// which is 0 only at the log's end.
pub fn drain<E>(
  edit reader: Reader,
  read_at: fn(Size, edit [u8]) -> Int fails E,
  on_record: fn(Record) fails E,
  on_skip: fn(Skip) fails E,
) -> Ending? fails E | Unrecognized {
  // It passes on all the intact records that the reader had left, in order, and no others.
  claim before deliver(record, _) {
    every log: List<u8> {
      if (old reader).is_reading(log) and has_only_read(log) {
        is_next(record, (old reader).remaining(log))
      }
    }
  }

  claim every log: List<u8> {
    if succeeds and (old reader).is_reading(log) and has_only_read(log) {
      deliver.calls.size == (old reader).remaining(log).size
    }
  }

  // Its ending is the log's own, and resuming there loses no record (see proved.stet).
  claim every log: List<u8> {
    if succeeds and result is some(ending) and (old reader).is_reading(log) and has_only_read(log) {
      is_the_ending(reader.format, log, ending)
    }
  }

  // It refuses only a file that isn't this log.
  claim every log: List<u8> {
    if fails Unrecognized and (old reader).is_reading(log) and has_only_read(log) {
      is_unrecognized(reader.format, log)
    }
  }

  var chunk = List.filled(chunk_size, u8(0))
  loop {
    invariant every log: List<u8> {
      if (old reader).is_reading(log) and has_only_read(log) {
        all = (old reader).remaining(log)
        reader.is_reading(log)
          and deliver.calls.size <= all.size
          and reader.remaining(log) == all[deliver.calls.size..]
      }
    }

    match reader.next() {
      :record(record) => deliver(record, on_record)
      :skipped(skip) => on_skip(skip)
      :needs_bytes(offset) => {
        size = fetch(offset, edit chunk, read_at)
        reader.feed(offset, chunk[..size])
      }
      :end_of_log(ending) => return ending
      :end_of_range => return none
      :unrecognized => fail Unrecognized {}
    }
  }
}

// Reads a whole log as `drain` does, and returns where appending can resume.
pub fn recover<E>(
  format: Format,
  read_at: fn(Size, edit [u8]) -> Int fails E,
  on_record: fn(Record) fails E,
  on_skip: fn(Skip) fails E,
) -> Ending fails E | Unrecognized {
  // It passes on all of the log's intact records, in order, and no others.
  claim before deliver(record, _) {
    every log: List<u8> {
      if has_only_read(log) { is_next(record, intact_records(format, log)) }
    }
  }

  claim every log: List<u8> {
    if succeeds and has_only_read(log) {
      deliver.calls.size == intact_records(format, log).size and is_the_ending(format, log, result)
    }
  }

  // It never says to resume a file that isn't this log, and refuses no other.
  claim every log: List<u8> {
    if (succeeds or fails Unrecognized) and has_only_read(log) {
      succeeds == not is_unrecognized(format, log)
    }
  }

  var reader = Reader.new(format)
  drain(edit reader, read_at, on_record, on_skip)
    else panic("a reader from 0 reaches the log's end")
}
