// Proves the rules that take more than one function's claims to state. Nothing imports this file.

import ./contents { Entry, can_append_at, intact_records, is_never_cut, record_end }
import ./recordlog {
  Ending, FileTooShort, Flow, Format, Reader, Record, Skip, Unrecognized, Writer,
}

// Appending adds its record to those that can be read, and changes no other. It's then safe again.
pub fn append(edit writer: Writer, edit log: List<u8>, record: [u8]) -> Size {
  spec format = (old writer).format

  proved require writer.position == log.size and can_append_at(format, log, log.size)

  claim intact_records(format, log)
    == intact_records(format, old log) + [Entry { offset: result, bytes: record }]
  claim record_end(format, log, result) == log.size and is_never_cut(format, log)
  claim writer.format == format
    and writer.position == log.size
    and can_append_at(format, log, log.size)

  offset = writer.append(edit log, record)
  proof contents.adds_one_record(format, old log, log, offset, record)
  proof contents.record_is_never_cut(format, old log, log, offset, record)
  offset
}

// Finishing a block only adds bytes, up to the next boundary, and changes no record. `append` can
// then go on.
pub fn finish_block(edit writer: Writer, edit log: List<u8>) {
  spec format = (old writer).format

  proved require writer.position == log.size and can_append_at(format, log, log.size)

  claim (old log).is_prefix_of(log) and log.size == contents.boundary_from(format, old log.size)
  claim intact_records(format, log) == intact_records(format, old log)
  claim writer.format == format
    and writer.position == log.size
    and can_append_at(format, log, log.size)

  // If it adds nothing, a resumed log may still end in damage that looks unfinished.
  claim if log.size > old log.size or is_never_cut(format, old log) { is_never_cut(format, log) }

  writer.finish_block(edit log)
  proof contents.filler_adds_no_record(format, old log, log)
  proof contents.filler_is_never_cut(format, old log, log)
}

// The record after a finished block starts at the boundary.
pub fn append_in_next_block(edit writer: Writer, edit out: List<u8>, record: [u8]) -> Size {
  claim result == contents.boundary_from((old writer).format, (old writer).position)

  writer.finish_block(edit out)
  writer.append(edit out, record)
}

// A new log holds just the records that were appended to it, in order, whether its blocks were
// finished after some of them or after none.
pub fn write_log_in_blocks(format: Format, records: [List<u8>], finish_after: [Size]) -> List<u8> {
  claim intact_records(format, result).map(entry => entry.bytes) == records
  claim is_never_cut(format, result)

  var writer = Writer.new(format), log = List<u8>()
  for index, record in records {
    _ = append(edit writer, edit log, record)
    if finish_after.has(index) { finish_block(edit writer, edit log) }
  }

  log
}

// Resuming where a reader says loses no record and revives none, and `append` can then go on.
pub fn resume(format: Format, edit log: List<u8>, ending: Ending) -> Writer {
  proved require contents.is_safe_ending(format, log, ending)

  claim intact_records(format, log) == intact_records(format, old log)
  claim result.format == format
    and result.position == log.size
    and can_append_at(format, log, log.size)

  log.truncate(ending.resume_at)
  log.grow_to(ending.resume_at, 0)
  proof contents.resizing_keeps_the_records(format, old log, ending, log)
  Writer.new(format, ending.resume_at)
}

// Going on from a refusal as README.md shows keeps every byte, and makes no record out of them.
pub fn resume_past(format: Format, edit log: List<u8>) -> Writer {
  proved require contents.is_unrecognized(format, log)

  claim (old log).is_prefix_of(log)
  claim intact_records(format, old log) == [] and intact_records(format, log) == []
  claim result.format == format
    and result.position == log.size
    and can_append_at(format, log, log.size)

  log.grow_to(format.next_boundary(log.size), 0)
  proof contents.zeros_add_no_header(format, old log, log, 0)
  Writer.new(format, log.size)
}

// Readers of adjacent ranges have, between them, just the records of the joined range. That of the
// whole log has each intact record once.
pub proof fn adjacent_ranges_share_the_records(
  format: Format,
  log: [u8],
  start: Size,
  cut: Size,
  end: Size,
) {
  spec records = intact_records(format, log)

  require start <= cut <= end

  claim Reader.for_range(format, start, cut).remaining(log)
      + Reader.for_range(format, cut, end).remaining(log)
    == Reader.for_range(format, start, end).remaining(log)
  claim if log.size <= end { Reader.for_range(format, 0, end).remaining(log) == records }
  claim every later in 1..records.size { records[later - 1].offset < records[later].offset }

  prove Reader.for_range(format, start, cut).remaining(log)
    == contents.in_range(records, start, cut)
  prove Reader.for_range(format, cut, end).remaining(log) == contents.in_range(records, cut, end)
  prove Reader.for_range(format, start, end).remaining(log)
    == contents.in_range(records, start, end)
  contents.ranges_add_up(format, log, 0, start, cut, end)
}

// Whatever is written over the bytes from `start` up to `end`, a record stays intact if it ends
// before them, or starts in a later block. So damage to one block loses only records that touch it.
pub proof fn damage_stays_in_its_blocks(
  format: Format,
  log: [u8],
  damaged: [u8],
  start: Size,
  end: Size,
) {
  spec boundary = contents.boundary_from(format, end)

  require start <= end <= log.size == damaged.size
  require log[..start] == damaged[..start] and log[end..] == damaged[end..]

  claim every record in intact_records(format, log) {
    if record_end(format, log, record.offset) <= start or record.offset >= boundary {
      intact_records(format, damaged).has(record)
    }
  } by {
    if record.offset >= boundary {
      contents.scan_can_skip_blocks(format, log, 0, boundary, boundary, log.size)
      contents.scan_can_skip_blocks(format, damaged, 0, boundary, boundary, log.size)
      contents.scan_reads_forward(format, log, damaged, end, boundary)
    } else {
      contents.scan_reads_no_further(format, log, damaged, 0, record)
    }
  }
}

// Cutting a log short loses no record that ends before the cut.
pub proof fn a_cut_keeps_earlier_records(format: Format, log: [u8], size: Size) {
  require size <= log.size

  claim every record in intact_records(format, log) {
    if record_end(format, log, record.offset) <= size {
      intact_records(format, log[..size]).has(record)
    }
  } by {
    contents.scan_reads_no_further(format, log, log[..size], 0, record)
  }
}

pub data Failure {}

// A function that takes closures is only proved for those that it's passed. The proofs know
// nothing about what these operations do, so closures that call them stand for any caller's.
pub port Caller {
  read_at(offset: Size, edit into: [u8]) -> Int fails Failure
  on_record(record: Record) fails Failure
  on_record_backward(record: Record) -> Flow fails Failure
  on_skip(skip: Skip) fails Failure
}

spec fn no_callback_failed() -> Bool {
  Caller.read_at never failed
    and Caller.on_record never failed
    and Caller.on_record_backward never failed
    and Caller.on_skip never failed
}

pub fn drain_for_any_caller(edit reader: Reader) -> Ending? fails Failure | Unrecognized {
  claim if succeeds { Caller.on_record.calls.size == recordlog.deliver.calls.size }
  claim if succeeds or fails Unrecognized(_) { no_callback_failed() }

  recordlog.drain(
    edit reader,
    (offset, edit into) => Caller.read_at(offset, edit into),
    record => Caller.on_record(record),
    skip => Caller.on_skip(skip),
  )
}

pub fn recover_for_any_caller(format: Format) -> Ending fails Failure | Unrecognized {
  claim if succeeds { Caller.on_record.calls.size == recordlog.deliver.calls.size }
  claim if succeeds or fails Unrecognized(_) { no_callback_failed() }

  recordlog.recover(
    format,
    (offset, edit into) => Caller.read_at(offset, edit into),
    record => Caller.on_record(record),
    skip => Caller.on_skip(skip),
  )
}

pub fn find_ending_for_any_caller(format: Format, size: Size) -> Ending
    fails Failure | Unrecognized | FileTooShort {
  claim fails Failure == not no_callback_failed()

  recordlog.find_ending(format, size, (offset, edit into) => Caller.read_at(offset, edit into))
}

pub fn read_backward_for_any_caller(format: Format, size: Size, before: Size)
    fails Failure | Unrecognized | FileTooShort {
  claim if succeeds {
    Caller.on_record_backward.calls.size == recordlog.offer.calls.size
  }

  claim fails Failure == not no_callback_failed()

  recordlog.read_backward(
    format,
    size,
    (offset, edit into) => Caller.read_at(offset, edit into),
    record => Caller.on_record_backward(record),
    skip => Caller.on_skip(skip),
    before,
  )
}
