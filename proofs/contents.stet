// Lemmas about the plain scan.

part of contents

// A scan stops at every block boundary, so it may as well begin at one that's before a range.
pub proof fn scan_can_skip_blocks(
  format: Format,
  log: [u8],
  at: Int,
  boundary: Int,
  start: Int,
  end: Int,
) {
  require 0 <= at <= boundary <= start and boundary % format.block_size == 0
  decreases boundary - at

  claim in_range(scan(format, log, at), start, end)
    == in_range(scan(format, log, boundary), start, end)

  if at < boundary {
    scan_can_skip_blocks(format, log, next_place(format, log, at), boundary, start, end)
  }
}

pub proof fn ranges_add_up(format: Format, log: [u8], at: Int, start: Int, cut: Int, end: Int) {
  spec records = scan(format, log, at)

  require start <= cut <= end
  decreases log.size - at

  claim in_range(records, start, cut) + in_range(records, cut, end) == in_range(records, start, end)
  claim every later in 1..records.size { records[later - 1].offset < records[later].offset }

  if at < log.size {
    ranges_add_up(format, log, next_place(format, log, at), start, cut, end)
  }
}

// A scan from `at` reads no earlier byte.
pub proof fn scan_reads_forward(format: Format, log: [u8], other: [u8], from: Int, at: Int) {
  require 0 <= from <= at and from <= log.size == other.size and log[from..] == other[from..]
  decreases log.size - at

  claim scan(format, log, at) == scan(format, other, at)

  if at < log.size {
    record_reads_forward(format, log, other, from, at, [], true)
    scan_reads_forward(format, log, other, from, next_place(format, log, at))
  }
}

proof fn record_reads_forward(
  format: Format,
  log: [u8],
  other: [u8],
  from: Int,
  at: Int,
  before: [u8],
  is_first: Bool,
) {
  require 0 <= from <= at and from <= log.size == other.size and log[from..] == other[from..]
  decreases log.size - at

  claim fragment_at(format, log, at) == fragment_at(format, other, at)
  claim record_at(format, log, at, before, is_first)
    == record_at(format, other, at, before, is_first)

  if fragment_at(format, log, at) is some(found) {
    end = at + found.size()
    record_reads_forward(format, log, other, from, end, before + log[at + 11..end], false)
  }
}

// Finding a record takes no byte after its end.
pub proof fn scan_reads_no_further(format: Format, log: [u8], other: [u8], at: Int, record: Entry) {
  spec end = record_end(format, log, record.offset)

  require 0 <= at and scan(format, log, at).has(record)
  require end <= min(log.size, other.size) and log[..end] == other[..end]
  decreases log.size - at

  claim scan(format, other, at).has(record)

  if record.offset == at {
    record_reads_no_further(format, log, other, at, [], true)
  } else {
    scan_reads_no_further(format, log, other, next_place(format, log, at), record)
  }
}

proof fn record_reads_no_further(
  format: Format,
  log: [u8],
  other: [u8],
  at: Int,
  before: [u8],
  is_first: Bool,
) {
  spec end = record_end(format, log, at)

  require record_at(format, log, at, before, is_first) is not none
  require end <= min(log.size, other.size) and log[..end] == other[..end]
  decreases log.size - at

  claim record_at(format, log, at, before, is_first)
    == record_at(format, other, at, before, is_first)

  if fragment_at(format, log, at) is some(found) and not found.is_last {
    next = at + found.size()
    record_reads_no_further(format, log, other, next, before + log[at + 11..next], false)
  }
}
