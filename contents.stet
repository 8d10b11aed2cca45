// Says, for the proofs, which records any bytes hold, by a plain scan of the whole log at once. It
// calls none of the writer's or reader's code.

part proofs/contents, proofs/appending, proofs/ending, proofs/finishing

import ./events { Ending, Record }
import ./format { Format }
import ./layout { checksum_of }

pub spec data Entry { offset: Int, bytes: List<u8> }

pub spec fn entry_of(record: Record) -> Entry {
  Entry { offset: record.offset, bytes: record.bytes }
}

// A log's intact records, in order.
pub spec fn intact_records(format: Format, log: [u8]) -> [Entry] { scan(format, log, 0) }

// Those of `records` that start from `start` up to `end`.
pub spec fn in_range(records: [Entry], start: Int, end: Int) -> [Entry] {
  records.filter(record => start <= record.offset < end)
}

// Goes from `at` to each next fragment, and on to the next block wherever it finds none.
pub spec fn scan(format: Format, log: [u8], at: Int) -> [Entry] {
  decreases log.size - at

  claim every record in result { at <= record.offset < log.size and record.offset >= 0 }

  if at >= log.size { return [] }

  later = scan(format, log, next_place(format, log, at))
  if record_at(format, log, at, [], true) is some(bytes) {
    [Entry { offset: at, bytes }] + later
  } else {
    later
  }
}

pub spec fn next_place(format: Format, log: [u8], at: Int) -> Int {
  claim at < result <= at + room_at(format, at)

  at + if fragment_at(format, log, at) is some(found) { found.size() } else { room_at(format, at) }
}

// The record that starts at `at`, if its fragments are all there and check out. If `is_first` is
// false, its fragments from `at` on are to follow the bytes in `before`.
pub spec fn record_at(
  format: Format,
  log: [u8],
  at: Int,
  before: [u8],
  is_first: Bool,
) -> List<u8>? {
  decreases log.size - at

  fragment = try fragment_at(format, log, at)
  bytes = before + log[at + 11..at + fragment.size()]
  if fragment.is_first != is_first or fragment.checksum != checksum_of(bytes) { return none }
  if fragment.is_last { bytes } else { record_at(format, log, at + fragment.size(), bytes, false) }
}

// Where the last fragment of the record at `at` ends.
pub spec fn record_end(format: Format, log: [u8], at: Int) -> Int {
  decreases log.size - at

  claim at <= result <= max(at, log.size)

  fragment = fragment_at(format, log, at) else return at
  end = at + fragment.size()
  if fragment.is_last { end } else { record_end(format, log, end) }
}

// Whether nothing shows that `log` was written with this format, and it's more than a crash in a
// log's first write leaves.
pub spec fn is_unrecognized(format: Format, log: [u8]) -> Bool {
  log.size >= 11 and not are_zeros_from(log, 0) and not finds_header(format, log, 0)
}

// Whether a scan from `at` finds a header. Until it has, it goes on to each next block.
pub spec fn finds_header(format: Format, log: [u8], at: Int) -> Bool {
  decreases log.size - at

  if at < 0 or at + 11 > log.size { return false }

  parse_header(format, at, log[at..at + 11]) is not none
    or finds_header(format, log, at + room_at(format, at))
}

// Whether `ending` is that of `log`. No log has two, and an unrecognized file has none.
pub spec fn is_the_ending(format: Format, log: [u8], ending: Ending) -> Bool {
  ending.resume_at == resume_place(format, log, 0)
    and is_safe_ending(format, log, ending)
    and not is_unrecognized(format, log)
}

// Whether resuming keeps all of `log`, whatever bytes come after it.
pub spec fn is_never_cut(format: Format, log: [u8]) -> Bool {
  every longer: List<u8> {
    if log.size > 0 and log.is_prefix_of(longer) { resuming_keeps(format, longer, log.size) }
  }
}

// Whether `log` isn't refused, and its ending is at `size` or later. If that's all of it, its
// ending is just there.
spec fn resuming_keeps(format: Format, log: [u8], size: Int) -> Bool {
  place = resume_place(format, log, 0)
  not is_unrecognized(format, log) and if size < log.size { place >= size } else { place == size }
}

// The first place that a scan from `at` gets to where a torn record starts, or where the log ends.
pub spec fn resume_place(format: Format, log: [u8], at: Int) -> Int {
  opaque

  decreases log.size - at

  room = room_at(format, at)
  if at >= log.size { return at }
  if room <= 11 { return resume_place(format, log, min(at + room, log.size)) }
  if is_torn(format, log, at, [], true) { return at }
  resume_place(format, log, next_place(format, log, at))
}

// Whether the bytes from `at` on are unfinished, and their fragments are one record's and check
// out. `before` and `is_first` are as for `record_at`.
pub spec fn is_torn(format: Format, log: [u8], at: Int, before: [u8], is_first: Bool) -> Bool {
  opaque

  decreases log.size - at

  if at < 0 { return false }
  if at + 11 > log.size or are_zeros_from(log, at) { return true }

  fragment = parse_header(format, at, log[at..at + 11]) else return false
  end = at + fragment.size()
  if end > log.size { return true }

  bytes = before + log[at + 11..end]
  fragment.is_first == is_first
    and not fragment.is_last
    and fragment.checksum == checksum_of(bytes)
    and is_torn(format, log, end, bytes, false)
}

// Whether `ending` cuts off only an unfinished write, and gives a place where appending is safe.
pub spec fn is_safe_ending(format: Format, log: [u8], ending: Ending) -> Bool {
  is_unfinished(format, log, ending.resume_at)
    and can_append_at(format, log, ending.resume_at)
    and ending.unfinished_size == max(log.size - ending.resume_at, 0)
}

// Whether the bytes from `at` on are fragments that don't end a record, if any, and then only
// zeros, or a header or a fragment that's cut short.
pub spec fn is_unfinished(format: Format, log: [u8], at: Int) -> Bool {
  decreases log.size - at

  if at < 0 { return false }
  if at + 11 > log.size or are_zeros_from(log, at) { return true }

  fragment = parse_header(format, at, log[at..at + 11]) else return false
  end = at + fragment.size()
  end > log.size or (not fragment.is_last and is_unfinished(format, log, end))
}

pub spec fn are_zeros_from(log: [u8], at: Int) -> Bool {
  every later in max(at, 0)..log.size { log[later] == 0 }
}

// Whether a scan would look for a fragment at `place`, or be in padding there, whatever is added to
// the log. It wouldn't in the middle of a fragment, or after a bad header in the same block.
pub spec fn can_append_at(format: Format, log: [u8], place: Int) -> Bool {
  at = min(place, log.size)
  place >= 0 and leads_to(format, log, at + room_at(format, at) - format.block_size, place)
}

spec fn leads_to(format: Format, log: [u8], at: Int, place: Int) -> Bool {
  decreases place - at

  room = room_at(format, at)
  if at >= place { return at == place }
  if room <= 11 { return place <= at + room }
  if at < 0 or at + 11 > log.size { return false }

  fragment = parse_header(format, at, log[at..at + 11]) else return place == at + room
  at + fragment.size() <= log.size and leads_to(format, log, at + fragment.size(), place)
}

pub spec data Fragment { is_first: Bool, is_last: Bool, checksum: u32, payload_size: u16 }

pub spec fn Fragment.size(self) -> Int { 11 + Int(@payload_size) }

// The fragment at `at`, if its header checks out and the log has all of its payload.
pub spec fn fragment_at(format: Format, log: [u8], at: Int) -> Fragment? {
  if at < 0 or at + 11 > log.size or room_at(format, at) <= 11 { return none }
  fragment = try parse_header(format, at, log[at..at + 11])
  if at + fragment.size() <= log.size { fragment } else { none }
}

// What `bytes` say, if they're a header that belongs at `at`, of a fragment that fits there.
pub spec fn parse_header(format: Format, at: Int, bytes: [u8]) -> Fragment? {
  opaque

  claim if result is some(found) {
    found.size() <= room_at(format, at) and (found.is_last or found.size() == room_at(format, at))
  }

  if bytes.size != 11 { return none }

  found = Fragment {
    is_first: bytes[10] is 1 | 2,
    is_last: bytes[10] is 1 | 4,
    checksum: bytes.load_le32(4),
    payload_size: bytes.load_le16(8),
  }

  code = layout.kind_code(found.is_first, found.is_last)
  fits =
    found.size() == room_at(format, at) or (found.is_last and found.size() < room_at(format, at))
  if fits and layout.is_header(format, at, bytes, found.checksum, found.payload_size, code) {
    found
  } else {
    none
  }
}

// How many bytes there are from `at` to the end of its block.
pub spec fn room_at(format: Format, at: Int) -> Int {
  claim 0 < result <= format.block_size

  format.block_size - max(at, 0) % format.block_size
}

// The first block boundary at or after `at`.
pub spec fn boundary_from(format: Format, at: Int) -> Int {
  if room_at(format, at) == format.block_size { at } else { at + room_at(format, at) }
}
