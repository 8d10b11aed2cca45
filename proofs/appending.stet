// Lemmas about what a scan finds once bytes are added to a log.

part of contents

spec fn block_start(format: Format, at: Int) -> Int { at + room_at(format, at) - format.block_size }

// A place where appending is safe leads to another, beyond the fragment, padding or bad header
// there.
pub proof fn can_append_after(format: Format, log: [u8], at: Int, place: Int) {
  spec room = room_at(format, at)

  require can_append_at(format, log, at) and at <= log.size and at <= place <= at + room
  require if room > 11 {
    at + 11 <= log.size
      and if parse_header(format, at, log[at..at + 11]) is some(found) {
        place == at + found.size() and place <= log.size
      } else {
        place == at + room
      }
  }

  claim can_append_at(format, log, place)

  leads_on(format, log, block_start(format, at), at, place)
}

// A header where a fragment could start is the first in its block, or follows a good one.
pub proof fn header_is_found(format: Format, log: [u8], from: Int, at: Int) {
  require 0 <= from <= at and from % format.block_size == 0
  require can_append_at(format, log, at) and fragment_at(format, log, at) is not none
  decreases at - from

  claim finds_header(format, log, from)

  next = from + room_at(format, from)
  if next <= at { header_is_found(format, log, next, at) }
}

proof fn leads_on(format: Format, log: [u8], from: Int, at: Int, place: Int) {
  require 0 <= from <= at < from + room_at(format, from) and at <= place
  require leads_to(format, log, from, at) and leads_to(format, log, at, place)
  decreases at - from

  claim leads_to(format, log, from, place)

  if from < at and room_at(format, from) > 11 {
    leads_on(format, log, next_place(format, log, from), at, place)
  }
}

// Whether appending at `place` is safe depends only on the bytes before it.
pub proof fn can_append_to_either(format: Format, log: [u8], other: [u8], place: Int) {
  spec size = min(place, log.size)

  require can_append_at(format, log, place) and size <= other.size and log[..size] == other[..size]

  claim can_append_at(format, other, place)

  leads_alike(format, log, other, block_start(format, size), place)
}

proof fn leads_alike(format: Format, log: [u8], other: [u8], at: Int, place: Int) {
  spec size = min(place, log.size)

  require 0 <= at <= size < at + room_at(format, at) and leads_to(format, log, at, place)
  require size <= other.size and log[..size] == other[..size]
  decreases place - at

  claim leads_to(format, other, at, place) and place <= at + room_at(format, at)

  if at < place and fragment_at(format, log, at) is some(found) and at + found.size() < place {
    leads_alike(format, log, other, at + found.size(), place)
  }
}

// Whether a scan from `at` gets to `place`, which is at or after the log's end.
spec fn is_on_the_way(format: Format, log: [u8], at: Int, place: Int) -> Bool {
  0 <= at
    and (at < block_start(format, log.size)
      or leads_to(format, log, at, place)
      or (at > place and room_at(format, place) <= 11 and at == place + room_at(format, place)))
}

// Whether no record that started earlier can end at or after `at`.
pub spec fn completes_nothing(format: Format, log: [u8], at: Int) -> Bool {
  decreases log.size - at

  fragment = fragment_at(format, log, at) else return true
  fragment.is_first
    or (not fragment.is_last and completes_nothing(format, log, at + fragment.size()))
}

// A longer log has the same records up to a place where appending was safe, and then its own.
pub proof fn scan_carries_on(format: Format, log: [u8], longer: [u8], at: Int, place: Int) {
  require log.is_prefix_of(longer) and log.size <= place and can_append_at(format, log, place)
  require is_on_the_way(format, log, at, place) and completes_nothing(format, longer, place)
  decreases log.size - at + format.block_size

  claim scan(format, longer, at) == scan(format, log, at) + scan(format, longer, place)

  leads_alike(format, log, longer, block_start(format, log.size), place)
  if at < log.size {
    steps_alike(format, log, longer, at, place)
    record_stays(format, log, longer, at, place, [], true)
    scan_carries_on(format, log, longer, next_place(format, log, at), place)
  }
}

proof fn steps_alike(format: Format, log: [u8], longer: [u8], at: Int, place: Int) {
  require log.is_prefix_of(longer) and log.size <= place and can_append_at(format, log, place)
  require is_on_the_way(format, log, at, place) and at < log.size

  claim fragment_at(format, log, at) == fragment_at(format, longer, at)
  claim is_on_the_way(format, log, next_place(format, log, at), place)
}

proof fn record_stays(
  format: Format,
  log: [u8],
  longer: [u8],
  at: Int,
  place: Int,
  before: [u8],
  is_first: Bool,
) {
  require log.is_prefix_of(longer) and log.size <= place and can_append_at(format, log, place)
  require is_on_the_way(format, log, at, place) and completes_nothing(format, longer, place)
  require if is_first { at < log.size } else { at <= log.size }
  decreases log.size - at

  claim record_at(format, log, at, before, is_first)
    == record_at(format, longer, at, before, is_first)

  if at == log.size {
    if at == place { no_record_ends(format, longer, at, before) }
  } else {
    if fragment_at(format, log, at) is some(found) {
      end = at + found.size()
      record_stays(format, log, longer, end, place, before + log[at + 11..end], false)
    }
  }
}

proof fn no_record_ends(format: Format, log: [u8], at: Int, before: [u8]) {
  require completes_nothing(format, log, at)

  claim record_at(format, log, at, before, false) is none
}

// A scan finds the fragments that layout.stet describes, and no record that starts among them.
proof fn scan_follows_layout(
  format: Format,
  log: [u8],
  offset: Int,
  end: Int,
  record: [u8],
  is_complete: Bool,
) {
  require 0 <= offset <= end <= log.size and room_at(format, offset) > 11
  require can_append_at(format, log, offset)
  require layout.holds_record(format, offset, log[offset..end], record, is_complete)
  decreases end

  claim fragment_at(format, log, offset) is some(found) and found.is_first
  claim scan(format, log, next_place(format, log, offset)) == scan(format, log, end)
  claim can_append_at(format, log, end)
  claim if is_complete {
    record_at(format, log, offset, [], true) == some(record)
      and record_end(format, log, offset) == end
      and is_settled_at(format, log, end)
  } else {
    record_at(format, log, offset, [], true) == record_at(format, log, end, record, false)
      and record_end(format, log, offset) == record_end(format, log, end)
  }

  last = max(offset, block_start(format, end - 1))
  before = record[..record.size - (end - last - 11)]
  prove room_at(format, last) > 11 and end <= last + room_at(format, last)
  prove layout.is_header(
    format,
    last,
    log[last..last + 11],
    checksum_of(record),
    end - last - 11,
    layout.kind_code(last == offset, is_complete),
  )
  prove fragment_at(format, log, last) is some(found)
      and found.is_first == (last == offset)
      and found.is_last == is_complete
      and last + found.size() == end
      and found.checksum == checksum_of(record) by {
    unfold parse_header(format, last, log[last..last + 11])
  }

  prove before + log[last + 11..end] == record
  if last > offset {
    scan_follows_layout(format, log, offset, last, before, false)
  }

  can_append_after(format, log, last, end)
  if is_complete { last_fragment_settles(format, log, last, end) }
}

// Adding any padding, and then a record's fragments, adds just that record.
pub proof fn adds_one_record(format: Format, log: [u8], longer: [u8], offset: Int, record: [u8]) {
  spec room = room_at(format, log.size)

  require can_append_at(format, log, log.size) and log.is_prefix_of(longer)
  require offset == log.size + (if room <= 11 { room } else { 0 }) and offset <= longer.size
  require layout.holds_record(format, offset, longer[offset..], record, true)

  claim intact_records(format, longer)
    == intact_records(format, log) + [Entry { offset, bytes: record }]
  claim can_append_at(format, longer, longer.size)
    and record_end(format, longer, offset) == longer.size

  if room <= 11 { can_append_after(format, log, log.size, offset) }
  can_append_to_either(format, log, longer, offset)
  scan_follows_layout(format, longer, offset, longer.size, record, true)
  scan_carries_on(format, log, longer, 0, offset)
}

proof fn unfinished_has_no_record(format: Format, log: [u8], at: Int) {
  require is_unfinished(format, log, at)
  decreases log.size - at

  claim scan(format, log, at) == [] and completes_nothing(format, log, at)

  if at < log.size {
    unfinished_has_no_record(format, log, next_place(format, log, at))
    unfinished_ends_no_record(format, log, at, [], true)
  }
}

proof fn unfinished_ends_no_record(
  format: Format,
  log: [u8],
  at: Int,
  before: [u8],
  is_first: Bool,
) {
  require is_unfinished(format, log, at)
  decreases log.size - at

  claim record_at(format, log, at, before, is_first) is none

  if fragment_at(format, log, at) is some(found) {
    end = at + found.size()
    unfinished_ends_no_record(format, log, end, before + log[at + 11..end], false)
  }
}

pub proof fn resizing_keeps_the_records(format: Format, log: [u8], ending: Ending, resized: [u8]) {
  spec kept = min(log.size, resized.size)

  require is_safe_ending(format, log, ending)
  require resized.size == ending.resume_at and resized[..kept] == log[..kept]

  claim intact_records(format, resized) == intact_records(format, log)
  claim can_append_at(format, resized, resized.size)

  can_append_to_either(format, log, resized, resized.size)
  if resized.size <= log.size {
    unfinished_has_no_record(format, log, resized.size)
    scan_carries_on(format, resized, log, 0, resized.size)
  } else {
    scan_carries_on(format, log, resized, 0, resized.size)
  }
}

// Zeros can't complete a header, since its last byte is never 0.
pub proof fn zeros_add_no_header(format: Format, log: [u8], longer: [u8], at: Int) {
  require log.is_prefix_of(longer) and are_zeros_from(longer, log.size)
  require at >= 0 and not finds_header(format, log, at)
  decreases longer.size - at

  claim scan(format, log, at) == [] and scan(format, longer, at) == []

  if at < longer.size {
    zeros_add_no_header(format, log, longer, at + room_at(format, at))
  }
}
