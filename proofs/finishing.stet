// Lemmas about a log whose last block is finished.

part of contents

// Whether `finished` is `log`, which was safe to append to, with its last block finished.
spec fn is_finished_as(format: Format, log: [u8], finished: [u8]) -> Bool {
  can_append_at(format, log, log.size)
    and log.is_prefix_of(finished)
    and layout.finishes_block(format, log.size, finished[log.size..])
}

// A scan goes from filler straight to the next block, and doesn't take it for a torn write.
proof fn scan_passes_filler(format: Format, log: [u8], at: Int, end: Int) {
  require 0 <= at < end <= log.size and layout.finishes_block(format, at, log[at..end])
  require can_append_at(format, log, at)

  claim end == at + room_at(format, at) and room_at(format, at) < format.block_size
  claim fragment_at(format, log, at) is none and can_append_at(format, log, end)
  claim resume_place(format, log, at) == resume_place(format, log, end)

  prove end == at + room_at(format, at)

  if end - at > 11 {
    // This byte is neither a fragment's kind nor 0.
    prove log[at + 10] == 5
    prove not is_torn(format, log, at, [], true)
  }
}

pub proof fn filler_adds_no_record(format: Format, log: [u8], finished: [u8]) {
  require is_finished_as(format, log, finished)

  claim finished.size == boundary_from(format, log.size)
  claim intact_records(format, finished) == intact_records(format, log)
  claim can_append_at(format, finished, finished.size)

  if log.size < finished.size {
    can_append_to_either(format, log, finished, log.size)
    scan_passes_filler(format, finished, log.size, finished.size)
    scan_carries_on(format, log, finished, 0, log.size)
  }
}

// Partway through a block, appending is only safe after the end of a record and any padding.
proof fn is_settled_in_block(format: Format, log: [u8], at: Int, place: Int) {
  require 0 <= at < place <= log.size and place < at + room_at(format, at)
  require can_append_at(format, log, at) and leads_to(format, log, at, place)
  require room_at(format, at) > 11 or is_settled_at(format, log, at)
  require can_append_at(format, log, place)
  decreases place - at

  claim is_settled_at(format, log, place)

  if fragment_at(format, log, at) is some(found) {
    end = at + found.size()
    last_fragment_settles(format, log, at, end)
    if end < place { is_settled_in_block(format, log, end, place) }
  }
}

proof fn filler_is_kept(format: Format, log: [u8], finished: [u8], longer: [u8]) {
  require is_finished_as(format, log, finished) and log.size < finished.size
  require finished.is_prefix_of(longer)

  claim resuming_keeps(format, longer, finished.size)

  can_append_to_either(format, log, longer, log.size)
  scan_passes_filler(format, longer, log.size, finished.size)
  is_settled_in_block(format, longer, block_start(format, log.size), log.size)
  resumes_no_earlier(format, longer, finished.size)
}

pub proof fn filler_is_never_cut(format: Format, log: [u8], finished: [u8]) {
  require is_finished_as(format, log, finished)

  claim if log.size < finished.size { is_never_cut(format, finished) } by {
    prove every longer: List<u8> {
      if finished.is_prefix_of(longer) { resuming_keeps(format, longer, finished.size) }
    } by {
      filler_is_kept(format, log, finished, longer)
    }
  }
}

pub proof fn record_is_never_cut(
  format: Format,
  log: [u8],
  added: [u8],
  offset: Int,
  record: [u8],
) {
  spec room = room_at(format, log.size)

  require can_append_at(format, log, log.size) and log.is_prefix_of(added)
  require offset == log.size + (if room <= 11 { room } else { 0 }) and offset <= added.size
  require layout.holds_record(format, offset, added[offset..], record, true)

  claim is_never_cut(format, added)

  if room <= 11 { can_append_after(format, log, log.size, offset) }
  prove every longer: List<u8> {
    if added.is_prefix_of(longer) { resuming_keeps(format, longer, added.size) }
  } by {
    can_append_to_either(format, log, longer, offset)
    scan_follows_layout(format, longer, offset, added.size, record, true)
    resumes_no_earlier(format, longer, added.size)
  }
}

proof fn resumes_no_earlier(format: Format, log: [u8], at: Int) {
  decreases log.size - at

  claim resume_place(format, log, at) >= at

  if at < log.size {
    resumes_no_earlier(format, log, min(at + room_at(format, at), log.size))
    resumes_no_earlier(format, log, next_place(format, log, at))
  }
}
