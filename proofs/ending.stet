// Lemmas about where a log ends.

part of contents

// A header's last byte is never 0.
pub proof fn fragment_is_not_zeros(format: Format, log: [u8], from: Int, at: Int) {
  require from <= at and fragment_at(format, log, at) is not none

  claim not are_zeros_from(log, from)
}

// Whether a scan gets to a fragment at `at` that starts or ends a record.
pub spec fn is_anchor(format: Format, log: [u8], at: Int) -> Bool {
  can_append_at(format, log, at)
    and fragment_at(format, log, at) is some(found)
    and (found.is_first or found.is_last)
}

// Whether a scan from `from` gets to `at`, given that one from the start of its block does.
spec fn comes_to(format: Format, log: [u8], from: Int, at: Int) -> Bool {
  0 <= from <= at and (from < block_start(format, at) or leads_to(format, log, from, at))
}

// No torn record goes on through an anchor, so the bytes before one don't affect the ending.
pub proof fn ending_follows_anchor(format: Format, log: [u8], at: Int) {
  require is_anchor(format, log, at)

  claim resume_place(format, log, 0) == resume_place(format, log, at)

  resumes_alike(format, log, 0, at)
}

// Whether a log is recognized, and the bytes from `at` on are all that decide how it ends.
pub spec fn is_settled_at(format: Format, log: [u8], at: Int) -> Bool {
  at <= log.size
    and can_append_at(format, log, at)
    and finds_header(format, log, 0)
    and resume_place(format, log, at) == resume_place(format, log, 0)
}

pub proof fn last_fragment_settles(format: Format, log: [u8], at: Int, end: Int) {
  require can_append_at(format, log, at)
  require fragment_at(format, log, at) is some(found) and found.is_last and end == at + found.size()

  claim is_settled_at(format, log, end)

  can_append_after(format, log, at, end)
  header_is_found(format, log, 0, at)
  ending_follows_anchor(format, log, at)
  unfold is_torn(format, log, at, [], true)
}

proof fn resumes_alike(format: Format, log: [u8], from: Int, at: Int) {
  require is_anchor(format, log, at) and comes_to(format, log, from, at)
  decreases at - from

  claim resume_place(format, log, from) == resume_place(format, log, at)

  if from < at {
    is_not_torn(format, log, from, at, [], true)
    resumes_alike(format, log, next_place(format, log, from), at)
  }
}

proof fn is_not_torn(format: Format, log: [u8], from: Int, at: Int, before: [u8], is_first: Bool) {
  require is_anchor(format, log, at) and comes_to(format, log, from, at)
  require from < at or not is_first
  decreases at - from

  claim not is_torn(format, log, from, before, is_first)

  // The anchor's header rules out a tail of zeros.
  fragment_is_not_zeros(format, log, from, at)
  if from < at and parse_header(format, from, log[from..from + 11]) is some(found) {
    end = from + found.size()
    is_not_torn(format, log, end, at, before + log[from + 11..end], false)
  }
}
