// Finds logs' endings from their ends. What to expect comes from a reader of the whole log.

import ./helpers { Source, Unreadable, clean_end, copy_some, ending_of, read_log, small, write_all }
import ./recordlog { Ending, FileTooShort, Format, find_ending }
import ./samples {
  end_of, for_each_long_sample, for_each_sample, holding_a_fragment, one_two_three,
  with_long_record,
}

test "a log ends where its given size says" {
  expect ending_of(Format {}, one_two_three()) == clean_end(44)

  var source = Source { ..Source.new(one_two_three()), size: 42 }
  expect source.ending(Format {}) == Ending { resume_at: 28, unfinished_size: 14 }
}

test "a file that's shorter than its given size has no ending" {
  var source = Source { ..Source.new(one_two_three()), size: each(45, 50, 65_536) }
  expect source.ending(Format {}) fails FileTooShort { offset: 44 }

  source.size = each(65_537, Size.largest())
  expect source.ending(Format {}) fails FileTooShort { .. }
}

test "a file that shrinks while its ending is being found has none" {
  log = one_two_three()[..42]
  var reads = 0
  expect find_ending(Format {}, 42, (at, edit into) => {
    reads += 1
    copy_some(if reads == 1 { log } else { log[..30] }, 100, at, edit into)
  }) fails FileTooShort { offset: 30 }
}

test "a failed read is passed on, on the way back or forward" {
  log = one_two_three()[..42]
  failing = each(0..8)
  var reads = 0
  expect find_ending(Format {}, 42, (at, edit into) => {
    if reads == failing { fail Unreadable { offset: reads } }
    reads += 1
    copy_some(log, 7, at, edit into)
  }) fails Unreadable { offset: failing }
}

test "a damaged header in the last block moves the ending, and a damaged payload doesn't" {
  var log = one_two_three()
  (byte, resume_at) = each((25, 44), (14, 32_768))
  log[byte] ^= u8(1 << each(0..8))
  expect ending_of(Format {}, log) == clean_end(resume_at)
}

test "a ruined block before the last record doesn't move the ending" {
  var log = with_long_record()
  log[32..64].fill(255)
  expect ending_of(small, log) == clean_end(142)
}

test "a long write is only unfinished from where its checksums match" {
  var log = copy with_long_record()[..100]
  expect ending_of(small, log) == Ending { resume_at: 14, unfinished_size: 86 }

  log[50] ^= 1
  expect ending_of(small, log) == Ending { resume_at: 96, unfinished_size: 4 }
}

test "zeros at the end are unfinished, and other bytes are damage" {
  expect ending_of(Format {}, one_two_three() + List.filled(100_000, u8(0)))
    == Ending { resume_at: 44, unfinished_size: 100_000 }
  expect ending_of(Format {}, one_two_three() + List.filled(200_000, u8(255))) == clean_end(229_376)

  size = each(0, 100)
  expect ending_of(Format {}, List.filled(size, u8(0)))
    == Ending { resume_at: 0, unfinished_size: size }
}

test "a fragment inside a record doesn't make a ruined file a log" {
  var log = holding_a_fragment()
  expect ending_of(Format {}, log) == clean_end(28)

  log[0] ^= 1
  expect ending_of(Format {}, log) is none
}

test "any cut of a log with one ruined byte ends as a full recovery says" {
  var log = with_long_record()
  log[each(0..log.size)] ^= 1
  for size in 0..=log.size {
    expect ending_of(small, log[..size]) == read_log(small, log[..size]).ending
  }
}

test "a damaged log ends as a full recovery says" (seed: u64) {
  for_each_sample(seed, (sample, edit rng) => {
    var source = Source { ..Source.new(sample.damaged), limit: 1 + rng.below(200) }
    expect source.ending(sample.format) == read_log(sample.format, sample.damaged).ending
  })
}

test "a long log ends as a full recovery says, from little before its last record" (seed: u64) {
  for_each_long_sample(seed, (format, edit source, edit _rng) => {
    whole = read_log(format, source.log())
    expect source.ending(format) == whole.ending

    needed_from = max(0, (whole.records.last().map(last => end_of(format, last)) else 0) - 65_536)
    expect source.earliest >= needed_from
    expect source.total <= 2 * (source.size - needed_from)
  })
}

test "the ending after a long record is found from its last chunk" {
  format = Format { block_size: each(16, 32_768, 65_536) }
  var source = Source.new(write_all(format, ["one".bytes, List.filled(400_000, u8('x'))]).bytes)
  expect source.ending(format) == clean_end(source.size)
  expect source.total <= 65_536
}
