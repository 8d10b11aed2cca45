// Reads logs backward. What to expect comes from a reader that goes forward from offset 0.

import ./helpers {
  Source, Unreadable, backward, copy_some, events_of, read_log, record, skip, small, write_all,
}
import ./recordlog { Event, FileTooShort, Format, Reader, Record }
import ./samples {
  for_each_long_sample, for_each_sample, holding_a_fragment, one_two_three, random_offset,
  with_long_record,
}

fn forward_in_reverse(format: Format, log: [u8], before: Size) -> List<Event> {
  events = events_of(Reader.for_range(format, 0, before), log)
  events.filter(event => event is :record(_) | :skipped(_)).reversed()
    + events.filter(event => event is :unrecognized)
}

const one = record(0, "one")
const two = record(14, "two")
const three = record(28, "three")

test "the records that start before an offset come newest first" {
  expect backward(Format {}, one_two_three()) == [three, two, one]
  expect backward(Format {}, one_two_three(), 29) == [three, two, one]
  expect backward(Format {}, one_two_three(), 28) == [two, one]
  expect backward(Format {}, one_two_three(), 0) == []
}

test "bytes beyond the given size don't count" {
  var source = Source { ..Source.new(one_two_three()), size: 42 }
  expect source.backward(Format {}) == [two, one]
}

test "a file that's shorter than its given size gives nothing" {
  expect recordlog.read_backward(
    Format {},
    each(45, 50),
    (at, edit into) => copy_some(one_two_three(), 7, at, edit into),
    _ => panic("the newest record isn't known"),
    _ => panic("nothing is damaged"),
  ) fails FileTooShort { offset: 44 }
}

test "a file that's too short is only noticed if reading gets to its end" {
  log = write_all(Format {}, ["one".bytes, List.filled(100_000, u8('x'))]).bytes
  expect log.size == 100_058

  var source = Source { ..Source.new(log), size: 200_000 }
  expect source.backward(Format {}, before: 1) == [one]
  expect recordlog.read_backward(
    Format {},
    200_000,
    (at, edit into) => source.read_at(at, edit into),
    _ => panic("the newest record isn't known"),
    _ => panic("nothing is damaged"),
  ) fails FileTooShort { .. }
}

test "damage is skipped in its place among the records" {
  var log = one_two_three()
  log[25] ^= 1
  expect backward(Format {}, log) == [three, skip(14, 28, :bad_checksum), one]

  log = one_two_three()
  log[14] ^= 1
  expect backward(Format {}, log) == [skip(14, 44, :bad_header), one]
}

test "a record that starts before the offset comes whole" {
  expect backward(small, with_long_record(), 15) == [record(14, "x".repeat(60)), one]
}

test "a long record with a ruined block is one skip" {
  var log = with_long_record()
  log[32..64].fill(255)
  expect backward(small, log) == [record(128, "two"), skip(14, 118, :bad_header), one]
}

test "an unfinished write is neither delivered nor skipped" {
  var log = copy with_long_record()[..100]
  expect backward(small, log) == [one]

  log[50] ^= 1
  expect backward(small, log) == [skip(14, 96, :bad_checksum), one]
}

test "zeros at the end give nothing, and other bytes give one skip" {
  expect backward(Format {}, one_two_three() + List.filled(100_000, u8(0))) == [three, two, one]
  expect backward(Format {}, one_two_three() + List.filled(200_000, u8(255)))
    == [skip(44, 200_044, :bad_header), three, two, one]
  expect backward(Format {}, List.filled(each(0, 100), u8(0))) == []
}

test "a fragment inside a record isn't taken for a record" {
  var log = holding_a_fragment()
  expect backward(Format {}, log) == [:record(Record { offset: 0, bytes: log[11..28] })]

  log[0] ^= 1
  expect backward(Format {}, log) == [skip(0, 28, :bad_header), :unrecognized]
}

test "a long file that isn't a log is refused after one skip, from any offset but 0" {
  file = List.filled(200_000, u8(255))
  expect backward(Format {}, file, each(1, 65_536, 65_537, 200_000, Size.largest()))
    == [skip(0, 200_000, :bad_header), :unrecognized]
  expect backward(Format {}, file, 0) == []
}

test "each callback's failure is passed on" {
  var log = one_two_three()
  log[25] ^= 1
  failing = each(22, 28, 14, 0)  // These are the offsets of a read, a record, a skip and a record.
  expect recordlog.read_backward(
    Format {},
    44,
    (at, edit into) => {
      if at == failing == 22 { fail Unreadable { offset: at } }
      copy_some(log, 22, at, edit into)
    },
    found => if found.offset == failing { fail Unreadable { offset: failing } } else { :go_on },
    skipped => if skipped.start == failing { fail Unreadable { offset: failing } },
  ) fails Unreadable { offset: failing }
}

test "a damaged log gives what a forward reader does, in reverse" (seed: u64) {
  for_each_sample(seed, (sample, edit rng) => {
    var source = Source { ..Source.new(sample.damaged), limit: 1 + rng.below(200) }
    for before in [Size.largest(), rng.below(source.size + 2)] {
      expect source.backward(sample.format, before)
        == forward_in_reverse(sample.format, sample.damaged, before)
    }
  })
}

test "a long log reads backward as it does forward, for at most twice its size" (seed: u64) {
  for_each_long_sample(seed, (format, edit source, edit rng) => {
    for before in [Size.largest(), random_offset(edit rng, source.size)] {
      source.total = 0
      expect source.backward(format, before) == forward_in_reverse(format, source.log(), before)
      expect source.total <= 2 * source.size
    }
  })
}

// This is how README.md avoids holding an unfinished write.
test "reading only up to the ending misses no record or skip" (seed: u64) {
  for_each_long_sample(seed, (format, edit source, edit rng) => {
    ending = read_log(format, source.log()).ending else return
    for before in [Size.largest(), random_offset(edit rng, source.size)] {
      all = forward_in_reverse(format, source.log(), before)
      expect source.backward(format, min(before, ending.resume_at)) == all
      expect forward_in_reverse(format, source.log(), min(before, ending.resume_at)) == all
    }
  })
}

test "a stop gives nothing more, and little before its record has been read" (seed: u64) {
  for_each_long_sample(seed, (format, edit source, edit rng) => {
    all = forward_in_reverse(format, source.log(), Size.largest())
    index = rng.below(all.size + 1)
    some(:record(last)) = all.get(index) else return
    expect source.backward(format, stop_at: last.offset) == all[..index + 1]
    expect source.earliest >= last.offset - 65_536
  })
}

test "pages that each end before the last one's oldest record have each record once" {
  log = write_all(small, List.filled_by(3000, at => List.filled(at % 50, u8(at % 256))))
  var source = Source.new(log.bytes), found = List<Event>(), before = Size.largest()
  for first in reverse 0..30 {
    stop_at = log.records[100 * first].offset
    found += source.backward(small, before, stop_at)
    before = stop_at
  }

  expect found == log.records.reversed().map(written => Event.record(written))
}
