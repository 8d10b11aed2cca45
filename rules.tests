// Tries the rules in NOTES.md on logs that are damaged at random. What to expect comes from the
// records that were written and the bytes that were changed, and not from the reader's code.

import ./helpers {
  clean_end, events_of, read_log, refusal, small, sort_events, where_to_resume, write_all,
  write_sizes,
}
import ./recordlog { Ending, Event, Format, Reader, Record, Skip, Writer }
import ./samples { Sample, end_of, for_each_sample, random_record, resized }

test "exactly the intact records are delivered" (seed: u64) {
  for_each_sample(seed, (sample, edit _rng) => {
    expect read_log(sample.format, sample.damaged).records
      == sample.written.records.filter(record => sample.is_intact(record))
  })
}

// Each block that was written starts with a header, and a reader finds no other without that one.
fn Sample.is_unrecognized(self) -> Bool {
  for at in 0..@written.bytes.size by @format.block_size {
    if @is_unchanged(at, at + 11) { return false }
  }

  @damaged.size >= 11 and @damaged.any(byte => byte != 0)
}

test "exactly the unrecognized files are refused, with all of their bytes skipped" (seed: u64) {
  for_each_sample(seed, (sample, edit rng) => {
    size = sample.damaged.size
    for reader in [
      Reader.new(sample.format),
      Reader.for_range(sample.format, 0, 1 + rng.below(size + 1)),
    ] {
      events = events_of(reader, sample.damaged, 1 + rng.below(200))
      expect events.has(:unrecognized) == sample.is_unrecognized()
      if sample.is_unrecognized() { expect events == refusal(size) }
    }
  })
}

test "one byte that isn't zero makes a file of zeros unrecognized, unless it's too short" {
  var file = List.filled(each(1..=80), u8(0))
  file[each(0..file.size)] = 1
  expect events_of(Reader.new(small), file)
    == if file.size >= 11 {
      refusal(file.size)
    } else {
      [:end_of_log(Ending { resume_at: 0, unfinished_size: file.size })]
    }
}

// Whether the bytes from `at` to the end of their block are padding, or filler with a good header.
fn Sample.is_unused_from(self, at: Int) -> Bool {
  room = @format.block_size - at % @format.block_size
  is_filler = room < @format.block_size and @written.finished_at.any(start => start == at)
  room <= 11 or (is_filler and @is_unchanged(at, at + 11))
}

test "each byte is in one record, one skip, the unfinished write, padding or filler" (seed: u64) {
  for_each_sample(seed, (sample, edit _rng) => {
    var covered = 0
    for event in events_of(Reader.new(sample.format), sample.damaged) {
      (start, end) = match event {
        :record(record) => (record.offset, end_of(sample.format, record))
        :skipped(skip) => (skip.start, skip.end)
        :end_of_log(ending) => (sample.damaged.size - ending.unfinished_size, sample.damaged.size)
        :unrecognized => (sample.damaged.size, sample.damaged.size)
        else => panic("a whole log has no such event")
      }

      room = sample.format.block_size - covered % sample.format.block_size
      expect covered <= start <= covered + if sample.is_unused_from(covered) { room } else { 0 }
      expect start < end or event is :end_of_log(_) | :unrecognized
      covered = end
    }
  })
}

test "any one reader accounts for each record that was written in its range" (seed: u64) {
  for_each_sample(seed, (sample, edit rng) => {
    size = sample.damaged.size
    start = rng.below(size + 1)
    cut = start + rng.below(size - start + 1)
    for (reader, end) in [
      (Reader.new(sample.format, start), size),
      (Reader.for_range(sample.format, start), size),
      (Reader.for_range(sample.format, start, cut), cut),
    ] {
      found = sort_events(events_of(reader, sample.damaged, 1 + rng.below(200)))
      for record in sample.written.records.filter(written => start <= written.offset < end) {
        expect found.records.has(record)
          or found.skips.any(skip => skip.start <= record.offset < skip.end)
          or (found.ending is some(ending) and ending.resume_at <= record.offset)
      }
    }
  })
}

test "readers of adjacent ranges report just what one reader does" (seed: u64) {
  for_each_sample(seed, (sample, edit rng) => {
    size = sample.damaged.size
    cuts = ([0] + List.filled_by(rng.below(6), _ => rng.below(size + 1))).sorted() + [max(size, 1)]
    var joined = List<Event>()
    for at in 1..cuts.size {
      reader = Reader.for_range(sample.format, cuts[at - 1], cuts[at])
      joined += events_of(reader, sample.damaged, 1 + rng.below(200))
    }

    expect joined.filter(
      event => event is not :end_of_range | :skipped(Skip { cause: :unreadable_start, .. })
    ) == events_of(Reader.new(sample.format), sample.damaged)
  })
}

test "an unreadable start comes first, and only has lost bytes of its range" (seed: u64) {
  for_each_sample(seed, (sample, edit rng) => {
    size = sample.damaged.size
    start = rng.below(size + 1)
    end = start + rng.below(size + 1)
    whole = read_log(sample.format, sample.damaged)
    ending = where_to_resume(sample.format, sample.damaged)
    reader = Reader.for_range(sample.format, start, end)
    for index, event in events_of(reader, sample.damaged, 1 + rng.below(200)) {
      if event is :skipped(skip) and skip.cause is :unreadable_start {
        expect index == 0 and start <= skip.start < skip.end <= min(end, size)
        expect skip.start >= ending.resume_at
          or whole.skips.any(
            lost => lost.start <= skip.start < lost.end
              and (skip.end <= lost.end or ending.unfinished_size > 0)
          )
        expect whole.records.all(
          record => end_of(sample.format, record) <= skip.start or skip.end <= record.offset
        )
      }
    }
  })
}

test "a reader from any offset delivers the records from the next boundary on" (seed: u64) {
  for_each_sample(seed, (sample, edit rng) => {
    offset = rng.below(sample.damaged.size + 1)
    boundary = offset.round_up(sample.format.block_size)
    found = sort_events(events_of(Reader.new(sample.format, offset), sample.damaged))
    expect found.records
      == read_log(sample.format, sample.damaged).records.filter(record => record.offset >= boundary)
    expect found.ending == read_log(sample.format, sample.damaged).ending
      or (found.ending is none and found.records.is_empty())
  })
}

// Whether a crash could have left the bytes from `start` on: they have undamaged headers of one
// record, up to a place where there are only zeros, or too few bytes to tell.
fn Sample.looks_unfinished(self, start: Int) -> Bool {
  var at = start
  while at + 11 <= @damaged.size and @damaged[at..].any(byte => byte != 0) {
    // This starts earlier if it was damaged as well as torn.
    record = @written.records.filter(other => other.offset <= start).last() else return false
    boundary = (at + 1).round_up(@format.block_size)
    has_last_fragment = end_of(@format, record) <= min(boundary, @damaged.size)
    if has_last_fragment or not @is_unchanged(at, at + 11) { return false }
    at = boundary
  }

  true
}

test "resuming cuts off only what looks like an unfinished write" (seed: u64) {
  for_each_sample(seed, (sample, edit _rng) => {
    ending = where_to_resume(sample.format, sample.damaged)
    expect ending.unfinished_size == max(sample.damaged.size - ending.resume_at, 0)
    expect sample.looks_unfinished(ending.resume_at)
  })
}

test "resuming loses nothing, and what's added can be read" (seed: u64) {
  for_each_sample(seed, (sample, edit rng) => {
    ending = where_to_resume(sample.format, sample.damaged)
    var log = resized(sample.damaged, ending.resume_at)
    var writer = Writer.new(sample.format, ending.resume_at)
    var expected = read_log(sample.format, sample.damaged).records
    for _ in 0..2 {
      bytes = random_record(edit rng, sample.format)
      expected.push(Record { offset: writer.append(edit log, bytes), bytes })
    }

    found = read_log(sample.format, log)
    expect found.records == expected
    expect found.ending == clean_end(log.size)
  })
}

test "an undamaged log with finished blocks has all its records, and nothing else" (seed: u64) {
  for_each_sample(seed, (sample, edit rng) => {
    written = sample.written
    expect events_of(Reader.new(sample.format), written.bytes, 1 + rng.below(200))
      == written.records.map(record => Event.record(record))
        + [:end_of_log(clean_end(written.bytes.size))]

    for position in written.finished_at {
      next = written.records.first_where(record => record.offset >= position)
      expect (next?.offset else written.bytes.size) == position.round_up(sample.format.block_size)
    }
  })
}

test "any bytes can be read" (bytes: List<u8>, offset: u8) {
  expect sort_events(events_of(Reader.new(small, offset), bytes, 7)).records == []
}

test "filling any one block loses just the records that touch it" {
  var log = write_sizes(small, [3, 52, 0, 0, 21, 1, 70, 9, 2])
  start = 32 * each(0..log.bytes.size / 32)
  log.bytes[start..start + 32].fill(each(0, 1, 255))
  expect read_log(small, log.bytes).records
    == log.records.filter(record => end_of(small, record) <= start or record.offset >= start + 32)
}

test "a record that holds a fragment made for that very offset isn't taken apart" {
  format = Format { block_size: 64 }
  var forger = Writer.new(format, 11), forged = List<u8>()
  _ = forger.append(edit forged, "forged")
  var log = write_all(format, [forged])
  expect sort_events(events_of(Reader.new(format, 11), log.bytes)).records == []
  expect sort_events(events_of(Reader.for_range(format, 11), log.bytes)).records == []

  log.bytes[0] ^= 1
  expect read_log(format, log.bytes).records == []
}

test "a log that can't be cut can be resumed at the next boundary" {
  log = write_sizes(small, [3, 52])
  size = each(15..110)
  var writer = Writer.new(small, small.next_boundary(size))
  var bytes = resized(log.bytes[..size], writer.position)
  added = Record { offset: writer.append(edit bytes, "new"), bytes: copy "new".bytes }
  found = read_log(small, bytes)
  expect found.records == [log.records[0], added]
  expect found.skips.map(skip => (skip.start, skip.end)) == [(14, added.offset)]
}
