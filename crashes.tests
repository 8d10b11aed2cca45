// Crashes and resumes one log many times. What to expect comes from the records that were written
// and the bytes that each crash changed.

import random
import ./helpers {
  Written, copy_some, ending_past, read_log, small, sort_events, write_all, write_sizes,
}
import ./recordlog { Ending, Event, Format, Reader, Record, Unrecognized, Writer }
import ./samples { Sample, end_of, random_record, resized, write_some }

const rounds = 8

fn random_format(edit rng: random.Rng) -> Format { Format { block_size: 16 << rng.below(6) } }

// Returns the log with a few more records, or with none.
fn append_some(edit rng: random.Rng, format: Format, log: [u8]) -> Written {
  contents = List.filled_by(rng.below(5), _ => random_record(edit rng, format))
  write_some(edit rng, format, log, contents)
}

// A kill leaves only the start of what was written from `start` on.
fn killed(edit rng: random.Rng, log: [u8], start: Size) -> List<u8> {
  copy log[..start + rng.below(log.size - start + 1)]
}

// A power cut may also leave zeros or junk in any part of that.
fn after_power_cut(edit rng: random.Rng, log: [u8], start: Size) -> List<u8> {
  var left = if rng.below(2) == 0 { copy log } else { killed(edit rng, log, start) }
  from = start + rng.below(left.size - start + 1)
  to = from + rng.below(left.size - from + 1)
  match rng.below(4) {
    0 => left[from..].fill(0)
    1 => left[from..to].fill(0)
    2 => for edit byte in left[from..to] { byte = u8(rng.below(256)) }
    else => {}
  }

  left
}

fn recovered(edit rng: random.Rng, format: Format, log: [u8]) -> (List<Record>, Ending) {
  var records = List<Record>()
  ending = recordlog.recover(
    format,
    (offset, edit into) => copy_some(log, 1 + rng.below(100), offset, edit into),
    record => records.push(record),
    _ => {},
  ) catch Unrecognized(_) {
    ending_past(format, log.size)
  }

  (records, ending)
}

test "a record that survives one crash survives all the later ones" (seed: u64) {
  var rng = random.new(seed), log = List<u8>(), survivors = List<Record>()
  var good_headers = List<Int>()  // The offsets of those that start a block.
  format = random_format(edit rng)
  for _ in 0..rounds {
    written = append_some(edit rng, format, log)
    sample = Sample { format, written, damaged: after_power_cut(edit rng, written.bytes, log.size) }
    survivors += written.records.filter(record => sample.is_intact(record))

    // The earlier rounds' headers may be ruined, so only this round's can be compared.
    for at in format.next_boundary(log.size)..written.bytes.size by format.block_size {
      if sample.is_unchanged(at, at + 11) { good_headers.push(at) }
    }

    is_trivial = sample.damaged.size < 11 or sample.damaged.all(byte => byte == 0)
    expect read_log(format, sample.damaged).is_refused
      == (good_headers.is_empty() and not is_trivial)

    (records, ending) = recovered(edit rng, format, sample.damaged)
    expect records == survivors
    expect survivors.all(record => end_of(format, record) <= ending.resume_at)
    log = resized(sample.damaged, ending.resume_at)
    good_headers.retain(at => at < log.size)
  }
}

test "a crash after a finished block never cuts into that block" (seed: u64) {
  var rng = random.new(seed)
  format = random_format(edit rng)
  var synced = append_some(edit rng, format, []), writer = Writer.new(format, synced.bytes.size)
  writer.finish_block(edit synced.bytes)

  var log = copy synced.bytes
  for _ in 0..rounds {
    log = after_power_cut(edit rng, append_some(edit rng, format, log).bytes, synced.bytes.size)
    (records, ending) = recovered(edit rng, format, log)
    expect records.first_items(synced.records.size) == synced.records
    expect ending.resume_at >= synced.bytes.size
    log = resized(log, ending.resume_at)
  }
}

test "zeros that were kept as damage are cut next time, if nothing was appended after them" {
  var log = write_sizes(small, [3, 52])
  log.bytes[32..64].fill(0)
  expect read_log(small, log.bytes[..70]).ending == Ending { resume_at: 64, unfinished_size: 6 }
  expect read_log(small, log.bytes[..64]).ending == Ending { resume_at: 14, unfinished_size: 50 }
}

// Gives a reader what the log has gained, without closing it, and returns what it then reports.
fn catch_up(edit reader: Reader, log: [u8]) -> List<Event> {
  var events = List<Event>()
  loop {
    match reader.next() {
      :needs_bytes(at) if at < log.size => reader.push(at, log[at..])
      :needs_bytes(_) => return events
      :end_of_log(_) | :end_of_range | :unrecognized => panic("the log is still open")
      event => events.push(event)
    }
  }
}

test "a growing log can be followed through kills, by a new reader after each cut" (seed: u64) {
  var rng = random.new(seed), log = List<u8>()
  var survivors = List<Record>(), followed = List<Record>()
  format = random_format(edit rng)
  for _ in 0..rounds {
    written = append_some(edit rng, format, log)
    sample = Sample { format, written, damaged: killed(edit rng, written.bytes, log.size) }
    survivors += written.records.filter(record => sample.is_intact(record))

    var follower = Reader.for_range(format, followed.last().map(last => last.offset + 1) else 0)
    followed += sort_events(catch_up(edit follower, log)).records
    followed += sort_events(catch_up(edit follower, sample.damaged)).records
    expect followed == survivors
    log = resized(sample.damaged, recovered(edit rng, format, sample.damaged).1.resume_at)
  }
}

test "one reader can follow a log through kills, if the writer never cuts it" (seed: u64) {
  var rng = random.new(seed), log = List<u8>()
  var survivors = List<Record>(), followed = List<Record>()
  format = random_format(edit rng)
  var follower = Reader.new(format)
  for _ in 0..rounds {
    written = append_some(edit rng, format, log)
    left = killed(edit rng, written.bytes, log.size)
    followed += sort_events(catch_up(edit follower, left)).records

    // The zeros complete a torn record if they're all that it lacked.
    log = resized(left, format.next_boundary(left.size))
    sample = Sample { format, written, damaged: log }
    survivors += written.records.filter(record => sample.is_intact(record))
    followed += sort_events(catch_up(edit follower, log)).records
    expect followed == survivors
  }
}

// This is the limit that README.md gives. The writer cuts the torn record at 14, and adds records
// at 14, 32 and 46. The reader still has the torn bytes in place of the first of those.
test "a reader that's kept after a cut reports what was written over its bytes as skipped" {
  var follower = Reader.new(small)
  torn = write_sizes(small, [3, 52])
  expect catch_up(edit follower, torn.bytes[..each(15..=32)]) == [:record(torn.records[0])]

  resumed = write_sizes(small, [3, 3, 3, 3])
  found = sort_events(catch_up(edit follower, resumed.bytes))
  expect found.records == resumed.records[2..]
  expect found.skips.map(skip => (skip.start, skip.end)) == [(14, 32)]
}

// The torn record only lacks zeros, and the resumed log has padding in their place.
test "a reader that's kept after a cut may deliver the record that was cut off" {
  var follower = Reader.new(small)
  torn = write_all(small, [List.filled(21, u8(0))])
  expect catch_up(edit follower, torn.bytes[..25]) == []

  resumed = write_sizes(small, [10, 3])
  expect catch_up(edit follower, resumed.bytes)
    == [:record(torn.records[0]), :record(resumed.records[1])]
}
