// Finishes blocks, and reads the logs that have filler.

import ./header { filler_header }
import ./helpers {
  appended, backward, clean_end, ending_of, events_of, finished, read_log, record, refusal, skip,
  small, write_all, write_sizes,
}
import ./recordlog { Ending, Event, Format, Reader, Writer }
import ./samples { one_two_three }

// The log gives just these events and this ending, both forward and from its end.
fn expect_to_read(format: Format, log: [u8], events: List<Event>, ending: Ending) {
  expect events_of(Reader.new(format), log, each(7, 1 << 16)) == events + [:end_of_log(ending)]
  expect backward(format, log) == events.reversed()
  expect ending_of(format, log) == ending
}

const first_three: List<Event> = [record(0, "one"), record(14, "two"), record(28, "three")]

fn with_four() -> List<u8> {
  appended(Format {}, finished(Format {}, one_two_three()), "four")
}

// In small blocks, the records are at 0, 14 and 128, and the filler is from 113 to 128.
fn with_filler() -> List<u8> {
  log = write_all(small, ["one".bytes, List.filled(55, u8('x'))]).bytes
  expect log.size == 113
  appended(small, finished(small, log), "two")
}

test "a log ends after its finished block, and is resumed there" {
  log = finished(Format {}, one_two_three())
  expect log.size == 44 + 32_724 and log[..44] == one_two_three()
  expect_to_read(Format {}, log, first_three, clean_end(32_768))
  expect_to_read(Format {}, with_four(), first_three + [record(32_768, "four")], clean_end(32_783))
  expect with_four().size == 32_783
}

test "finishing a block adds nothing at a boundary" {
  var writer = Writer.new(small), log = List<u8>()
  writer.finish_block(edit log)
  expect log.size == writer.position == 0

  _ = writer.append(edit log, "one")
  for _ in 0..2 {
    writer.finish_block(edit log)
    expect log.size == writer.position == 14 + 18
  }

  expect writer.append(edit log, "") == 32 and log.size == 43
  expect_to_read(small, log, [record(0, "one"), record(32, "")], clean_end(43))
}

test "a block can be finished however little room it has" {
  (size, added) = each((9, 12), (10, 11), (20, 1), (21, 0))
  written = write_sizes(small, [size])
  log = finished(small, written.bytes)
  expect log.size == written.bytes.size + added
  expect_to_read(small, log, [:record(written.records[0])], clean_end(32))
}

test "a block of any size can be finished" {
  format = Format { block_size: 16 << each(0..=12), log_id: 7 }
  written = write_sizes(format, [each(0, max(format.block_size - 23, 1), format.block_size)])
  log = finished(format, written.bytes)
  expect log.size == written.bytes.size.round_up(format.block_size)
  expect_to_read(format, log, [:record(written.records[0])], clean_end(log.size))
}

test "a range has no skip for filler, even if it starts or ends there" {
  log = with_filler()
  cut = each(113..=128)
  expect events_of(Reader.for_range(small, 0, 20), log)
    == [record(0, "one"), record(14, "x".repeat(55)), :end_of_range]
  expect events_of(Reader.for_range(small, 20, cut), log) == [:end_of_range]
  expect events_of(Reader.for_range(small, cut, 142), log)
    == [record(128, "two"), :end_of_log(clean_end(142))]
}

test "a reader only skips filler if it isn't given the start of that block" {
  offset = each(96..128)
  skipped = if offset == 96 {
    skip(96, 113, :missing_start)
  } else {
    skip(offset, 128, :partial_block)
  }

  expect events_of(Reader.new(small, offset), with_filler())
    == [skipped, record(128, "two"), :end_of_log(clean_end(142))]
}

test "a torn or ruined write after a finished block leaves that block alone" {
  var log = with_four()
  torn = Ending { resume_at: 32_768, unfinished_size: 7 }
  expect_to_read(Format {}, log[..32_775], first_three, torn)

  log[32_768..].fill(255)
  events = first_three + [skip(32_768, 32_783, :bad_header)]
  expect_to_read(Format {}, log, events, clean_end(65_536))

  log[32_768..].fill(0)
  expect_to_read(Format {}, log, first_three, Ending { resume_at: 32_768, unfinished_size: 15 })
}

test "ruining the sector where the next record starts loses no record of a finished block" {
  format = Format {}
  synced = write_sizes(format, List.filled(36, 100))
  is_finished = each(false, true)
  before = if is_finished { finished(format, synced.bytes) } else { synced.bytes }
  var log = appended(format, before, List.filled(5000, u8('x')))
  sector = before.size - before.size % 4096
  log[sector..sector + 4096].fill(each(0, 255))
  expect read_log(format, log).records == if is_finished { synced.records } else { [] }
}

test "filler that's cut short still finishes its block, once its header is there" {
  size = each(113..=128)
  ending = if size < 124 {
    Ending { resume_at: 113, unfinished_size: size - 113 }
  } else {
    clean_end(128)
  }

  events = [record(0, "one"), record(14, "x".repeat(55))]
  expect_to_read(small, with_filler()[..size], events, ending)
}

test "damage to filler costs no record, and is only reported if it's in the header" {
  var log = with_filler()
  at = each(113..128)
  log[at] ^= u8(1 << each(0..8))
  var events: List<Event> = [record(0, "one"), record(14, "x".repeat(55)), record(128, "two")]
  if at < 124 { events.insert(2, skip(113, 128, :bad_header)) }
  expect_to_read(small, log, events, clean_end(142))
}

test "a skip only includes filler if there's damage on both sides" {
  var log = with_filler()
  log[112] ^= 1
  events = [record(0, "one"), skip(14, 113, :bad_checksum), record(128, "two")]
  expect_to_read(small, log, events, clean_end(142))

  log[128] ^= 1
  expect_to_read(small, log, [record(0, "one"), skip(14, 142, :bad_checksum)], clean_end(160))
}

test "filler from another place or another log doesn't hide the record that it's written over" {
  var log = write_sizes(small, [3, 7])
  (format, offset) = each((small, 46), (Format { ..small, log_id: 1 }, 14))
  log.bytes[14..].copy_from(finished(format, List.filled(offset, u8(0)))[offset..])
  events = [Event.record(log.records[0]), skip(14, 32, :bad_header)]
  expect_to_read(small, log.bytes, events, clean_end(32))
}

test "filler at the start of a block is damage, since no writer puts it there" {
  log = concat([filler_header(small, 0), List.filled(21, u8(0))])
  expect events_of(Reader.new(small), log) == refusal(32)
}
