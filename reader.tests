import codec
import ./helpers {
  Found, clean_end, events_of, read_log, record, refusal, skip, small, small_with_id, sort_events,
  write_all, write_sizes,
}
import ./recordlog { Writer }
import ./samples { one_two_three }

type ChunkSize = Int where 1 <= it <= 100

test "records read back, in chunks of any size" (contents: List<List<u8>>, chunk_size: ChunkSize) {
  format = Format { block_size: each(16, 32, 32_768) }
  log = write_all(format, contents)
  expect sort_events(events_of(Reader.new(format), log.bytes, chunk_size))
    == Found { records: log.records, skips: [], ending: clean_end(log.bytes.size) }
}

test "records around the size of a real block read back" {
  format = Format { block_size: each(32_768, 65_536) }
  log = write_sizes(format, [format.block_size - each(0, 10, 11, 12, 22, 23), 0, 200_000, 1])
  expect read_log(format, log.bytes)
    == Found { records: log.records, skips: [], ending: clean_end(log.bytes.size) }
}

test "a record is delivered as soon as its last byte arrives" {
  log = write_sizes(small, [3, 30])
  var reader = Reader.new(small)
  reader.push(0, log.bytes[..13])
  expect reader.next() == :needs_bytes(13)
  reader.push(13, log.bytes[13..20])
  reader.push(20, log.bytes[20..])
  expect reader.next() == :record(log.records[0])
  expect reader.next() == :record(log.records[1])
  expect reader.next() == :needs_bytes(log.bytes.size)
}

test "the ending is repeated for as long as it's asked for" {
  var reader = Reader.new(small)
  reader.push(0, "torn")
  reader.close()
  for _ in 0..2 {
    expect reader.next() == :end_of_log(Ending { resume_at: 0, unfinished_size: 4 })
  }
}

// The records are at 0, 14 and 32, and the second is followed by padding.
test "a damaged payload costs only its own record" {
  var log = write_sizes(small, [3, 3, 3])
  log.bytes[12] ^= 1
  found = read_log(small, log.bytes)
  expect found.records == log.records[1..]
  expect found.skips == [Skip { start: 0, end: 14, cause: :bad_checksum }]
}

test "any flipped bit in a payload is noticed" {
  var log = one_two_three()
  log[each(25..28)] ^= u8(1 << each(0..8))
  expect events_of(Reader.new(Format {}), log) == [
    record(0, "one"),
    skip(14, 28, :bad_checksum),
    record(28, "three"),
    :end_of_log(clean_end(44)),
  ]
}

test "a damaged header costs the rest of its block" {
  var log = write_sizes(small, [3, 3, 3])
  log.bytes[each(0..11)] ^= 1
  found = read_log(small, log.bytes)
  expect found.records == log.records[2..]
  expect found.skips == [Skip { start: 0, end: 32, cause: :bad_header }]
}

test "a ruined block in a long record is skipped with the rest of that record" {
  var log = write_sizes(small, [3, 52, 3])
  log.bytes[32..64].fill(each(0, 255))
  found = read_log(small, log.bytes)
  expect found.records == [log.records[0], log.records[2]]
  expect found.skips == [Skip { start: 14, end: 110, cause: :bad_header }]
}

test "a write that's cut short is unfinished, and not damage" {
  log = write_sizes(small, [3, 52])
  size = each(15..110)
  ending = Ending { resume_at: 14, unfinished_size: size - 14 }
  expect read_log(small, log.bytes[..size])
    == Found { records: log.records[..1], skips: [], ending }
}

test "zeros where the final write should be are an unfinished write" {
  var log = write_sizes(small, [3, 52])
  log.bytes[each(14, 32, 64, 96)..].fill(0)
  ending = Ending { resume_at: 14, unfinished_size: 96 }
  expect read_log(small, log.bytes) == Found { records: log.records[..1], skips: [], ending }
}

test "a wiped block before an unfinished write is still damage" {
  var log = write_sizes(small, [21, 21, 21])
  log.bytes[32..64].fill(0)
  found = read_log(small, log.bytes[..each(70, 90)])
  expect found.skips == [Skip { start: 32, end: 64, cause: :bad_header }]
  expect found.ending?.resume_at == 64
}

test "a damaged size in the last header isn't taken for an unfinished write" {
  var log = write_sizes(small, [3])
  log.bytes[8] = 20
  expect events_of(Reader.new(small), log.bytes) == refusal(14)

  log = write_sizes(small, [3, 3])
  log.bytes[14 + 8] = 6
  expect read_log(small, log.bytes) == Found {
    records: log.records[..1],
    skips: [Skip { start: 14, end: 28, cause: :bad_header }],
    ending: clean_end(32),
  }
}

test "a record that's abandoned for another is skipped" {
  bytes = write_sizes(small, [40]).bytes[..32] + write_sizes(small, [21, 3]).bytes[32..]
  found = read_log(small, bytes)
  expect found.records.map(record => record.offset) == [32]
  expect found.skips == [Skip { start: 0, end: 32, cause: :missing_end }]
}

test "to a reader with another format, the whole log is damage, and is refused" {
  log = write_sizes(small, [3, 52, 3])
  format = each(Format { ..small, log_id: 1 }, Format { block_size: 64 })
  expect events_of(Reader.new(format), log.bytes) == refusal(124)
}

test "with too small a block size, the end of a good record isn't taken for an unfinished write" {
  log = write_all(Format {}, [List.filled(4090, u8('x'))])
  format = Format { block_size: 4096 }
  reader = if each(false, true) { Reader.new(format) } else { Reader.for_range(format, 0, 100) }
  expect events_of(reader, log.bytes) == refusal(4101)
  expect events_of(Reader.for_range(format, 100, 4101), log.bytes)
    == [:skipped(Skip { start: 100, end: 4101, cause: :unreadable_start }), :end_of_range]
}

// Its headers' checksums cover no version, and its records' are CRC-32Cs.
test "a log in the first version of the format is refused" {
  hex = [
    "873644b8839206e3090001313233343536373839ebcdd6d63043d0c101000261",
    "2c1bedeb3629a2e201000462070e983fd2ee56c8090002303132333435363738",
    "1b99c0a93eabc8c80a0004396162636465666768690000000000000000000000",
    "b7874f4100000000000001",
  ].join("")
  log = codec.from_hex(hex) else panic("it's hex")
  size = each(11..=log.size)
  expect events_of(Reader.new(small_with_id), log[..size]) == refusal(size)
}

test "a refusal is repeated for as long as it's asked for" {
  var reader = Reader.new(small)
  reader.push(0, "These are my notes, not a log, or so I hope.")
  reader.close()
  expect reader.next() == :skipped(Skip { start: 0, end: 44, cause: :bad_header })
  for _ in 0..2 { expect reader.next() == :unrecognized }
}

test "what a crash in a log's first write leaves is unfinished, and isn't refused" {
  log = one_two_three()
  file = if each(false, true) { List.filled(100, u8(0)) } else { log[..each(0, 5, 10, 11, 12)] }
  expect events_of(Reader.new(Format {}), file)
    == [:end_of_log(Ending { resume_at: 0, unfinished_size: file.size })]
}

test "one good header is enough to recognize a log, even if it starts no record" {
  var log = write_sizes(small, [30]).bytes
  log[..32].fill(255)
  log[51] ^= each(0, 1)
  expect events_of(Reader.new(small), log)
    == [:skipped(Skip { start: 0, end: 52, cause: :bad_header }), :end_of_log(clean_end(52))]

  size = each(43..52)
  expect events_of(Reader.new(small), log[..size]) == [
    :skipped(Skip { start: 0, end: 32, cause: :bad_header }),
    :end_of_log(Ending { resume_at: 32, unfinished_size: size - 32 }),
  ]
}

// The records are at 0, 14 and 110.
test "a reader that starts in the middle of a block or a record says what it passed over" {
  log = write_sizes(small, [3, 52, 3])
  offset = each(1..=96)
  cause = if offset % 32 == 0 { Cause.missing_start } else { Cause.partial_block }
  skips = [Skip { start: offset, end: 110, cause }]
  expect sort_events(events_of(Reader.new(small, offset), log.bytes, each(1, 200)))
    == Found { records: log.records[2..], skips, ending: clean_end(124) }
}

// Resuming after these bytes, with zeros up to the next boundary, would complete the second record.
test "a reader that sees no record start doesn't say where to resume" {
  log = write_all(small, [[1], List.filled(40, u8(0))])
  offset = each(1..80)
  cause = if offset % 32 == 0 and offset < 64 { Cause.missing_start } else { Cause.partial_block }
  expect events_of(Reader.new(small, offset), log.bytes[..80])
    == [:skipped(Skip { start: offset, end: 80, cause }), :end_of_range]
}

test "a range has the records that start in it" {
  log = write_sizes(small, [3, 52, 0, 3])
  start = each(0, 1, 14, 15, 32, 96, 110, 111, 128, 142, 500)
  end = start + each(0, 1, 14, 96, 500)
  found = sort_events(events_of(Reader.for_range(small, start, end), log.bytes))
  expect found.records == log.records.filter(record => start <= record.offset < end)
  expect found.skips == []
}

test "a reader of a range says what it skipped before its first record" {
  var log = write_sizes(small, [21, 21, 21, 21])
  log.bytes[32..64].fill(each(0, 255))
  found = sort_events(events_of(Reader.for_range(small, 32, each(64, 96)), log.bytes))
  expect found.skips == [Skip { start: 32, end: 64, cause: :unreadable_start }]
}

test "a reader of a range that starts with a torn fragment skips it" {
  log = write_sizes(small, [3, 52])
  size = each(15..32)
  expect events_of(Reader.for_range(small, each(1, 14)), log.bytes[..size])
    == [:skipped(Skip { start: 14, end: size, cause: :unreadable_start }), :end_of_range]
}

test "a reader of a range asks for no more of the log than it needs" {
  log = write_sizes(small, [3, 200, 3])
  var reader = Reader.for_range(small, 40, 90)
  expect reader.next() == :needs_bytes(32)
  reader.push(32, log.bytes[32..96])
  for _ in 0..2 { expect reader.next() == :end_of_range }
}

// Each log is written from one block before `boundary`, and its second record crosses that.
test "records read back far into a log" {
  boundary = each(1 << 31, 1 << 32, 1 << 48, (1 << 56) - (1 << 20))
  start = boundary - 32
  var writer = Writer.new(small, start), bytes = List<u8>()
  records = [3, 20, 3].map(size => {
    contents = List.filled(size, u8(size))
    Record { offset: writer.append(edit bytes, contents), bytes: contents }
  })

  var reader = if each(false, true) {
    Reader.new(small, start)
  } else {
    Reader.for_range(small, start)
  }

  reader.push(start, bytes)
  reader.close()
  for record in records { expect reader.next() == :record(record) }
  expect reader.next() == :end_of_log(clean_end(writer.position))
}

test "one byte that isn't zero makes a wiped last block damage, wherever it is" {
  format = Format { block_size: each(32_768, 65_536) }
  var log = write_sizes(format, [3])
  log.bytes.grow_to(format.block_size, 0)
  log.bytes[each(14, 25, 142, 4110, 30_000, format.block_size - 1)] = 1
  skips = [Skip { start: 14, end: format.block_size, cause: :bad_header }]
  expect read_log(format, log.bytes)
    == Found { records: log.records, skips, ending: clean_end(format.block_size) }
}
