import ./helpers { Found, clean_end, copy_some, events_of, small, sort_events, write_sizes }

type Unreadable { offset: Int }

test "recovery passes on each record and skipped range" {
  var log = write_sizes(small, [3, 52, 3]), records = List<Record>(), skips = List<Skip>()
  log.bytes[50] ^= 1
  limit = each(1..=125)
  ending = recover(
    small,
    (offset, edit into) => copy_some(log.bytes, limit, offset, edit into),
    record => records.push(record),
    skip => skips.push(skip),
  )

  expect records == [log.records[0], log.records[2]]
  expect skips.map(skip => "{skip}") == ["skipped bytes 14..110 (bad_checksum)"]
  expect ending == clean_end(124)
}

test "a range that ends before the last record has no ending" {
  log = write_sizes(small, [3, 52, 3])
  limit = each(1, 5, 200)
  var reader = Reader.for_range(small, 1, 20), records = List<Record>()
  ending = drain(
    edit reader,
    (offset, edit into) => copy_some(log.bytes, limit, offset, edit into),
    record => records.push(record),
    _ => {},
  )

  expect records == [log.records[1]] and ending is none
}

test "drain passes on what a reader reports, whatever the cause of a skip" {
  var log =
    write_sizes(small, [40]).bytes[..32] + write_sizes(small, [21, 3, 52, 3, 30]).bytes[32..]
  log[each(0..log.size)] ^= 1
  var reader = Reader.new(small, each(0, 1, 64)), records = List<Record>(), skips = List<Skip>()
  expected = sort_events(events_of(reader, log))
  ending = drain(
    edit reader,
    (offset, edit into) => copy_some(log, 7, offset, edit into),
    record => records.push(record),
    skip => skips.push(skip),
  )

  expect Found { records, skips, ending } == expected
}

// If it were, the caller would cut off whatever couldn't be read.
test "a failed read isn't taken for the log's end" {
  log = write_sizes(small, [3, 52, 3])
  bad_offset = each(0, 14, 50, 124)
  expect recover(
    small,
    (offset, edit into) => {
      if offset == bad_offset { fail Unreadable { offset } }
      copy_some(log.bytes, 2, offset, edit into)
    },
    _ => {},
    _ => {},
  ) fails Unreadable { offset: bad_offset }
}
