import ./helpers { clean_end, copy_some, small, write_sizes }

type Unreadable { offset: Int }

test "recovery passes on each record and skipped range" {
  var log = write_sizes(small, [3, 52, 3]), records = List<Record>(), skips = List<Skip>()
  log.bytes[50] ^= 1
  limit = each(1..=125)
  ending = recover(
    small,
    (offset, edit into) => copy_some(log.bytes, limit, offset, edit into),
    record => records.push(record),
    skip => skips.push(skip),
  )

  expect records == [log.records[0], log.records[2]]
  expect skips.map(skip => "{skip}") == ["skipped bytes 14..110 (bad_checksum)"]
  expect ending == clean_end(124)
}

test "a range that ends before the last record has no ending" {
  log = write_sizes(small, [3, 52, 3])
  limit = each(1, 5, 200)
  var reader = Reader.for_range(small, 1, 20), records = List<Record>()
  ending = drain(
    edit reader,
    (offset, edit into) => copy_some(log.bytes, limit, offset, edit into),
    record => records.push(record),
    _ => {},
  )

  expect records == [log.records[1]] and ending is none
}

// If it were, the caller would cut off whatever couldn't be read.
test "a failed read isn't taken for the log's end" {
  expect recover(
    small,
    (offset, edit _into) => fail Unreadable { offset },
    _ => {},
    _ => {},
  ) fails Unreadable { offset: 0 }
}
