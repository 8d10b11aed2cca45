import runtime
import sim
import tasks
import ./helpers {
  Found, Unreadable, clean_end, copy_some, ending_past, events_of, read_log, small, sort_events,
  write_sizes,
}
import ./samples { one_two_three }

test "recovery passes on each record and skipped range" {
  var log = write_sizes(small, [3, 52, 3]), records = List<Record>(), skips = List<Skip>()
  log.bytes[50] ^= 1
  limit = each(1..=125)
  ending = recover(
    small,
    (offset, edit into) => copy_some(log.bytes, limit, offset, edit into),
    record => records.push(record),
    skip => skips.push(skip),
  )

  expect records == [log.records[0], log.records[2]]
  expect skips.map(skip => "{skip}") == ["skipped bytes 14..110 (bad_checksum)"]
  expect ending == clean_end(124)
}

test "a range that ends before the last record has no ending" {
  log = write_sizes(small, [3, 52, 3])
  limit = each(1, 5, 200)
  var reader = Reader.for_range(small, 1, 20), records = List<Record>()
  ending = drain(
    edit reader,
    (offset, edit into) => copy_some(log.bytes, limit, offset, edit into),
    record => records.push(record),
    _ => {},
  )

  expect records == [log.records[1]] and ending is none
}

test "drain passes on what a reader reports, whatever the cause of a skip" {
  var log =
    write_sizes(small, [40]).bytes[..32] + write_sizes(small, [21, 3, 52, 3, 30]).bytes[32..]
  log[each(0..log.size)] ^= 1
  var reader = Reader.new(small, each(0, 1, 64)), records = List<Record>(), skips = List<Skip>()
  expected = sort_events(events_of(reader, log))
  ending = drain(
    edit reader,
    (offset, edit into) => copy_some(log, 7, offset, edit into),
    record => records.push(record),
    skip => skips.push(skip),
  )

  expect Found { records, skips, ending } == expected
}

// If it were, the caller would cut off whatever couldn't be read.
test "a failed read isn't taken for the log's end" {
  log = write_sizes(small, [3, 52, 3])
  bad_offset = each(0, 14, 50, 124)
  expect recover(
    small,
    (offset, edit into) => {
      if offset == bad_offset { fail Unreadable { offset } }
      copy_some(log.bytes, 2, offset, edit into)
    },
    _ => {},
    _ => {},
  ) fails Unreadable { offset: bad_offset }
}

type Call = recover | find_ending | read_backward

fn Call.make(self, read_at: fn(Size, edit [u8]) -> Int) {
  match self {
    :recover => _ = recover(Format {}, read_at, _ => {}, _ => {})
    :find_ending => _ = find_ending(Format {}, 44, read_at)
    :read_backward => read_backward(Format {}, 44, read_at, _ => :go_on, _ => {})
  }
}

test "a read_at whose count is outside its buffer panics" {
  (call, is_negative) = (each(Call.all), each(false, true))
  sim.allow_panics(1)
  expect tasks.isolated(() => {
    call.make((_, edit into) => if is_negative { -1 } else { into.size + 1 })
  }) fails tasks.StopReport { .. }

  expect runtime.last_stop()?.message == "read_at returns how many bytes it copied"
}

test "recovery refuses a log with another id, or whose only block is ruined" {
  var log = one_two_three(), skips = List<Skip>()
  format = Format { log_id: each(0, 1) }
  if format.log_id == 0 { log[0] ^= u8(1 << each(0..8)) }
  expect recover(
    format,
    (offset, edit into) => copy_some(log, 7, offset, edit into),
    _ => panic("it has no record"),
    skip => skips.push(skip),
  ) fails Unrecognized {}
  expect skips == [Skip { start: 0, end: 44, cause: :bad_header }]
}

test "a callback's failure isn't taken for a refusal" {
  expect recover(
    Format { log_id: 1 },
    (offset, edit into) => copy_some(one_two_three(), 7, offset, edit into),
    _ => {},
    skip => fail Unreadable { offset: skip.end },
  ) fails Unreadable { offset: 44 }
}

test "a caller who's sure of a refused file can go on, and cuts nothing" {
  format = Format {}
  var ruined = one_two_three()
  ruined[0] ^= 1
  ending = recover(
    format,
    (at, edit into) => copy_some(ruined, 7, at, edit into),
    _ => {},
    _ => {},
  ) catch Unrecognized(_) {
    ending_past(format, ruined.size)
  }

  var log = copy ruined, writer = Writer.new(format, ending.resume_at)
  log.grow_to(ending.resume_at, 0)
  expect writer.append(edit log, "four") == 32_768 and log[..44] == ruined
  expect read_log(format, log) == Found {
    records: [Record { offset: 32_768, bytes: "four".bytes }],
    skips: [Skip { start: 0, end: 32_768, cause: :bad_header }],
    ending: clean_end(32_783),
  }
}
