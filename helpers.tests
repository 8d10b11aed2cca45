// Builds and reads logs in memory, for the other tests.

import ./recordlog { Ending, Event, Format, Reader, Record, Skip, Writer }

// A block holds one header and 21 more bytes.
pub const small = Format { block_size: 32 }

pub data Written {
  bytes: List<u8>,
  records: List<Record>,
  finished_at: List<Size> = [],  // The writer's position each time that it finished a block.
}

pub fn write_all(format: Format, contents: [List<u8>]) -> Written {
  var writer = Writer.new(format), bytes = List<u8>()
  records =
    contents.map(record => Record { offset: writer.append(edit bytes, record), bytes: record })
  Written { bytes, records }
}

// Writes a record of each size. Their bytes aren't zero, and differ from one record to the next.
pub fn write_sizes(format: Format, sizes: [Int]) -> Written {
  var contents = List<List<u8>>()
  for index, size in sizes {
    contents.push(List.filled_by(size, at => u8((index * 37 + at) % 255 + 1)))
  }

  write_all(format, contents)
}

// Runs a reader to its end, and returns all of its events but the requests for bytes.
pub fn events_of(take reader: Reader, log: [u8], chunk_size: Size = 1 << 16) -> List<Event> {
  var running = reader, events = List<Event>()
  loop {
    event = running.next()
    if event is :needs_bytes(at) {
      if at < log.size {
        running.push(at, log[at..].first_items(chunk_size))
      } else {
        running.close()
      }

      continue
    }

    events.push(event)
    if event is not :record(_) | :skipped(_) { return events }
  }
}

pub data Found {
  records: List<Record>,
  skips: List<Skip>,
  ending: Ending?,
  is_refused: Bool = false,
}

pub fn sort_events(events: [Event]) -> Found {
  Found {
    records: events.filter_map(event => if event is :record(record) { record } else { none }),
    skips: events.filter_map(event => if event is :skipped(skip) { skip } else { none }),
    ending: if events.last() is some(:end_of_log(ending)) { ending } else { none },
    is_refused: events.last() is some(:unrecognized),
  }
}

pub fn read_log(format: Format, log: [u8]) -> Found {
  sort_events(events_of(Reader.new(format), log))
}

// A failure of the caller's own.
pub data Unreadable { offset: Int }

// Acts as a `read_at` that copies at most `limit` bytes at a time, as a pipe might.
pub fn copy_some(log: [u8], limit: Size, offset: Size, edit into: [u8]) -> Int {
  if offset >= log.size { return 0 }
  bytes = log[offset..].first_items(min(limit, into.size))
  into[..bytes.size].copy_from(bytes)
  bytes.size
}

pub fn clean_end(resume_at: Size) -> Ending { Ending { resume_at, unfinished_size: 0 } }

// How README.md goes on from a refusal.
pub fn ending_past(format: Format, size: Size) -> Ending { clean_end(format.next_boundary(size)) }

// The reader's ending, or where a caller who's sure of a refused file goes on.
pub fn where_to_resume(format: Format, log: [u8]) -> Ending {
  found = read_log(format, log)
  if found.is_refused { return ending_past(format, log.size) }
  found.ending else panic("a whole log has an ending")
}

// A file whose first `size` bytes are a log. It keeps track of what's read.
pub data Source {
  file: List<u8>,
  size: Size,
  limit: Size = Size.largest(),  // The most that one read gives.
  earliest: Size = Size.largest(),
  total: Int = 0,
}

pub fn Source.new(file: [u8]) -> Source { Source { file, size: file.size } }

pub fn Source.log(self) -> [u8] { @file[..@size] }

pub fn Source.read_at(edit self, offset: Size, edit into: [u8]) -> Int {
  if into.is_empty() or offset + into.size > @size { panic("a read is of bytes within the size") }

  count = copy_some(@file, @limit, offset, edit into)
  @earliest = min(@earliest, offset)
  @total += count
  count
}
