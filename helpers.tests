// Builds and reads logs in memory, for the other tests.

import ./recordlog { Cause, Ending, Event, Format, Reader, Record, Skip, Unrecognized, Writer }

// A block holds one header and 21 more bytes.
pub const small = Format { block_size: 32 }
pub const small_with_id = Format { ..small, log_id: 7 }

pub data Written {
  bytes: List<u8>,
  records: List<Record>,
  finished_at: List<Size> = [],  // The writer's position each time that it finished a block.
}

pub fn write_all(format: Format, contents: [List<u8>]) -> Written {
  var writer = Writer.new(format), bytes = List<u8>()
  records =
    contents.map(record => Record { offset: writer.append(edit bytes, record), bytes: record })
  Written { bytes, records }
}

// Writes a record of each size. Their bytes aren't zero, and differ from one record to the next.
pub fn write_sizes(format: Format, sizes: [Int]) -> Written {
  var contents = List<List<u8>>()
  for index, size in sizes {
    contents.push(List.filled_by(size, at => u8((index * 37 + at) % 255 + 1)))
  }

  write_all(format, contents)
}

pub fn finished(format: Format, log: [u8]) -> List<u8> {
  var writer = Writer.new(format, log.size), bytes = copy log
  writer.finish_block(edit bytes)
  bytes
}

pub fn appended(format: Format, log: [u8], contents: [u8]) -> List<u8> {
  var writer = Writer.new(format, log.size), bytes = copy log
  _ = writer.append(edit bytes, contents)
  bytes
}

// Runs a reader to its end, and returns all of its events but the requests for bytes.
pub fn events_of(take reader: Reader, log: [u8], chunk_size: Size = 1 << 16) -> List<Event> {
  var running = reader, events = List<Event>()
  loop {
    event = running.next()
    if event is :needs_bytes(at) {
      if at < log.size {
        running.push(at, log[at..].first_items(chunk_size))
      } else {
        running.close()
      }

      continue
    }

    events.push(event)
    if event is not :record(_) | :skipped(_) { return events }
  }
}

pub data Found {
  records: List<Record>,
  skips: List<Skip>,
  ending: Ending?,
  is_refused: Bool = false,
}

pub fn sort_events(events: [Event]) -> Found {
  Found {
    records: events.filter_map(event => if event is :record(record) { record } else { none }),
    skips: events.filter_map(event => if event is :skipped(skip) { skip } else { none }),
    ending: if events.last() is some(:end_of_log(ending)) { ending } else { none },
    is_refused: events.last() is some(:unrecognized),
  }
}

pub fn read_log(format: Format, log: [u8]) -> Found {
  sort_events(events_of(Reader.new(format), log))
}

// A failure of the caller's own.
pub data Unreadable { offset: Int }

// Acts as a `read_at` that copies at most `limit` bytes at a time, as a pipe might.
pub fn copy_some(log: [u8], limit: Size, offset: Size, edit into: [u8]) -> Int {
  if offset >= log.size { return 0 }
  bytes = log[offset..].first_items(min(limit, into.size))
  into[..bytes.size].copy_from(bytes)
  bytes.size
}

pub fn record(offset: Size, text: Str) -> Event { :record(Record { offset, bytes: text.bytes }) }

pub fn skip(start: Size, end: Size, cause: Cause) -> Event { :skipped(Skip { start, end, cause }) }

// What a reader from offset 0 reports of an unrecognized file.
pub fn refusal(size: Size) -> List<Event> {
  [:skipped(Skip { start: 0, end: size, cause: :bad_header }), :unrecognized]
}

pub fn clean_end(resume_at: Size) -> Ending { Ending { resume_at, unfinished_size: 0 } }

// How README.md goes on from a refusal.
pub fn ending_past(format: Format, size: Size) -> Ending { clean_end(format.next_boundary(size)) }

// The reader's ending, or where a caller who's sure of a refused file goes on.
pub fn where_to_resume(format: Format, log: [u8]) -> Ending {
  found = read_log(format, log)
  if found.is_refused { return ending_past(format, log.size) }
  found.ending else panic("a whole log has an ending")
}

// A file whose first `size` bytes are a log. It keeps track of what's read.
pub data Source {
  file: List<u8>,
  size: Size,
  limit: Size = Size.largest(),  // The most that one read gives.
  earliest: Size = Size.largest(),
  total: Int = 0,
}

pub fn Source.new(file: [u8]) -> Source { Source { file, size: file.size } }

pub fn Source.log(self) -> [u8] { @file[..@size] }

pub fn Source.read_at(edit self, offset: Size, edit into: [u8]) -> Int {
  if into.is_empty() or offset + into.size > @size { panic("a read is of bytes within the size") }

  count = copy_some(@file, @limit, offset, edit into)
  @earliest = min(@earliest, offset)
  @total += count
  count
}

// Returns none for a refusal.
pub fn Source.ending(edit self, format: Format) -> Ending? {
  recordlog.find_ending(
    format,
    @size,
    (at, edit into) => @read_at(at, edit into),
  ) catch Unrecognized(_) {
    none
  }
}

pub fn ending_of(format: Format, log: [u8]) -> Ending? {
  var source = Source.new(log)
  source.ending(format)
}

// Two callbacks can't edit one list, so they use this port to keep their calls in order.
port Calls {
  add(event: Event)
  all() -> List<Event>
}

type CallList { events: List<Event> = [] }

CallList is Calls {
  fn add(edit self, event: Event) { @events.push(event) }
  fn all(self) -> List<Event> { @events }
}

// Returns all that's passed on, and then any refusal. It stops at the record at `stop_at`.
pub fn Source.backward(
  edit self,
  format: Format,
  before: Size = Size.largest(),
  stop_at: Size? = none,
) -> List<Event> {
  with Calls = CallList {} {
    recordlog.read_backward(
      format,
      @size,
      (at, edit into) => @read_at(at, edit into),
      record => {
        Calls.add(:record(record))
        if record.offset == stop_at { :stop } else { :go_on }
      },
      skip => Calls.add(:skipped(skip)),
      before,
    ) catch Unrecognized(_) {
      Calls.add(:unrecognized)
    }

    Calls.all()
  }
}

pub fn backward(format: Format, log: [u8], before: Size = Size.largest()) -> List<Event> {
  var source = Source.new(log)
  source.backward(format, before)
}
