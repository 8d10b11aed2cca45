// Opens a log from its end. Fragments can only be found from the start of their block, so this goes
// back a chunk of blocks at a time, and reads each chunk forward.

part of recordlog

// Gives the ending or the refusal that `recover` would for a log of `size` bytes, without checking
// its earlier records. It reads nothing more than 64 KiB before the end of the last intact record,
// and holds no record. `read_at` is as for `drain`, and is asked for no byte from `size` on. If it
// gives none before that, this fails with `FileTooShort`.
pub fn find_ending<E>(
  format: Format,
  size: Size,
  read_at: fn(Size, edit [u8]) -> Int fails E,
) -> Ending fails E | Unrecognized | FileTooShort {
  // These are what `recover` claims, and no log has two endings.
  claim every log: List<u8> {
    if succeeds and is_read_from(log, size) { is_the_ending(format, log, result) }
  }

  claim every log: List<u8> {
    if fails Unrecognized and is_read_from(log, size) { is_unrecognized(format, log) }
  }

  claim before fetch(offset, into, _) { 0 < into.size <= size - offset }
  claim fails FileTooShort == fetch returned 0

  var chunk = List.filled(chunk_size, u8(0)), end = size, found: Size? = none
  while end > 0 and found is none {
    invariant end == size or (end < size and end % chunk_size == 0)
    invariant every log: List<u8> {
      if is_read_from(log, size) and found is some(at) { contents.is_settled_at(format, log, at) }
    }

    start = start_of_chunk(end - 1)
    fill(start, edit chunk[..end - start], read_at)
    found = last_record_end(format, start, chunk[..end - start])
    end = start
  }

  // What follows may be a long unfinished write, which is only one if all of its checksums match.
  var reader = Reader.for_ending(format, found else 0)
  loop {
    invariant reader.format == format
    invariant every log: List<u8> {
      if is_read_from(log, size) { reader.is_reading(log) }
    }

    match next_event(edit reader, size, edit chunk, read_at) {
      :skipped(_) => {}
      :end_of_log(ending) => return ending
      :unrecognized => fail Unrecognized {}
      else => panic("this reader delivers no record, and reaches the log's end")
    }
  }
}

// Passes on the records that start before `before`, newest first, until `on_record` says to stop.
// They and the skipped ranges are those of `Reader.for_range(format, 0, before)` in reverse, and it
// refuses a file when that reader would. It has read nothing more than 64 KiB before a record that
// it passes on. `size` and `read_at` are as for `find_ending`. It holds all of an unfinished write
// in memory, unless `before` is at most the ending's `resume_at`.
pub fn read_backward<E>(
  format: Format,
  size: Size,
  read_at: fn(Size, edit [u8]) -> Int fails E,
  on_record: fn(Record) -> Flow fails E,
  on_skip: fn(Skip) fails E,
  before: Size = Size.largest(),
) fails E | Unrecognized | FileTooShort {
  // It passes on the intact records, newest first, and no others. Only a stop leaves any out.
  claim before offer(record, _) {
    every log: List<u8> {
      if is_read_from(log, size) { is_next_newest(record, starting_before(format, log, before)) }
    }
  }

  claim every log: List<u8> {
    if succeeds and not offer returned :stop and is_read_from(log, size) {
      offer.calls.size == starting_before(format, log, before).size
    }
  }

  claim every log: List<u8> {
    if fails Unrecognized and is_read_from(log, size) { is_unrecognized(format, log) }
  }

  claim before offer(_, _) { not offer returned :stop }
  claim before fetch(offset, into, _) {
    0 < into.size <= size - offset and not offer returned :stop
  }

  claim fails FileTooShort == fetch returned 0

  var chunk = List.filled(chunk_size, u8(0)), end = min(before, size)
  proof none_start_past_the_end(format, before, size)
  while end > 0 {
    invariant not offer returned :stop
    invariant every log: List<u8> {
      if is_read_from(log, size) {
        has_left(format, log, before, starting_before(format, log, end))
      }
    }

    start = start_of_chunk(end - 1)
    share = read_range(format, size, start, end, edit chunk, read_at)
    proof splits_at(format, start, end)
    for index, event in reverse share.events {
      invariant not offer returned :stop
      invariant every log: List<u8> {
        if is_read_from(log, size) {
          has_left(
            format,
            log,
            before,
            starting_before(format, log, start) + records_in(share.events[..index]),
          )
        }
      }

      if event is :skipped(skip) { on_skip(skip) }
      if event is :record(record) and offer(record, on_record) is :stop { return }
    }

    if share.is_refused { fail Unrecognized {} }
    end = start
  }
}

// A range's share of the log's records and skips, and whether its reader refuses the file.
data Share { events: List<Event>, is_refused: Bool }

// Reads a range forward. Its reader goes on past `end` only as far as the next record, so no
// stretch is read by more than two of them.
fn read_range<E>(
  format: Format,
  size: Size,
  start: Size,
  end: Size,
  edit chunk: [u8],
  read_at: fn(Size, edit [u8]) -> Int fails E,
) -> Share fails E | FileTooShort {
  require start <= end and chunk.size > 0

  claim every log: List<u8> {
    if succeeds and is_read_from(log, size) {
      records_in(result.events) == contents.in_range(intact_records(format, log), start, end)
        and (not result.is_refused or is_unrecognized(format, log))
    }
  }

  claim before fetch(offset, into, _) { 0 < into.size <= size - offset }
  claim fails FileTooShort == fetch returned 0

  var reader = Reader.for_range(format, start, end), found = List<Event>()
  loop {
    invariant reader.format == format
    invariant every log: List<u8> {
      if is_read_from(log, size) {
        reader.is_reading(log)
          and records_in(found) + reader.remaining(log)
            == contents.in_range(intact_records(format, log), start, end)
      }
    }

    event = next_event(edit reader, size, edit chunk, read_at)
    match event {
      :skipped(Skip { cause: :unreadable_start, .. }) => {}  // An earlier range has these bytes.
      :record(_) | :skipped(_) => found.push(event)
      else => return Share { events: found, is_refused: event is :unrecognized }
    }
  }
}

fn start_of_chunk(offset: Size) -> Size { offset - offset % chunk_size }

// Returns the end of the last fragment that ends a record, intact or not. `blocks` were found at
// `offset`, and only the log's end can have cut the last one short.
fn last_record_end(format: Format, offset: Size, blocks: [u8]) -> Size? {
  claim every log: List<u8> {
    if are_blocks_of(format, log, offset, blocks) and result is some(end) {
      contents.is_settled_at(format, log, end)
    }
  }

  var at = offset, found: Size? = none
  while piece_at(format, at, blocks[at - offset..], true) is some(piece) {
    invariant every log: List<u8> {
      if are_blocks_of(format, log, offset, blocks) {
        (at == offset + blocks.size or contents.can_append_at(format, log, at))
          and if found is some(end) { contents.is_settled_at(format, log, end) }
      }
    }

    proof passes_piece(format, offset, blocks, at, piece)
    at = formats.offset_after(at, piece.size())
    if piece is :fragment(header) and header.kind.ends_record { found = at }
  }

  found
}

// Returns a reader's next event but a request for bytes, from a log of `size` bytes.
fn next_event<E>(
  edit reader: Reader,
  size: Size,
  edit chunk: [u8],
  read_at: fn(Size, edit [u8]) -> Int fails E,
) -> Event fails E | FileTooShort {
  require chunk.size > 0

  claim reader.format == (old reader).format
  claim every log: List<u8> {
    if succeeds and is_read_from(log, size) and (old reader).is_reading(log) {
      reader.is_reading(log)
        and (old reader).remaining(log) == records_in([result]) + reader.remaining(log)
        and (result is :record(_) | :skipped(_) or reader.remaining(log) == [])
        and match result {
          :end_of_log(ending) => is_the_ending(reader.format, log, ending)
          :unrecognized => is_unrecognized(reader.format, log)
          else => true
        }
    }
  }

  claim before fetch(offset, into, _) { 0 < into.size <= size - offset }
  claim fails FileTooShort == fetch returned 0

  loop {
    invariant every log: List<u8> {
      if is_read_from(log, size) and (old reader).is_reading(log) {
        reader.is_reading(log) and reader.remaining(log) == (old reader).remaining(log)
      }
    }

    event = reader.next()
    :needs_bytes(offset) = event else return event
    wanted = (size - offset).clamp(0, chunk.size)
    fill(offset, edit chunk[..wanted], read_at)
    reader.feed(offset, chunk[..wanted])
  }
}

// Reads all of `into` from `offset`, however few bytes each read gives.
fn fill<E>(offset: Size, edit into: [u8], read_at: fn(Size, edit [u8]) -> Int fails E)
    fails E | FileTooShort {
  claim every log: List<u8> {
    if succeeds and has_only_read(log) and into.size > 0 { appears_at(log, into, offset) }
  }

  claim before fetch(at, rest, _) { rest.size > 0 and at + rest.size == offset + old into.size }
  claim fails FileTooShort == fetch returned 0

  var filled = 0
  while filled < into.size {
    invariant 0 <= filled <= into.size
    invariant every log: List<u8> {
      if has_only_read(log) and filled > 0 { appears_at(log, into[..filled], offset) }
    }

    at = formats.offset_after(offset, filled)
    size = fetch(at, edit into[filled..], read_at)
    if size == 0 { fail FileTooShort { offset: at } }
    filled += size
  }
}

spec fn starting_before(format: Format, log: [u8], offset: Int) -> [Entry] {
  contents.in_range(intact_records(format, log), 0, offset)
}
