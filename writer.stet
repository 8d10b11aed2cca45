// Turns records into a log's bytes. The caller stores them.

import ./checksum { RecordChecksum }
import ./format { Format, offset_after }
import ./header { Header, can_hold_fragment, filler_header, header_size, kind_of }
import ./layout

pub type Writer {
  internal readonly format: Format,

  // The offset in the log where the next byte of output belongs.
  pub readonly position: Size,
}

// Starts a new log, or continues one at the `resume_at` that a reader reported. A file's size isn't
// a safe position, since the file may end in damage or an unfinished write.
pub fn Writer.new(format: Format, position: Size = 0) -> Writer { Writer { format, position } }

// Adds a record's bytes to the end of `out`, and returns the offset in the log where the record
// starts.
//
// If writing or syncing those bytes fails, cut off all that you added since the last good sync,
// sync the cut, and start again with a new Writer. Otherwise some of those records may stay. And
// what a failed sync lost still reads back, so a power cut could lose later records that were
// synced. README.md shows how.
pub fn Writer.append(edit self, edit out: List<u8>, record: [u8]) -> Size {
  // The output is padding, if the block is too full for a fragment, and then the record.
  spec room = (old @format).room_at(old @position)
  spec padding = result - old @position

  claim padding == if room <= 11 { room } else { 0 }
  claim layout.holds_record(@format, result, out[old out.size + padding..], record, true)
  claim out[..old out.size] == old out and @position == old @position + out.size - old out.size
  claim terminates

  @pad_block(edit out)
  start = @position
  spec padded = out

  var written = 0, checksum = RecordChecksum.new()
  loop {
    invariant out.size == padded.size + @position - start and out[..padded.size] == padded
    invariant start <= @position and (written == 0) == (@position == start)
    invariant checksum.covered == record[..written]

    // The fragments so far hold the part that's written, and each pass adds one more.
    invariant if written > 0 {
      layout.holds_record(@format, start, out[padded.size..], record[..written], false)
    }

    decreases record.size - written

    size = min(record.size - written, @format.room_at(@position) - header_size)
    payload = record[written..written + size]
    kind = kind_of(written == 0, written + size == record.size)
    header = Header { kind, payload_size: u16(size), record_checksum: checksum.add(payload) }
    encoded = header.encode(@format, @position)
    proof layout.add_fragment(
      @format,
      start,
      out[padded.size..],
      record[..written],
      encoded,
      payload,
      kind.ends_record,
    )

    out.extend(encoded)
    out.extend(payload)
    @position = offset_after(@position, header.fragment_size())
    written += size
    if kind.ends_record { return start }
  }
}

// Adds filler to the end of `out`, up to the next block boundary, so that no later record shares a
// block with the earlier ones. At a boundary, it adds nothing. If storing the filler fails, undo
// that as for `append`.
pub fn Writer.finish_block(edit self, edit out: List<u8>) {
  claim layout.finishes_block(@format, old @position, out[old out.size..])
  claim out[..old out.size] == old out and @position == old @position + out.size - old out.size

  @pad_block(edit out)
  size = @format.next_boundary(@position) - @position
  if size > 0 {
    out.extend(filler_header(@format, @position))
    out.grow_by(size - header_size, 0)
    @position = offset_after(@position, size)
  }
}

// Fills the rest of the block with zeros, if it's too small for a fragment.
fn Writer.pad_block(edit self, edit out: List<u8>) {
  room = @format.room_at(@position)
  if not can_hold_fragment(room) {
    out.grow_by(room, 0)
    @position = offset_after(@position, room)
  }
}
