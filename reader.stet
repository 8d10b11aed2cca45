// Turns a log's bytes back into records. The caller fetches the bytes.

part proofs/reader

import ./contents {
  Entry, are_zeros_from, can_append_at, entry_of, finds_header, in_range, intact_records, is_torn,
  is_unrecognized, record_at, resume_place, scan,
}
import ./events { Cause, Ending, Event, Record, Skip }
import ./format { Format }
import ./header { Header, header_size }
import ./input { Input }
import ./layout
import ./partial_record { PartialRecord }
import ./piece { Piece, is_all_zeros, is_piece_at, piece_at }

// What the reader has just passed.
type Phase =
  | between_records
  | in_record          // One or more good fragments, but not the last.
  | in_zeros           // Damage if anything follows, and otherwise an unfinished write.
  | after_spent_block  // Garbage or filler, which takes the rest of its block.
  | in_partial_block   // Some of a block whose start it wasn't given, so it can find no fragment.

// Until a reader passes the start of the log or of a record, it can't tell whether the bytes before
// it left a record unfinished.
type Stage =
  | seeking     // It only reports bytes that may have held the start of a record in its range.
  | unanchored  // It reports what it skips, but not how the log ends.
  | doubting    // It began at 0, and has seen no header, so the file may not be this log at all.
  | anchored    // It reports just what a reader of the whole log would.

pub type Reader {
  internal readonly format: Format,
  input: Input,

  // The reader delivers the records that start from `start` up to `end`.
  start: Size = 0,
  end: Size = Size.largest(),

  stage: Stage,
  phase: Phase = :between_records,

  // Each byte before this offset is in a delivered record, a skipped range, padding or filler. The
  // bytes that were used after it could still turn out to be a record, damage or an unfinished
  // write.
  settled: Size,

  // This only means something in the phase `in_record`.
  record: PartialRecord = PartialRecord.new(keeps_bytes: true),

  // A range that may still grow, so it isn't reported until a record starts or the log ends.
  skip: Skip? = none,
}
  claim every pub method {
    @format == old @format
      and @start == old @start
      and @end == old @end
      and @settled >= old @settled
  }
  claim @input.origin() <= @settled <= @input.offset
  claim if @stage is :seeking {
    @phase is :between_records and @settled == @input.offset
  } else {
    @start <= @settled
  }
  claim if @phase is :after_spent_block {
    @input.offset % @format.block_size == 0 or (@input.is_closed and @input.offset == @input.end)
  }
  claim if @phase is :in_record {
    @stage is :anchored
      and @settled < @end
      and @record.is_sound()
      and @has_just_read(@settled, @record.so_far(), false)
  }

// Whether the bytes from `start` up to the first unused one are the fragments of `record`.
spec fn Reader.has_just_read(self, start: Int, record: [u8], is_complete: Bool) -> Bool {
  layout.holds_record(@format, start, @input.between(start, @input.offset), record, is_complete)
}

// Whether a record is all there in the log, starts in this reader's range, and is now settled.
spec fn Reader.may_deliver(self, record: Record) -> Bool {
  @has_just_read(record.offset, record.bytes, true)
    and @start <= record.offset < @end
    and record.offset < @settled
    and @settled == @input.offset
}

// The intact records of `log` that this reader has yet to deliver.
internal spec fn Reader.remaining(self, log: [u8]) -> [Entry] {
  if not @record.keeps_bytes { return [] }

  at = if @phase is :after_spent_block | :in_partial_block {
    contents.boundary_from(@format, @input.offset)
  } else {
    @input.offset
  }

  later = in_range(scan(@format, log, at), @start, @end)
  if @phase is :in_record and record_at(@format, log, at, @record.so_far(), false) is some(bytes) {
    [Entry { offset: @settled, bytes }] + later
  } else {
    later
  }
}

// A new reader is reading any log. It goes on reading one for as long as it's given that log's
// bytes, and isn't closed before their end.
internal spec fn Reader.is_reading(self, log: [u8]) -> Bool {
  @input.is_from(log) and @is_in_step(log) and @foresees_ending(log)
}

// Whether going from `earlier` to this state passed no intact record but `delivered`, in any log
// that has the bytes which were pushed.
spec fn Reader.has_passed_only(self, earlier: Reader, delivered: Record?) -> Bool {
  every log: List<u8> {
    if @input.is_from(log) {
      earlier.remaining(log)
        == if delivered is some(record) {
          [entry_of(record)] + @remaining(log)
        } else {
          @remaining(log)
        }
    }
  }
}

// Whether there's no record left to deliver. If `is_waiting`, that's only if the log ends here.
spec fn Reader.has_none_left(self, is_waiting: Bool) -> Bool {
  every log: List<u8> {
    if @input.is_from(log) and (log.size <= @input.end or not is_waiting) { @remaining(log) == [] }
  }
}

spec fn Reader.is_still_reading(self, earlier: Reader) -> Bool {
  every log: List<u8> {
    if earlier.is_reading(log) { @is_reading(log) }
  }
}

// Whether this reader has the same settings and bytes as `earlier`, and has settled no fewer.
spec fn Reader.follows(self, earlier: Reader) -> Bool {
  @format == earlier.format
    and @start == earlier.start
    and @end == earlier.end
    and @input.pushed == earlier.input.pushed
    and @input.end == earlier.input.end
    and @input.is_closed == earlier.input.is_closed
    and @settled >= earlier.settled
}

// Whether the ending or refusal in `event`, if any, is right for any log that `earlier` was
// reading.
spec fn Reader.ends_safely(self, earlier: Reader, event: Event) -> Bool {
  every log: List<u8> {
    if earlier.is_reading(log) {
      match event {
        :end_of_log(ending) => contents.is_the_ending(@format, log, ending)
        :unrecognized => is_unrecognized(@format, log)
        else => true
      }
    }
  }
}

// Reads from `offset` to the end of the log, and needs no earlier byte. Fragments can only be found
// from the start of their block, so it reports the bytes before the next boundary as skipped.
// Unless `offset` is 0, it can only say how the log ends if it sees a record start.
pub fn Reader.new(format: Format, offset: Size = 0) -> Reader {
  claim result.format == format and result.input.origin() == offset
  claim every log: List<u8> { result.is_reading(log) }
  claim every log: List<u8> {
    result.remaining(log)
      == in_range(intact_records(format, log), contents.boundary_from(format, offset), 1 << 56)
  } by {
    boundary = contents.boundary_from(format, offset)
    contents.scan_can_skip_blocks(format, log, 0, boundary, boundary, 1 << 56)
  }

  stage: Stage = if offset == 0 { :doubting } else { :unanchored }
  is_at_boundary = offset == format.block_start(offset)
  phase: Phase = if is_at_boundary { :between_records } else { :in_partial_block }
  Reader { format, input: Input.new(offset), stage, phase, settled: offset }
}

// Reads the records that start from `start` up to `end`. It asks for bytes from the start of the
// first block, and reads on past `end` until it sees the next record start.
//
// Damage and the log's ending are reported by the reader of the last record that started before
// them, or else of offset 0. So readers of adjacent ranges report just what one reader would, apart
// from skips whose cause is `unreadable_start`, by which each tells of a loss at its own start.
pub fn Reader.for_range(format: Format, start: Size, end: Size = Size.largest()) -> Reader {
  require start <= end

  claim result.format == format and result.start == start and result.end == end
  claim every log: List<u8> { result.is_reading(log) }
  claim every log: List<u8> {
    result.remaining(log) == in_range(intact_records(format, log), start, end)
  } by {
    contents.scan_can_skip_blocks(format, log, 0, format.block_start(start), start, end)
  }

  offset = format.block_start(start)
  stage: Stage = if start == 0 and end > 0 { :doubting } else { :seeking }
  Reader { format, input: Input.new(offset), start, end, stage, settled: offset }
}

// Works out how the log ends, and checks records without holding or delivering them. `offset` is 0,
// or the end of a fragment that ends a record, where nothing earlier is left unsettled.
internal fn Reader.for_ending(format: Format, offset: Size) -> Reader {
  claim result.format == format
  claim every log: List<u8> {
    if offset == 0 or contents.is_settled_at(format, log, offset) { result.is_reading(log) }
  }

  stage: Stage = if offset == 0 { :doubting } else { :anchored }
  record = PartialRecord.new(keeps_bytes: false)
  Reader { format, input: Input.new(offset), record, stage, settled: offset }
}

// Gives the reader the log's next bytes, in a chunk of any size. They have to start at the offset
// that it asked for, or follow the last chunk. Bytes from anywhere else would all look damaged.
pub fn Reader.push(edit self, offset: Size, bytes: [u8]) {
  require offset == @input.end and not @input.is_closed

  claim @input.pushed == old @input.pushed + bytes and @input.end == old @input.end + bytes.size
  claim every log: List<u8> {
    if (old self).is_reading(log) and appears_at(log, bytes, offset) { @is_reading(log) }
  }

  claim every log: List<u8> { @remaining(log) == (old self).remaining(log) }

  @input.push(bytes)
}

// Says that the log has no more bytes. To follow a log that's still growing, don't call this.
// If the writer then cuts the log, replace this reader, which may hold bytes that are gone.
pub fn Reader.close(edit self) {
  claim @input.is_closed and @input.pushed == old @input.pushed and @input.end == old @input.end
  claim every log: List<u8> {
    if (old self).is_reading(log) and log.size <= @input.end { @is_reading(log) }
  }

  claim every log: List<u8> { @remaining(log) == (old self).remaining(log) }

  @input.close()
}

// Takes what a read at the offset that the reader asked for gave, which is nothing at the log's
// end.
internal fn Reader.feed(edit self, offset: Size, bytes: [u8]) {
  proved require offset == @input.end and not @input.is_closed

  if bytes.is_empty() { @close() } else { @push(offset, bytes) }
}

// Returns the next record or skipped range, in the log's order, or else why there isn't one.
pub fn Reader.next(edit self) -> Event {
  claim terminates
  claim never panics
  claim @input.pushed == old @input.pushed and @input.end == old @input.end
  claim @input.is_closed == old @input.is_closed
  claim if result is :needs_bytes(offset) { offset == @input.end and not @input.is_closed }

  // It only asks for bytes when it has less than a block of them left.
  claim if result is :needs_bytes(_) { @input.bytes().size < @format.block_size }

  // What's settled only grows, so no record is delivered twice, or cut off by resuming.
  claim if result is :record(record) { @may_deliver(record) and record.offset >= old @settled }
  claim if result is :end_of_log(ending) { ending.resume_at >= @settled }

  // It delivers the next intact record, and only stops when the bytes so far hold no more.
  claim @has_passed_only(old self, if result is :record(record) { record } else { none })
  claim if result is not :record(_) | :skipped(_) { @has_none_left(result is :needs_bytes(_)) }

  // It says to cut off only an unfinished write, and to resume where a record can be found. In
  // place of that, it refuses an unrecognized file, and no other.
  claim @is_still_reading(old self) and @ends_safely(old self, result)

  if @stage is :seeking and @seek() is some(event) { return event }
  if @phase is :in_partial_block { @skip_partial_block() }

  loop {
    invariant @stage is not :seeking and @follows(old self)
    invariant @has_passed_only(old self, none)
    invariant @is_still_reading(old self)  // Each helper claims this, and `finish` relies on it.
    invariant @is_at_a_piece()
    decreases @input.end - @input.offset

    piece = piece_at(@format, @input.offset, @input.bytes(), @input.is_closed) else {
      proof @has_no_piece()
      return if @input.is_closed { @finish() } else { :needs_bytes(@input.end) }
    }

    if piece is :fragment(header) {
      if header.kind.starts_record and @before_record() is some(event) { return event }
      if @add_fragment(header) is some(record) { return :record(record) }
    } else {
      @pass_over(piece)
    }
  }
}

// Moves to the first record that starts in the range, or returns what to report if it couldn't.
fn Reader.seek(edit self) -> Event? {
  proved require @stage is :seeking

  claim if result is none { @stage is :anchored and @phase is :between_records }
  claim @follows(old self)
  claim @is_still_reading(old self)
  claim @has_passed_only(old self, none)
  claim if result is some(:needs_bytes(_)) { @input.bytes().size < @format.block_size }
  claim if result is some(event) and event is not :skipped(_) {
    (event == :end_of_range or (event == :needs_bytes(@input.end) and not @input.is_closed))
      and @has_none_left(event is :needs_bytes(_))
  }

  while @input.offset < @end {
    invariant @has_passed_only(old self, none)
    invariant @is_still_reading(old self)
    invariant @stage is :seeking and @phase is :between_records
    invariant @follows(old self)
    decreases @input.end - @input.offset

    piece = piece_at(@format, @input.offset, @input.bytes(), @input.is_closed) else {
      proof @has_no_piece()
      if not @input.is_closed { return :needs_bytes(@input.end) }
      @note_unreadable(@input.bytes().size)
      @input.advance(@input.bytes().size)
      @settled = @input.offset
      break
    }

    if piece is :fragment(header) and header.kind.starts_record and @input.offset >= @start {
      proof @recognizes(header)
      proof @resumes_past_fragment(header)
      @stage = :anchored
      return none
    }

    proof @seeks_past(piece)
    proof @can_append_after(piece)
    if piece is :zeros(size) | :garbage(size) { @note_unreadable(size) }
    @input.advance(piece.size())
    @settled = @input.offset
  }

  if @skip.take() is some(skip) { :skipped(skip) } else { :end_of_range }
}

// Adds those of the next `size` bytes that are in the reader's range to its first skip.
fn Reader.note_unreadable(edit self, size: Size) {
  start = max(@input.offset, @start)
  end = min(@input.offset + size, @end)
  if start < end {
    @skip = Skip { start: @skip?.start else start, end, cause: :unreadable_start }
  }
}

// Skips as much as there is of a block that the reader was started in the middle of.
fn Reader.skip_partial_block(edit self) {
  proved require @stage is not :seeking and @phase is :in_partial_block

  claim @is_still_reading(old self)
  claim @has_passed_only(old self, none)
  claim @is_at_a_piece() and @stage is not :seeking and @follows(old self)

  boundary = @format.next_boundary(@input.offset)
  size = min(boundary - @input.offset, @input.bytes().size)
  if size > 0 { @note_skipped(size, :partial_block) }
  @input.advance(size)
  @settled = @input.offset
  if @input.offset == boundary { @phase = :between_records }
}

// Uses up the padding, filler, zeros or garbage at the next byte.
fn Reader.pass_over(edit self, piece: Piece) {
  proved require piece is not :fragment(_) and @stage is not :seeking and @is_at_a_piece()
  proved require is_piece_at(@format, @input.offset, @input.bytes(), @input.is_closed, piece)

  claim @input.offset > old @input.offset and @is_at_a_piece()
  claim @stage is not :seeking and @follows(old self)
  claim @has_passed_only(old self, none)
  claim @is_still_reading(old self)

  proof @passes_piece(piece)
  proof @resumes_past(piece)
  proof @can_append_after(piece)
  if piece is :garbage(size) | :filler(size) {
    if piece is :garbage(_) { @note_skipped(size, :bad_header) }
    @input.advance(size)
    @settled = @input.offset
    @phase = :after_spent_block
  } else if piece is :zeros(size) {
    @input.advance(size)
    @phase = :in_zeros
  } else {
    @input.advance(piece.size())
    if @phase is :between_records { @settled = @input.offset }
  }
}

// Returns what has to be reported before a record that starts at the next byte, if anything. The
// reader's next call then comes back to the same fragment.
fn Reader.before_record(edit self) -> Event? {
  proved require @stage is not :seeking and @is_at_a_piece() and @is_at_a_record()

  claim @stage is not :seeking and @follows(old self) and @is_at_a_piece()
  claim identical(@input, old @input)
  claim if result is some(event) {
    event is :skipped(_) or (event is :end_of_range and @has_none_left(false))
  } else {
    @settled == @input.offset and @settled < @end
  }

  claim @has_passed_only(old self, none)
  claim @is_still_reading(old self)

  proof @ends_torn_record()
  if @settled < @input.offset {
    // What's unsettled is zeros where a header should have been, or a record that didn't end.
    @skip_over(0, if @phase is :in_zeros { :bad_header } else { :missing_end })
  }

  if @skip.take() is some(skip) { return :skipped(skip) }
  if @input.offset >= @end { :end_of_range } else { none }
}

// Uses up the fragment at the next byte, and returns the record that it completes, if any. It's
// inline since it runs once for each fragment.
inline fn Reader.add_fragment(edit self, header: Header) -> Record? {
  require header.fragment_size() <= @input.bytes().size
  proved require header.is_valid_at(@format, @input.offset, @input.bytes())
  proved require is_piece_at(
    @format,
    @input.offset,
    @input.bytes(),
    @input.is_closed,
    :fragment(header),
  )
  proved require @stage is not :seeking
  proved require @phase is not :in_partial_block
  proved require if header.kind.starts_record { @settled == @input.offset and @settled < @end }

  claim if result is some(record) { @may_deliver(record) and record.offset == old @settled }
  claim @input.offset == old @input.offset + header.fragment_size()
  claim @stage is not :seeking and @follows(old self)
  claim @is_still_reading(old self)
  claim @has_passed_only(old self, result) and @phase is :between_records | :in_record

  proof @passes_fragment(header)
  proof @resumes_past_fragment(header)
  proof @can_append_after(:fragment(header))
  proof @recognizes(header)
  size = header.fragment_size()
  if header.kind.starts_record or @stage is :doubting { @stage = :anchored }
  if header.kind.starts_record {
    @record.start()
  } else if @phase is not :in_record {
    @skip_any_zeros()
    @skip_over(size, :missing_start)
    return none
  }

  payload = @input.bytes()[header_size..size]
  spec earlier = @record.so_far()
  if not @record.add(payload, header.record_checksum) {
    @phase = :between_records  // What the type claims of `in_record` no longer holds.
    @skip_over(size, :bad_checksum)
    return none
  }

  proof layout.add_fragment(
    @format,
    @settled,
    @input.between(@settled, @input.offset),
    earlier,
    @input.bytes()[..header_size],
    payload,
    header.kind.ends_record,
  )

  @phase = :in_record
  @input.advance(size)
  if not header.kind.ends_record { return none }

  record = @record.take_record(@settled)
  @settled = @input.offset
  @phase = :between_records
  record
}

// Adds all that isn't settled, and the next `size` bytes, to the skip that's still growing. If
// there's none, they start one with this cause.
fn Reader.note_skipped(edit self, size: Size, cause: Cause) {
  require size <= @input.bytes().size

  end = @input.offset + size
  @skip = match @skip {
    some(skip) => Skip { ..skip, end }
    none => Skip { start: @settled, end, cause }
  }
}

// Gives up on all that isn't settled, and on the next `size` bytes, and looks for a new record.
fn Reader.skip_over(edit self, size: Size, cause: Cause) {
  require size <= @input.bytes().size

  @note_skipped(size, cause)
  @input.advance(size)
  @settled = @input.offset
  @phase = :between_records
}

// Gives up on any zeros that were just passed, once they can't be an unfinished write. They're
// where a header should have been.
fn Reader.skip_any_zeros(edit self) {
  if @phase is :in_zeros { @skip_over(0, :bad_header) }
}

// Reports on a log that has no whole piece left: that this reader can't tell how it ends, that it's
// unrecognized, or its ending.
fn Reader.finish(edit self) -> Event {
  proved require @input.is_closed and @stage is not :seeking
  proved require is_piece_at(@format, @input.offset, @input.bytes(), true, none)
  proved require @has_none_left(false)
  proved require @is_at_a_piece()

  claim result is not :record(_) | :needs_bytes(_) and @has_none_left(false)
  claim @follows(old self) and if result is :end_of_log(ending) { ending.resume_at >= @settled }
  claim @is_still_reading(old self) and @ends_safely(old self, result)

  proof @can_end_here()
  proof @resumes_here()
  if not is_all_zeros(@input.bytes()) { @skip_any_zeros() }

  last: Event = if @stage is :unanchored {
    @skip_the_rest(:partial_block)
    :end_of_range
  } else if @must_refuse() {
    @skip_the_rest(:bad_header)
    :unrecognized
  } else {
    :end_of_log(@ending())
  }

  // If a skip comes first, the reader's next call comes back here.
  if @skip.take() is some(skip) { :skipped(skip) } else { last }
}

// Gives up on all the bytes that are left, since no ending will account for them.
fn Reader.skip_the_rest(edit self, cause: Cause) {
  @skip_any_zeros()
  if @settled < @input.end { @skip_over(@input.bytes().size, cause) }
}

// Whether a file that has no whole piece left is unrecognized.
fn Reader.must_refuse(self) -> Bool {
  // If a header's worth of bytes is left, it's a good one whose payload is torn. If nothing is
  // settled, the file is shorter than a header, or all zeros.
  @stage is :doubting and @input.bytes().size < header_size and @settled > 0
}

// Returns the ending of a log whose unsettled bytes are an unfinished write.
fn Reader.ending(self) -> Ending {
  // A record that was added to a spent block would be passed over with its garbage or filler.
  resume_at = if @phase is :after_spent_block { @format.next_boundary(@settled) } else { @settled }
  Ending { resume_at, unfinished_size: @input.end - @settled }
}
