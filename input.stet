// The bytes that a reader has been given and hasn't used yet.

import ./format { offset_after }

pub type Input {
  buffer: List<u8>,
  used: Size,

  // The offsets in the log where the unused bytes start and end.
  pub readonly offset: Size,
  pub readonly end: Size,

  // Whether the log is known to end with these bytes.
  pub readonly is_closed: Bool,

  // Every byte that was ever pushed, so that claims can say what the log holds.
  pub readonly pushed: ProofOnly<List<u8>> = proof_only([]),
}
  claim @used <= @buffer.size and @end - @offset == @buffer.size - @used
  claim @origin() <= @offset and @between(@offset, @end) == @buffer[@used..]

// The offset in the log of the first byte that was pushed.
pub spec fn Input.origin(self) -> Int { @end - @pushed.size }

// The bytes that were pushed for the offsets from `start` up to `end`.
pub spec fn Input.between(self, start: Int, end: Int) -> [u8] {
  if @origin() <= start <= end <= @end { @pushed[start - @origin()..end - @origin()] } else { [] }
}

// Whether all that was pushed came from `log`, and the input wasn't closed before its end.
pub spec fn Input.is_from(self, log: [u8]) -> Bool {
  (@pushed.size == 0 or (0 <= @origin() and @end <= log.size and @pushed == log[@origin()..@end]))
    and (not @is_closed or log.size <= @end)
}

pub fn Input.new(offset: Size) -> Input {
  Input { buffer: [], used: 0, offset, end: offset, is_closed: false }
}

pub fn Input.bytes(self) -> [u8] { @buffer[@used..] }

pub fn Input.push(edit self, bytes: [u8]) {
  claim @bytes() == (old self).bytes() + bytes and @pushed == old @pushed + bytes

  // It doesn't pile up the bytes that were used.
  claim @buffer.size <= 2 * (old self).bytes().size + bytes.size

  @pushed = proof_only(@pushed + bytes)
  @end = offset_after(@end, bytes.size)

  // Waiting until half is used keeps the cost of moving the rest down linear in the log's size.
  if @used >= @buffer.size - @used {
    @buffer.remove_range(0, @used)
    @used = 0
  }

  @buffer.extend(bytes)
}

pub fn Input.close(edit self) { @is_closed = true }

pub fn Input.advance(edit self, size: Size) {
  require size <= @bytes().size

  claim @bytes() == (old self).bytes()[size..] and @offset == old @offset + size

  @used += size
  @offset += size
}
