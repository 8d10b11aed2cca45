// The bytes that a reader has been given and hasn't used yet.

pub type Input {
  buffer: List<u8>,
  used: Size,

  // The offset in the log of the first unused byte.
  pub readonly offset: Size,

  // Whether the log is known to end with these bytes.
  pub readonly is_closed: Bool,
} where used <= buffer.size

pub fn Input.new(offset: Size) -> Input { Input { buffer: [], used: 0, offset, is_closed: false } }

pub fn Input.bytes(self) -> [u8] { @buffer[@used..] }

// Returns the offset in the log that follows the last byte given.
pub fn Input.end(self) -> Size { @offset + @bytes().size }

pub fn Input.push(edit self, bytes: [u8]) {
  // Waiting until half is used keeps the cost of moving the rest down linear in the log's size.
  if @used >= @buffer.size - @used {
    used = replace(edit @used, 0)
    @buffer.remove_range(0, used)
  }

  @buffer.extend(bytes)
}

pub fn Input.close(edit self) { @is_closed = true }

pub fn Input.advance(edit self, size: Size) {
  require size <= @bytes().size

  @used += size
  @offset += size
}
