// The settings that a log's writer and readers share, and where they put its blocks.

// A power of two keeps blocks in line with a disk's sectors and pages. The smallest is the first
// with room for a header and a payload, and the largest is set by a header's 16-bit payload size.
pub type BlockSize = Int where 16 <= it <= 65_536 and it.is_power_of_two()

// A log doesn't store its Format, but each header's checksum depends on it. So to a reader with
// another Format, the whole log looks damaged, and is refused.
pub data Format {
  block_size: BlockSize = 32_768,

  // Give each log its own, and keep it. Logs with different ids reject each other's bytes, such as
  // those left in a reused file. With the same Format, they accept each other's at the same offset.
  log_id: u32 = 0,
}

// Returns where the block that holds `offset` starts.
pub fn Format.block_start(self, offset: Size) -> Size {
  claim result == offset - offset % @block_size

  offset & ~(@block_size - 1)
}

// Returns the first block boundary at or after `offset`.
pub fn Format.next_boundary(self, offset: Size) -> Size {
  claim offset <= result < offset + @block_size and result % @block_size == 0

  (offset + @block_size - 1) & ~(@block_size - 1)
}

// Returns how many bytes there are from `offset` to the end of its block.
pub fn Format.room_at(self, offset: Size) -> Size {
  claim result == @block_size - offset % @block_size

  @block_size - (offset & (@block_size - 1))
}

// Returns the offset that comes `size` bytes after `offset`.
pub fn offset_after(offset: Size, size: Size) -> Size {
  claim result == offset + size

  Size.of(offset + size) else panic("a log is at most 2^56 bytes long")
}
