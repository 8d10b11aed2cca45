// Says, for the proofs, which bytes hold a record or finish a block. It calls none of the writer's
// or reader's code.

import crc { crc32c_of }
import xxh
import ./format { Format }

// Whether `stored`, found at `offset` in a log, is exactly the fragments that hold `record`. If
// `is_complete` is false, `record` is only the part so far, and another fragment is to follow.
pub spec fn holds_record(
  format: Format,
  offset: Int,
  stored: [u8],
  record: [u8],
  is_complete: Bool,
) -> Bool {
  decreases stored.size

  // The final fragment is all that lies in the final block, so it crosses no boundary.
  end = offset + stored.size
  earlier = max(stored.size - (end - 1) % format.block_size - 1, 0)
  size = stored.size - earlier - 11
  if offset < 0 or size < 0 or size > record.size { return false }

  before = record[..record.size - size]
  code = kind_code(earlier == 0, is_complete)
  is_header(
    format,
    offset + earlier,
    stored[earlier..earlier + 11],
    checksum_of(record),
    size,
    code,
  )
    and stored[earlier + 11..] == record[before.size..]
    and (is_complete or end % format.block_size == 0)
    and if earlier == 0 {
      before.size == 0
    } else {
      holds_record(format, offset, stored[..earlier], before, false)
    }
}

// The checksum in a fragment's header, where `record` is the part up to that fragment's end.
pub spec fn checksum_of(record: [u8]) -> u32 {
  opaque

  u32.wrap(xxh.xxh64_spec(record, 0))
}

pub spec fn kind_code(is_first: Bool, is_last: Bool) -> Int {
  if is_first and is_last { 1 } else if is_first { 2 } else if is_last { 4 } else { 3 }
}

// Whether `bytes` are the header that has these fields, and belongs at `offset`.
pub spec fn is_header(
  format: Format,
  offset: Int,
  bytes: [u8],
  record_checksum: u32,
  payload_size: Int,
  code: Int,
) -> Bool {
  if bytes.size != 11 or not 0 <= offset <= 1 << 56 { return false }

  place = u64(offset).le_bytes()[..] + format.log_id.le_bytes() + u32(format.block_size).le_bytes()
  bytes.load_le32(0) == crc32c_of(0, [2] + bytes[4..] + place)
    and bytes.load_le32(4) == record_checksum
    and bytes.load_le16(8) == payload_size
    and bytes[10] == code
}

// Whether `bytes` are the header of filler that goes from `offset` to the end of its block.
pub spec fn is_filler_header(format: Format, offset: Int, bytes: [u8]) -> Bool {
  used = offset % format.block_size
  used > 0 and is_header(format, offset, bytes, 0, format.block_size - used - 11, 5)
}

// Whether `stored`, found at `offset`, is all that it takes to finish a block: nothing, padding, or
// filler's header and then zeros.
pub spec fn finishes_block(format: Format, offset: Int, stored: [u8]) -> Bool {
  zeros_from = if stored.size > 11 { 11 } else { 0 }
  stored.size < format.block_size
    and (offset + stored.size) % format.block_size == 0
    and (stored.size <= 11 or is_filler_header(format, offset, stored[..11]))
    and every byte in stored[zeros_from..] { byte == 0 }
}

// Adding a fragment to the earlier ones, if there are any, gives the fragments of a longer record.
pub proof fn add_fragment(
  format: Format,
  offset: Int,
  stored: [u8],
  record: [u8],
  header: [u8],
  payload: [u8],
  is_last: Bool,
) {
  spec at = offset + stored.size
  spec room = format.block_size - at % format.block_size
  spec checksum = checksum_of(record + payload)

  require offset >= 0
  require if stored.size == 0 {
    record.size == 0
  } else {
    holds_record(format, offset, stored, record, false)
  }

  require is_header(
    format,
    at,
    header,
    checksum,
    payload.size,
    kind_code(stored.size == 0, is_last),
  )
  require if is_last { 11 + payload.size <= room } else { 11 + payload.size == room }

  claim holds_record(format, offset, stored + header + payload, record + payload, is_last)
}
