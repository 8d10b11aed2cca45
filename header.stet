// The 11 bytes in front of each fragment, or of filler. Numbers are little-endian.
//
//     0..4    CRC-32C of the format's version (1 byte), bytes 4..11, the header's offset (8), the
//             log id (4) and the block size (4)
//     4..8    low half of the XXH64 of the record, from its first byte to the end of this fragment
//     8..10   size of the payload that follows
//     10      kind: 1 whole, 2 first, 3 middle, 4 last, or 5 for filler
//
// A header has a checksum of its own so that a damaged size can't pass for an unfinished write. It
// covers the offset so that bytes which land in the wrong place aren't read a second time.

import crc
import ./contents { Fragment }
import ./format { Format }
import ./layout

pub const header_size = 11

// Each header's checksum covers this, so a log in another version of the format is refused.
const version: u8 = 2

// No kind has the code 0, so zeros are never a header.
pub table Kind | code: u8 | starts_record: Bool | ends_record: Bool {
  whole        | 1        | true                | true
  first        | 2        | true                | false
  middle       | 3        | false               | false
  last         | 4        | false               | true
}

// Filler's header has this in place of a kind, and 0 in place of a record's checksum. It isn't a
// Kind, so that a Header is always that of a record's fragment.
const filler_code: u8 = 5

pub table kind_of(starts_record: Bool, ends_record: Bool) -> Kind {
  true  | true  => :whole
  true  | false => :first
  false | false => :middle
  false | true  => :last
}

table kind_with_code(code: u8) -> Kind? {
  1    => :whole
  2    => :first
  3    => :middle
  4    => :last
  else => none
}

pub data Header {
  kind: Kind,
  payload_size: u16,

  // This covers the earlier fragments too, which is what ties a record's fragments together.
  record_checksum: u32,
}

// A fragment starts only where its block has room for a header and at least one more byte. Less
// room than that is padding.
pub fn can_hold_fragment(room: Size) -> Bool { room > header_size }

// Returns the bytes of a header that will be stored at `offset`.
pub fn Header.encode(self, format: Format, offset: Size) -> [u8; header_size] {
  claim @is_stored_as(format, offset, result)

  encode_fields(format, offset, @record_checksum, @payload_size, @kind.code)
}

// Returns the header of filler that goes from `offset` to the end of its block.
pub fn filler_header(format: Format, offset: Size) -> [u8; header_size] {
  require can_hold_fragment(format.room_at(offset))

  claim layout.is_header(format, offset, result, 0, format.room_at(offset) - 11, 5)

  payload_size = u16(format.room_at(offset) - header_size)
  encode_fields(format, offset, record_checksum: 0, payload_size, filler_code)
}

// Whether `bytes`, which were found at `offset`, start with filler's header. Filler never starts a
// block, so it never comes between a record's fragments, or before a file has been recognized.
pub fn starts_filler(format: Format, offset: Size, bytes: [u8]) -> Bool {
  require can_hold_fragment(format.room_at(offset)) and bytes.size >= header_size

  claim result == layout.is_filler_header(format, offset, bytes[..11])

  offset != format.block_start(offset) and bytes.starts_with(filler_header(format, offset))
}

// Reads the header at the start of `bytes`, which were found at `offset`. Returns none if it
// doesn't check out, or its fragment doesn't fit its block.
pub fn Header.decode(format: Format, offset: Size, bytes: [u8]) -> Header? {
  require bytes.size >= header_size

  claim if result is some(found) { found.is_valid_at(format, offset, bytes) }
  claim contents.parse_header(format, offset, bytes[..header_size])
    == if result is some(found) { some(found.fragment()) } else { none }

  header = Header {
    kind: try kind_with_code(bytes[10]),
    payload_size: bytes.load_le16(8),
    record_checksum: bytes.load_le32(4),
  }

  if not header.fits(format.room_at(offset)) { return none }
  expected =
    header_checksum(format, offset, header.record_checksum, header.payload_size, header.kind.code)
  if bytes.load_le32(0) == expected { header } else { none }
}

pub fn Header.fragment_size(self) -> Size { header_size + Int(@payload_size) }

// No fragment crosses a block boundary, and a record is only split at one.
pub fn Header.fits(self, room: Size) -> Bool {
  if @kind.ends_record { @fragment_size() <= room } else { @fragment_size() == room }
}

// Whether `bytes`, found at `offset`, start with this header, and it fits there.
pub spec fn Header.is_valid_at(self, format: Format, offset: Size, bytes: [u8]) -> Bool {
  bytes.size >= header_size
    and @is_stored_as(format, offset, bytes[..header_size])
    and @fits(format.room_at(offset))
}

pub spec fn Header.fragment(self) -> Fragment {
  Fragment {
    is_first: @kind.starts_record,
    is_last: @kind.ends_record,
    checksum: @record_checksum,
    payload_size: @payload_size,
  }
}

spec fn Header.is_stored_as(self, format: Format, offset: Int, bytes: [u8]) -> Bool {
  code = layout.kind_code(@kind.starts_record, @kind.ends_record)
  layout.is_header(format, offset, bytes, @record_checksum, @payload_size, code)
}

// Lays out a fragment's header or filler's.
fn encode_fields(
  format: Format,
  offset: Size,
  record_checksum: u32,
  payload_size: u16,
  code: u8,
) -> [u8; header_size] {
  var bytes = [u8(0); header_size]
  bytes.store_le32(0, header_checksum(format, offset, record_checksum, payload_size, code))
  bytes.store_le32(4, record_checksum)
  bytes.store_le16(8, payload_size)
  bytes[10] = code
  bytes
}

// Returns what belongs in bytes 0..4 of the header that has these fields.
fn header_checksum(
  format: Format,
  offset: Size,
  record_checksum: u32,
  payload_size: u16,
  code: u8,
) -> u32 {
  var covered = [u8(0); 24]
  covered[0] = version
  covered.store_le32(1, record_checksum)
  covered.store_le16(5, payload_size)
  covered[7] = code
  covered.store_le64(8, u64(offset))
  covered.store_le32(16, format.log_id)
  covered.store_le32(20, u32(format.block_size))
  crc.crc32c(0, covered)
}
