// Works out what lies at a place in a block where a fragment could start.

import ./contents
import ./format { Format }
import ./header { Header, can_hold_fragment, header_size, starts_filler }
import ./layout

// Each case but `fragment` runs to the end of the block or of the log, and holds its size.
pub type Piece =
  | fragment(Header)  // The header checks out, and the whole payload follows it, unchecked.
  | padding(Size)     // The block has no room for a fragment.
  | filler(Size)      // The writer finished the block. Only the header is checked.
  | zeros(Size)       // Space that was never written, or was wiped.
  | garbage(Size)     // There's no header, so nothing says where the next fragment starts.

pub fn Piece.size(self) -> Size {
  match self {
    :fragment(header) => header.fragment_size()
    :padding(size) | :filler(size) | :zeros(size) | :garbage(size) => size
  }
}

// Returns the piece at the start of `bytes`, which were found at `offset`, or none if they end too
// soon to tell. `is_final` says that the log ends where they do. It's inline since it runs once for
// each fragment.
pub inline fn piece_at(format: Format, offset: Size, bytes: [u8], is_final: Bool) -> Piece? {
  claim if result is some(piece) { 0 < piece.size() <= min(bytes.size, format.room_at(offset)) }
  claim if result is some(:fragment(found)) { found.is_valid_at(format, offset, bytes) }
  claim if result is some(:padding(_) | :filler(_)) { offset % format.block_size != 0 }
  claim is_piece_at(format, offset, bytes, is_final, result)

  room = format.room_at(offset)
  rest = bytes.first_items(room)
  if rest.is_empty() { return none }
  if not can_hold_fragment(room) { return :padding(rest.size) }
  if rest.size < header_size { return none }

  if Header.decode(format, offset, rest) is some(header) {
    return if header.fragment_size() <= rest.size { :fragment(header) } else { none }
  }

  if rest.size < room and not is_final { return none }
  if starts_filler(format, offset, rest) { return :filler(rest.size) }

  // Searching the rest for a header would let whoever chooses a record's contents forge records.
  if is_all_zeros(rest) { :zeros(rest.size) } else { :garbage(rest.size) }
}

pub fn is_all_zeros(bytes: [u8]) -> Bool {
  claim result == every byte in bytes { byte == 0 }

  bytes.all(byte => byte == 0)
}

// Whether `piece` is what the format says that `bytes` start with.
pub spec fn is_piece_at(
  format: Format,
  offset: Int,
  bytes: [u8],
  is_final: Bool,
  piece: Piece?,
) -> Bool {
  room = contents.room_at(format, offset)
  size = min(room, bytes.size)
  if size == 0 { return piece is none }
  if room <= 11 { return piece is some(:padding(found)) and found == size }
  if size < 11 { return piece is none }

  if contents.parse_header(format, offset, bytes[..11]) is some(fragment) {
    if fragment.size() > size { return piece is none }
    return piece is some(:fragment(header)) and header.fragment() == fragment
  }

  if size < room and not is_final { return piece is none }
  if layout.is_filler_header(format, offset, bytes[..11]) {
    piece is some(:filler(found)) and found == size
  } else if every byte in bytes[..size] { byte == 0 } {
    piece is some(:zeros(found)) and found == size
  } else {
    piece is some(:garbage(found)) and found == size
  }
}
