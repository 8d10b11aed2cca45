import ./helpers { small }

const two_bytes = Header { kind: :whole, payload_size: 2, record_checksum: 0 }

fn filled(size: Size, byte: u8) -> List<u8> { List.filled(size, byte) }

test "a fragment is found once its last byte is there" {
  bytes = concat([two_bytes.encode(small, 0), "ab and more"])
  is_final = each(false, true)
  expect piece_at(small, 0, bytes[..each(0..13)], is_final) is none
  expect piece_at(small, 0, bytes[..each(13, 22)], is_final) == :fragment(two_bytes)
}

test "padding can hold anything" {
  expect piece_at(small, 21, filled(40, each(0, 9)), false) == :padding(11)
  expect piece_at(small, 21, filled(4, 0), false) == :padding(4)
}

test "without a header, the rest of the block is zeros or garbage" {
  expect piece_at(small, 12, filled(20, 0) + filled(5, 1), false) == :zeros(20)
  expect piece_at(small, 12, filled(19, 0) + filled(5, 1), false) == :garbage(20)
}

test "part of a block isn't judged unless the log ends there" {
  expect piece_at(small, 0, filled(31, 0), false) is none
  expect piece_at(small, 0, filled(31, 0), true) == :zeros(31)
  expect piece_at(small, 0, filled(31, 1), true) == :garbage(31)
}
