import ./helpers { small_with_id }

const sample = Header { kind: :last, payload_size: 5, record_checksum: 0x0403_0201 }

test "a header reads back exactly when its fragment fits" (
  header: Header,
  offset: Size,
  log_id: u32,
) {
  format = Format { log_id }
  end = offset % 32_768 + 11 + Int(header.payload_size)
  fits = end == 32_768 or (end < 32_768 and header.kind is :whole | :last)
  decoded = Header.decode(format, offset, header.encode(format, offset))
  expect decoded == if fits { some(header) } else { none }
}

test "a fragment may end at a block boundary, but not cross it" {
  expect Header.decode(small_with_id, 16, sample.encode(small_with_id, 16)) == sample
  expect Header.decode(small_with_id, 17, sample.encode(small_with_id, 17)) is none
}

test "a fragment that doesn't end its record has to fill its block" {
  header = Header { ..sample, kind: each(:first, :middle) }
  expect Header.decode(small_with_id, 16, header.encode(small_with_id, 16)) == header
  expect Header.decode(small_with_id, 15, header.encode(small_with_id, 15)) is none
}

test "a header with any bit flipped is rejected" {
  var bytes = sample.encode(small_with_id, 0)
  bytes[each(0..header_size)] ^= u8(1 << each(0..8))
  expect Header.decode(small_with_id, 0, bytes) is none
}

test "a header is rejected at another offset, or with another format" {
  bytes = sample.encode(small_with_id, 0)
  expect Header.decode(small_with_id, each(1, 32, 1 << 40), bytes) is none
  expect Header.decode(Format { ..small_with_id, log_id: 8 }, 0, bytes) is none
  expect Header.decode(Format { ..small_with_id, block_size: 64 }, 0, bytes) is none
}

expect Header.decode(Format {}, 0, [0; header_size]) is none
