test "an offset is placed in its block" {
  format = Format { block_size: 32 }
  expect [0, 1, 31, 32, 33].map(offset => format.block_start(offset)) == [0, 0, 0, 32, 32]
  expect [0, 1, 31, 32, 33].map(offset => format.next_boundary(offset)) == [0, 32, 32, 32, 64]
  expect [0, 1, 31, 32, 33].map(offset => format.room_at(offset)) == [32, 31, 1, 32, 31]
}

test "a block's size is a power of two from 16 to 65,536" {
  expect BlockSize.of(each(16, 512, 65_536)) is not none
  expect BlockSize.of(each(-16, 0, 8, 48, 131_072)) is none
}
