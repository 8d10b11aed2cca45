// Logs for the tests that read from the end, and a way to watch what's read of them.

import random
import ./helpers { copy_some, one_two_three, small, write_all }
import ./recordlog { Format }
import ./rules { random_record, write_some }

// A file whose first `size` bytes are a log. It keeps track of what's read.
pub data Source {
  file: List<u8>,
  size: Size,
  limit: Size = Size.largest(),  // The most that one read gives.
  earliest: Size = Size.largest(),
  total: Int = 0,
}

pub fn Source.new(file: [u8]) -> Source { Source { file, size: file.size } }

pub fn Source.log(self) -> [u8] { @file[..@size] }

pub fn Source.read_at(edit self, offset: Size, edit into: [u8]) -> Int {
  if into.is_empty() or offset + into.size > @size { panic("a read is of bytes within the size") }

  count = copy_some(@file, @limit, offset, edit into)
  @earliest = min(@earliest, offset)
  @total += count
  count
}

// In small blocks, the records are at 0, 14 and 128, and the log has 142 bytes.
pub fn with_long_record() -> List<u8> {
  write_all(small, ["one".bytes, List.filled(60, u8('x')), "two".bytes]).bytes
}

// Its one record holds the fragment of "two", at that fragment's own offset.
pub fn holding_a_fragment() -> List<u8> {
  write_all(Format {}, [concat(["abc", one_two_three()[14..28]])]).bytes
}

// Returns an offset up to `size`, which is often at or near the start of a chunk.
pub fn random_offset(edit rng: random.Rng, size: Size) -> Size {
  anywhere = rng.below(size + 1)
  if rng.below(2) == 0 { return anywhere }
  (anywhere.round_up(65_536) + rng.below(25) - 12).clamp(0, size)
}

// Its records and its damage can each span several of the chunks that are read at a time.
pub fn for_each_long_sample<E>(seed: u64, check: fn(Format, edit Source, edit random.Rng) fails E)
    fails E {
  var rng = random.new(seed)
  format = Format { block_size: 16 << rng.below(13) }
  var contents = List<List<u8>>()
  for _ in 0..1 + rng.below(6) {
    stored_size = random_offset(edit rng, 200_000)
    size = stored_size * (format.block_size - 11) / format.block_size
    contents.push(List.filled(size, u8(rng.below(2))))
    for _ in 0..rng.below(4) { contents.push(random_record(edit rng, small)) }
  }

  var file = write_some(edit rng, format, [], contents).bytes
  for _ in 0..rng.below(4) {
    at = random_offset(edit rng, file.size - 1)
    match rng.below(4) {
      0 => file[at] ^= 1
      1 => file[at..max(at, random_offset(edit rng, file.size))].fill(0)
      2 => file[at..max(at, random_offset(edit rng, file.size))].fill(255)
      else => file.grow_by(rng.below(150_000), u8(rng.below(2)))
    }
  }

  size = if rng.below(2) == 0 { file.size } else { random_offset(edit rng, file.size) }
  var source = Source { file, size, limit: 1000 + rng.below(100_000) }
  check(format, edit source, edit rng)
}
