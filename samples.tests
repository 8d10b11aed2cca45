// The logs that several files of tests share: fixed ones, and ones that are damaged at random.

import random
import ./helpers { Source, Written, small, write_all }
import ./recordlog { Format, Record, Writer }

// The records are at 0, 14 and 28, and the log has 44 bytes.
pub fn one_two_three() -> List<u8> {
  log = write_all(Format {}, ["one".bytes, "two".bytes, "three".bytes])
  expect log.records.map(record => record.offset) == [0, 14, 28] and log.bytes.size == 44
  log.bytes
}

// In small blocks, the records are at 0, 14 and 128, and the log has 142 bytes.
pub fn with_long_record() -> List<u8> {
  write_all(small, ["one".bytes, List.filled(60, u8('x')), "two".bytes]).bytes
}

// Its one record holds the fragment of "two", at that fragment's own offset.
pub fn holding_a_fragment() -> List<u8> {
  write_all(Format {}, [concat(["abc", one_two_three()[14..28]])]).bytes
}

pub data Sample { format: Format, written: Written, damaged: List<u8> }

// Many records end in zeros, since a reader could take those for space that was never written.
pub fn random_record(edit rng: random.Rng, format: Format) -> List<u8> {
  size = rng.below(if rng.below(3) == 0 { 3 * format.block_size } else { 12 })
  zeros_from = rng.below(2 * size + 1)
  List.filled_by(size, at => if at < zeros_from { u8(rng.below(256)) } else { 0 })
}

// Returns `log` with these records added. Half of the time, it also finishes blocks among them.
pub fn write_some(
  edit rng: random.Rng,
  format: Format,
  log: [u8],
  contents: [List<u8>],
) -> Written {
  var writer = Writer.new(format, log.size), written = Written { bytes: log, records: [] }
  finishes_blocks = rng.below(2) == 0
  for index in 0..=contents.size {
    while finishes_blocks and rng.below(3) == 0 {
      written.finished_at.push(writer.position)
      writer.finish_block(edit written.bytes)
    }

    if contents.get(index) is some(bytes) {
      written.records.push(Record { offset: writer.append(edit written.bytes, bytes), bytes })
    }
  }

  written
}

fn damage(edit rng: random.Rng, format: Format, edit log: List<u8>) {
  if log.is_empty() { return }
  at = rng.below(log.size)
  end = min(at + 1 + rng.below(2 * format.block_size), log.size)
  match rng.below(6) {
    0 => log[at] ^= u8(1 << rng.below(8))
    1 => log[at..end].fill(0)
    2 => for edit byte in log[at..end] { byte = u8(rng.below(256)) }
    3 => log.truncate(at)
    4 => log.grow_by(end - at, 0)
    else => {
      // One block is written over another.
      to = at - at % format.block_size
      from = rng.below(log.size) / format.block_size * format.block_size
      size = min(format.block_size, log.size - max(from, to))
      log.copy_items(from, to, size)
    }
  }
}

pub fn for_each_sample<E>(seed: u64, check: fn(Sample, edit random.Rng) fails E) fails E {
  var rng = random.new(seed)
  for round in 0..21 {
    // Small blocks have the most edges, and large ones are slow, so just one sample has those.
    doublings = if round < 20 { rng.below(4) } else { 4 + rng.below(9) }
    format = Format { block_size: 16 << doublings, log_id: u32(rng.below(3)) }
    contents = List.filled_by(rng.below(12), _ => random_record(edit rng, format))
    written = write_some(edit rng, format, [], contents)
    var damaged = copy written.bytes
    for _ in 0..rng.below(4) { damage(edit rng, format, edit damaged) }
    check(Sample { format, written, damaged }, edit rng)
  }
}

// Returns where a record's last fragment ends, given that each fragment has 11 bytes of header.
pub fn end_of(format: Format, record: Record) -> Int {
  beyond_first_block =
    record.bytes.size - (format.block_size - record.offset % format.block_size - 11)
  later_blocks = max(beyond_first_block, 0).ceil_div(format.block_size - 11)
  record.offset + record.bytes.size + 11 * (1 + later_blocks)
}

pub fn Sample.is_unchanged(self, start: Int, end: Int) -> Bool {
  @damaged.slice(start, end) == some(@written.bytes[start..end])
}

pub fn Sample.is_intact(self, record: Record) -> Bool {
  block_start = record.offset - record.offset % @format.block_size
  earlier = @written.records.filter(other => block_start <= other.offset < record.offset)
  is_continued = @written.records.any(other => other.offset < block_start < end_of(@format, other))
  @is_unchanged(record.offset, end_of(@format, record))
    and earlier.all(other => @is_unchanged(other.offset, other.offset + 11))
    and (not is_continued or @is_unchanged(block_start, block_start + 11))
}

pub fn resized(log: [u8], size: Size) -> List<u8> {
  List.filled_by(size, at => if at < log.size { log[at] } else { 0 })
}

// Returns an offset up to `size`, which is often at or near the start of a chunk.
pub fn random_offset(edit rng: random.Rng, size: Size) -> Size {
  anywhere = rng.below(size + 1)
  if rng.below(2) == 0 { return anywhere }
  (anywhere.round_up(65_536) + rng.below(25) - 12).clamp(0, size)
}

// Its records and its damage can each span several of the chunks that are read at a time.
pub fn for_each_long_sample<E>(seed: u64, check: fn(Format, edit Source, edit random.Rng) fails E)
    fails E {
  var rng = random.new(seed)
  format = Format { block_size: 16 << rng.below(13) }
  var contents = List<List<u8>>()
  for _ in 0..1 + rng.below(6) {
    stored_size = random_offset(edit rng, 200_000)
    size = stored_size * (format.block_size - 11) / format.block_size
    contents.push(List.filled(size, u8(rng.below(2))))
    for _ in 0..rng.below(4) { contents.push(random_record(edit rng, small)) }
  }

  var file = write_some(edit rng, format, [], contents).bytes
  for _ in 0..rng.below(4) {
    at = random_offset(edit rng, file.size - 1)
    match rng.below(4) {
      0 => file[at] ^= 1
      1 => file[at..max(at, random_offset(edit rng, file.size))].fill(0)
      2 => file[at..max(at, random_offset(edit rng, file.size))].fill(255)
      else => file.grow_by(rng.below(150_000), u8(rng.below(2)))
    }
  }

  size = if rng.below(2) == 0 { file.size } else { random_offset(edit rng, file.size) }
  var source = Source { file, size, limit: 1000 + rng.below(100_000) }
  check(format, edit source, edit rng)
}
