// Reads files that mix two records or two logs, as after a lost write or a bad restore. Many of the
// records hold checksums of their own, which must not cancel out the log's.

import crc
import fnv
import random
import xxh
import ./helpers {
  Found, appended, clean_end, events_of, finished, read_log, record, skip, small, write_all,
}
import ./recordlog { Event, Format, Reader, Skip }

type Seal = crc32c | crc32 | crc64 | adler32 | fnv32 | xxh32 | xxh64 | low_half_of_xxh64 | log

fn adler32(bytes: [u8]) -> u32 {
  var low: u32 = 1, high: u32 = 0
  for byte in bytes {
    low = (low + byte) % 65_521
    high = (high + low) % 65_521
  }

  (high << 16) | low
}

// Returns `part` with its checksum, as another format would store it, or as this one does.
fn sealed(part: [u8], seal: Seal, is_big_endian: Bool) -> List<u8> {
  checksum: List<u8> = match seal {
    :crc32c => crc.crc32c(0, part).le_bytes()[..]
    :crc32 => crc.crc32(0, part).le_bytes()[..]
    :crc64 => crc.crc64(0, part).le_bytes()[..]
    :adler32 => adler32(part).le_bytes()[..]
    :fnv32 => fnv.hash_32(part).le_bytes()[..]
    :xxh32 => xxh.xxh32(part).le_bytes()[..]
    :xxh64 => xxh.xxh64(part).le_bytes()[..]
    :low_half_of_xxh64 => u32.wrap(xxh.xxh64(part)).le_bytes()[..]
    :log => return write_all(Format {}, [part]).bytes
  }

  part + if is_big_endian { checksum.reversed() } else { checksum }
}

fn random_bytes(edit rng: random.Rng, size: Size) -> List<u8> {
  List.filled_by(size, _ => u8(rng.below(256)))
}

// What a reader must make of a log whose one record is a mix.
fn all_skipped(size: Size) -> Found {
  Found {
    records: [],
    skips: [Skip { start: 0, end: size, cause: :bad_checksum }],
    ending: clean_end(size),
  }
}

// A power cut can do this, if a record was written over an unfinished one with no sync between.
test "fragments of different records aren't joined, even at the right offsets" {
  var log = write_all(small, [List.filled(63, u8(1)), [3]])
  other = write_all(small, [List.filled(63, u8(2))])
  start = each(0, 32, 64)
  log.bytes[start..start + 32].copy_from(other.bytes[start..start + 32])
  found = read_log(small, log.bytes)
  expect found.records == log.records[1..]
  expect found.skips == [Skip { start: 0, end: 96, cause: :bad_checksum }]
}

test "fragments that end in their own CRC-32C aren't joined" {
  first = concat(["a".repeat(17), crc.crc32c(0, "a".repeat(17)).le_bytes()])
  other = concat(["b".repeat(17), crc.crc32c(0, "b".repeat(17)).le_bytes()])
  log = write_all(small, [first + [1]]).bytes[..32] + write_all(small, [other + [2]]).bytes[32..]
  expect events_of(Reader.new(small), log)
    == [:skipped(Skip { start: 0, end: 44, cause: :bad_checksum }), :end_of_log(clean_end(44))]
}

test "the first block of a long record isn't joined to the rest of another" {
  seal = each(Seal.crc32c, Seal.crc32, Seal.xxh32)
  var rng = random.new(1)
  for _ in 0..100 {
    same = random_bytes(edit rng, 33_000 - 64)
    logs = List.filled_by(2, _ => {
      start = sealed(random_bytes(edit rng, 60), seal, false)
      write_all(Format {}, [start + same + random_bytes(edit rng, 40_064 - 33_000)]).bytes
    })

    expect read_log(Format {}, logs[0][..32_768] + logs[1][32_768..]) == all_skipped(40_086)
  }
}

// Two records differ only in two sealed parts, and the mix has one part of each. It changes over
// anywhere between them, as a lost sector can inside a block.
test "no mix of two records is delivered, whatever checksums they hold" (seed: u64) {
  var rng = random.new(seed)
  for seal in Seal.all {
    format = Format { block_size: 16 << rng.below(6) }
    is_big_endian = rng.below(2) == 0
    part_size = 8 + rng.below(70)
    before = random_bytes(edit rng, rng.below(2) * rng.below(100))
    between = random_bytes(edit rng, rng.below(2) * rng.below(300))
    parts = List.filled_by(4, _ => sealed(random_bytes(edit rng, part_size), seal, is_big_endian))
    first = write_all(format, [before + parts[0] + between + parts[1]]).bytes
    second = write_all(format, [before + parts[2] + between + parts[3]]).bytes

    // A record's bytes lie where they would if the record ended with them.
    earliest = write_all(format, [before + parts[0]]).bytes.size
    latest = write_all(format, [before + parts[0] + between]).bytes.size
    for cut in earliest..=latest {
      found = read_log(format, first[..cut] + second[cut..])
      expect found.records == []
      if cut % format.block_size == 0 { expect found == all_skipped(first.size) }
    }
  }
}

// Each of three records has a block to itself, but the middle block is from another log.
fn with_foreign_block(own_id: u32, other_id: u32) -> List<Event> {
  format = Format { log_id: own_id }
  other_format = Format { log_id: other_id }
  var log = List<u8>(), other = List<u8>()
  for number in 1..=3 {
    log = finished(format, appended(format, log, "a{number}"))
    other = finished(other_format, appended(other_format, other, "b{number}"))
  }

  log[32_768..65_536].copy_from(other[32_768..65_536])
  events_of(Reader.new(format), log).first_items(3)
}

test "another log's block is skipped, unless the two have the same id" (own: u32, other: u32) {
  (own_id, other_id) = each((1, 2), (0, 0), (own, other))
  middle = if own_id == other_id { record(32_768, "b2") } else { skip(32_768, 65_536, :bad_header) }
  expect with_foreign_block(own_id, other_id) == [record(0, "a1"), middle, record(65_536, "a3")]
}
