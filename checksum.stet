// The checksum that ties a record's fragments together.
//
// It's a hash and not a CRC, since any part of a record that ends in its own CRC leaves that CRC in
// the same state. XXH64's state is much wider than the 32 bits that are stored, and carries on from
// one fragment to the next, so a mix of two records matches no more often than random bytes do.

import xxh { Xxh64 }
import ./layout

pub type RecordChecksum {
  hash: Xxh64,

  // The record so far, for claims.
  pub readonly covered: ProofOnly<List<u8>> = proof_only([]),
}
  claim has_hashed(@hash, @covered)

spec fn has_hashed(hash: Xxh64, bytes: [u8]) -> Bool {
  opaque

  hash.is_after_add(Xxh64.new(), bytes)
}

pub fn RecordChecksum.new() -> RecordChecksum {
  claim result.covered == []

  hash = Xxh64.new()
  RecordChecksum { hash }
}

// Adds a fragment's payload, and returns the checksum of the record so far.
pub fn RecordChecksum.add(edit self, payload: [u8]) -> u32 {
  claim @covered == old @covered + payload and result == layout.checksum_of(@covered)

  @hash.add(payload)
  proof carries_on(old @hash, @hash, @covered, payload)
  @covered = proof_only(@covered + payload)
  proof gives_the_checksum(@hash, @covered)
  u32.wrap(@hash.digest())
}

proof fn carries_on(was: Xxh64, now: Xxh64, bytes: [u8], payload: [u8]) {
  require has_hashed(was, bytes) and now.is_after_add(was, payload)

  claim has_hashed(now, bytes + payload)

  xxh.adds_join64(Xxh64.new(), was, now, bytes, payload)
}

proof fn gives_the_checksum(hash: Xxh64, bytes: [u8]) {
  require has_hashed(hash, bytes)

  claim u32.wrap(hash.hash_after([])) == layout.checksum_of(bytes)

  // Hashing in chunks gives what hashing at once does.
  xxh.adds_concatenate64(Xxh64.new(), hash, bytes, [])

  // That's what XXH64's definition says.
  xxh.new_matches_spec64(Xxh64.new(), 0, bytes)
}
