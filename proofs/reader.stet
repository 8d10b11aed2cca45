// Lemmas that tie a reader's steps to the plain scan in contents.stet.

part of reader

// Whether a piece may be looked for at the next byte. In a partial block, there must be none left.
spec fn Reader.is_at_a_piece(self) -> Bool {
  @phase is not :in_partial_block or @input.offset == @input.end
}

// Whether the next bytes are a fragment that starts a record.
spec fn Reader.is_at_a_record(self) -> Bool {
  bytes = @input.bytes()
  bytes.size >= 11
    and contents.room_at(@format, @input.offset) > 11
    and contents.parse_header(@format, @input.offset, bytes[..11]) is some(found)
    and found.is_first
    and found.size() <= bytes.size
}

// What a reader's state says about the log that it's reading.
spec fn Reader.is_in_step(self, log: [u8]) -> Bool {
  at = @input.offset
  is_at_boundary = at % @format.block_size == 0 or at >= log.size
  is_unfinished = contents.is_unfinished(@format, log, @settled)
  resume_at = if @phase is :after_spent_block {
    contents.boundary_from(@format, @settled)
  } else {
    @settled
  }

  (@stage is not :anchored or (at <= log.size and can_append_at(@format, log, resume_at)))
    and (@stage is not :anchored or finds_header(@format, log, 0))
    and (@stage is not :doubting or @has_found_no_header(log))
    and match @phase {
      :between_records => @settled == at and (at >= log.size or can_append_at(@format, log, at))
      :in_record =>
        is_at_boundary and (is_unfinished or not contents.is_unfinished(@format, log, at))
      :in_zeros => is_at_boundary and (is_unfinished or not are_zeros_from(log, at))
      :after_spent_block => @settled == at and is_at_boundary
      :in_partial_block => @settled == at and @stage is :unanchored
    }
}

// Whether a reader that may give an ending is on its way to the log's own.
spec fn Reader.foresees_ending(self, log: [u8]) -> Bool {
  at = @input.offset
  place = match @phase {
    :in_record if is_torn(@format, log, at, @record.so_far(), false) => @settled
    :in_zeros if are_zeros_from(log, at) => @settled
    :after_spent_block => resume_place(@format, log, contents.boundary_from(@format, at))
    else => resume_place(@format, log, at)
  }

  @stage is :seeking | :unanchored
    or place == resume_place(@format, log, 0)
    or is_unrecognized(@format, log)
}

// Whether the bytes that were used are blocks with no header, and are settled unless they're zeros.
spec fn Reader.has_found_no_header(self, log: [u8]) -> Bool {
  at = @input.offset
  at <= log.size
    and (at % @format.block_size == 0 or at == log.size)
    and (@settled % @format.block_size == 0 or @settled == log.size)
    and @phase is not :in_record
    and finds_header(@format, log, 0) == finds_header(@format, log, at)
    and if @settled == 0 {
      every earlier in 0..at { log[earlier] == 0 }
    } else {
      log.size >= 11 and not are_zeros_from(log, 0)
    }
}

// A header that a reader gets to is one that a scan from 0 finds, or comes after one in its block.
proof fn Reader.recognizes(self, header: Header) {
  require is_piece_at(@format, @input.offset, @input.bytes(), @input.is_closed, :fragment(header))
  require @phase is not :in_partial_block

  claim every log: List<u8> {
    if @is_reading(log) { finds_header(@format, log, 0) }
  } by {
    contents.header_is_found(@format, log, 0, @input.offset)
  }
}

// A reader only looks for a piece where a fragment could start, and the same is true after it.
proof fn Reader.can_append_after(self, piece: Piece) {
  spec at = @input.offset
  spec end = if piece is :filler(_) | :zeros(_) | :garbage(_) {
    at + contents.room_at(@format, at)
  } else {
    at + piece.size()
  }

  require is_piece_at(@format, at, @input.bytes(), @input.is_closed, piece)
  require @phase is not :in_partial_block

  claim every log: List<u8> {
    if @is_reading(log) {
      can_append_at(@format, log, at) and can_append_at(@format, log, end)
    }
  } by {
    contents.can_append_after(@format, log, at, end)
  }

  claim every log: List<u8> {
    if @is_reading(log) and piece is :filler(size) | :zeros(size) | :garbage(size) {
      contents.boundary_from(@format, at + size) == end
        and end % @format.block_size == 0
        and (at + size == end or at + size == log.size)
    }
  }

  claim every log: List<u8> {
    if @is_reading(log) and piece is :zeros(size) and are_zeros_from(log, at + size) {
      are_zeros_from(log, at) and contents.is_unfinished(@format, log, at)
    }
  }
}

// Bytes that end before a whole piece does can't complete a record.
proof fn Reader.has_no_piece(self) {
  require is_piece_at(@format, @input.offset, @input.bytes(), @input.is_closed, none)
  require @is_at_a_piece()

  claim @has_none_left(not @input.is_closed)
}

// What's left of a log that has no whole piece is an unfinished write. So is all that isn't
// settled, unless that ends in zeros which something follows.
proof fn Reader.can_end_here(self) {
  spec at = @input.offset

  require is_piece_at(@format, at, @input.bytes(), true, none) and @input.is_closed

  claim every log: List<u8> {
    if @is_reading(log) {
      contents.is_unfinished(@format, log, at)
        and are_zeros_from(log, at) == (every byte in @input.bytes() { byte == 0 })
    }
  }
}

// A scan of the whole log finds the same piece. Unless that's a fragment, no record is in it.
proof fn Reader.passes_piece(self, piece: Piece) {
  require is_piece_at(@format, @input.offset, @input.bytes(), @input.is_closed, piece)

  spec at = @input.offset

  claim every log: List<u8> {
    if @input.is_from(log) {
      if piece is :fragment(header) {
        contents.fragment_at(@format, log, at) == header.fragment()
      } else {
        contents.fragment_at(@format, log, at) is none
          and scan(@format, log, at) == scan(@format, log, at + piece.size())
          and scan(@format, log, at)
            == scan(@format, log, contents.boundary_from(@format, at + piece.size()))
      }
    }
  }
}

// The records from a fragment on are the one that it starts, if that checks out, and the later
// ones.
proof fn Reader.passes_fragment(self, header: Header) {
  spec at = @input.offset
  spec end = at + header.fragment_size()

  require is_piece_at(@format, at, @input.bytes(), @input.is_closed, :fragment(header))

  claim every log: List<u8> {
    if @input.is_from(log) {
      later = in_range(scan(@format, log, end), @start, @end)
      contents.fragment_at(@format, log, at) == header.fragment()
        and log[at + 11..end] == @input.bytes()[11..end - at]
        and in_range(scan(@format, log, at), @start, @end)
          == if @start <= at < @end and record_at(@format, log, at, [], true) is some(bytes) {
            [Entry { offset: at, bytes }] + later
          } else {
            later
          }
    }
  }
}

// A piece that starts no record of the reader's range can be passed without losing one.
proof fn Reader.seeks_past(self, piece: Piece) {
  spec at = @input.offset

  require is_piece_at(@format, at, @input.bytes(), @input.is_closed, piece)
  require not (piece is :fragment(header) and header.kind.starts_record and at >= @start)

  claim every log: List<u8> {
    if @input.is_from(log) {
      in_range(scan(@format, log, at), @start, @end)
        == in_range(scan(@format, log, at + piece.size()), @start, @end)
    }
  }
}

// What padding, filler, zeros or garbage do to the place where the log ends.
proof fn Reader.resumes_past(self, piece: Piece) {
  spec at = @input.offset
  spec end = at + piece.size()

  require is_piece_at(@format, at, @input.bytes(), @input.is_closed, piece)

  claim every log: List<u8> {
    if @input.is_from(log) and piece is :padding(_) {
      resume_place(@format, log, at) == resume_place(@format, log, end)
    }
  }

  claim every log: List<u8> {
    if @input.is_from(log) and piece is :filler(_) | :zeros(_) | :garbage(_) {
      is_blank = piece is :zeros(_) and are_zeros_from(log, end)
      next = if piece is :zeros(_) { end } else { contents.boundary_from(@format, end) }
      are_zeros_from(log, at) == is_blank
        and is_torn(@format, log, at, @record.so_far(), false) == is_blank
        and resume_place(@format, log, at)
          == if is_blank { at } else { resume_place(@format, log, next) }
    }
  }
}

// A fragment starts or continues a torn record only if it checks out, and the rest is torn too.
proof fn Reader.resumes_past_fragment(self, header: Header) {
  spec at = @input.offset
  spec end = at + header.fragment_size()

  require is_piece_at(@format, at, @input.bytes(), @input.is_closed, :fragment(header))
  require @phase is not :in_partial_block

  claim every log: List<u8> {
    if @input.is_from(log) {
      is_first = header.kind.starts_record
      bytes = (if is_first { [] } else { @record.so_far() }) + @input.bytes()[11..end - at]
      goes_on = not header.kind.ends_record
        and header.record_checksum == layout.checksum_of(bytes)
        and is_torn(@format, log, end, bytes, false)
      not are_zeros_from(log, at)
        and is_torn(@format, log, at, @record.so_far(), false) == (goes_on and not is_first)
        and resume_place(@format, log, at)
          == if goes_on and is_first { at } else { resume_place(@format, log, end) }
    }
  } by {
    contents.fragment_is_not_zeros(@format, log, at, at)
  }

  claim every log: List<u8> {
    if @is_reading(log) and header.kind.starts_record {
      resume_place(@format, log, 0) == resume_place(@format, log, at)
    }
  } by {
    contents.ending_follows_anchor(@format, log, at)
  }
}

// What comes before the start of a record isn't the log's unfinished write.
proof fn Reader.ends_torn_record(self) {
  spec at = @input.offset

  require @is_at_a_record()

  claim every log: List<u8> {
    if @input.is_from(log) {
      not are_zeros_from(log, at) and not is_torn(@format, log, at, @record.so_far(), false)
    }
  }
}

// Bytes that end before a whole piece does are torn.
proof fn Reader.resumes_here(self) {
  spec at = @input.offset
  spec boundary = contents.boundary_from(@format, at)

  require is_piece_at(@format, at, @input.bytes(), true, none) and @input.is_closed

  claim every log: List<u8> {
    if @input.is_from(log) {
      is_torn(@format, log, at, @record.so_far(), false)
        and resume_place(@format, log, at) == at
        and (boundary < log.size or resume_place(@format, log, boundary) == boundary)
    }
  }
}
