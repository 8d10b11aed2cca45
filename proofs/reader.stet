// Lemmas that tie a reader's steps to the plain scan in contents.stet.

part of reader

// What a reader's state says about the log that it's reading.
spec fn Reader.is_in_step(self, log: [u8]) -> Bool {
  at = @input.offset
  is_at_boundary = at % @format.block_size == 0 or at >= log.size
  is_unfinished = contents.is_unfinished(@format, log, @settled)
  resume_at = if @phase is :in_garbage {
    contents.boundary_from(@format, @settled)
  } else {
    @settled
  }

  (@stage is not :anchored or (at <= log.size and can_append_at(@format, log, resume_at)))
    and (@stage is not :anchored or finds_header(@format, log, 0))
    and (@stage is not :doubting or @has_found_no_header(log))
    and match @phase {
      :between_records => @settled == at and (at >= log.size or can_append_at(@format, log, at))
      :in_record =>
        is_at_boundary and (is_unfinished or not contents.is_unfinished(@format, log, at))
      :in_zeros => is_at_boundary and (is_unfinished or not contents.are_zeros_from(log, at))
      :in_garbage => @settled == at and (is_at_boundary or @stage is :unanchored)
    }
}

// Whether the bytes that were used are blocks with no header, and are settled unless they're zeros.
spec fn Reader.has_found_no_header(self, log: [u8]) -> Bool {
  at = @input.offset
  at <= log.size
    and (at % @format.block_size == 0 or at == log.size)
    and (@settled % @format.block_size == 0 or @settled == log.size)
    and @phase is not :in_record
    and finds_header(@format, log, 0) == finds_header(@format, log, at)
    and if @settled == 0 {
      every earlier in 0..at { log[earlier] == 0 }
    } else {
      log.size >= 11 and not contents.are_zeros_from(log, 0)
    }
}

// A header that a reader gets to is one that a scan from 0 finds, or comes after one in its block.
proof fn Reader.recognizes(self, header: Header) {
  require is_piece_at(@format, @input.offset, @input.bytes(), @input.is_closed, :fragment(header))
  require if @phase is :in_garbage { @input.offset % @format.block_size == 0 }

  claim every log: List<u8> {
    if @is_reading(log) { finds_header(@format, log, 0) }
  } by {
    contents.header_is_found(@format, log, 0, @input.offset)
  }
}

// A reader only looks for a piece where a fragment could start, and the same is true after it.
proof fn Reader.can_append_after(self, piece: Piece) {
  spec at = @input.offset
  spec end = if piece is :zeros(_) | :garbage(_) {
    at + contents.room_at(@format, at)
  } else {
    at + piece.size()
  }

  require is_piece_at(@format, at, @input.bytes(), @input.is_closed, piece)
  require if @phase is :in_garbage { at % @format.block_size == 0 }

  claim every log: List<u8> {
    if @is_reading(log) {
      can_append_at(@format, log, at) and can_append_at(@format, log, end)
    }
  } by {
    contents.can_append_after(@format, log, at, end)
  }

  claim every log: List<u8> {
    if @is_reading(log) and piece is :zeros(size) | :garbage(size) {
      contents.boundary_from(@format, at + size) == end
        and end % @format.block_size == 0
        and (at + size == end or at + size == log.size)
    }
  }

  claim every log: List<u8> {
    if @is_reading(log) and piece is :zeros(size) and contents.are_zeros_from(log, at + size) {
      contents.are_zeros_from(log, at) and contents.is_unfinished(@format, log, at)
    }
  }
}

// Bytes that end before a whole piece does can't complete a record.
proof fn Reader.has_no_piece(self) {
  require is_piece_at(@format, @input.offset, @input.bytes(), @input.is_closed, none)
  require if @phase is :in_garbage {
    @input.offset % @format.block_size == 0 or @input.offset == @input.end
  }

  claim @has_none_left(not @input.is_closed)
}

// A scan of the whole log finds the same piece. Unless that's a fragment, no record is in it.
proof fn Reader.passes_piece(self, piece: Piece) {
  require is_piece_at(@format, @input.offset, @input.bytes(), @input.is_closed, piece)

  spec at = @input.offset

  claim every log: List<u8> {
    if @input.is_from(log) {
      if piece is :fragment(header) {
        contents.fragment_at(@format, log, at) == header.fragment()
      } else {
        contents.fragment_at(@format, log, at) is none
          and scan(@format, log, at) == scan(@format, log, at + piece.size())
          and scan(@format, log, at)
            == scan(@format, log, contents.boundary_from(@format, at + piece.size()))
      }
    }
  }
}
