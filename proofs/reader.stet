// Lemmas that tie a reader's steps to the plain scan in contents.stet.

part of reader

// Bytes that end before a whole piece does can't complete a record.
proof fn Reader.has_no_piece(self) {
  require is_piece_at(@format, @input.offset, @input.bytes(), @input.is_closed, none)
  require if @phase is :in_garbage {
    @input.offset % @format.block_size == 0 or @input.offset == @input.end
  }

  claim @has_none_left(not @input.is_closed)
}

// A scan of the whole log finds the same piece. Unless that's a fragment, no record is in it.
proof fn Reader.passes_piece(self, piece: Piece) {
  require is_piece_at(@format, @input.offset, @input.bytes(), @input.is_closed, piece)

  spec at = @input.offset

  claim every log: List<u8> {
    if @input.is_from(log) {
      if piece is :fragment(header) {
        contents.fragment_at(@format, log, at) == header.fragment()
      } else {
        contents.fragment_at(@format, log, at) is none
          and scan(@format, log, at) == scan(@format, log, at + piece.size())
          and scan(@format, log, at)
            == scan(@format, log, contents.boundary_from(@format, at + piece.size()))
      }
    }
  }
}
