// Lemmas that tie the calls which start from a log's end to the plain scan in contents.stet.

part of recordlog

// Whether `blocks` are at `offset` in `log`, and are whole ones unless the log ends with them.
spec fn are_blocks_of(format: Format, log: [u8], offset: Int, blocks: [u8]) -> Bool {
  end = offset + blocks.size
  appears_at(log, blocks, offset)
    and offset % format.block_size == 0
    and (end % format.block_size == 0 or end == log.size)
}

proof fn passes_piece(format: Format, offset: Int, blocks: [u8], at: Int, piece: Piece) {
  spec end = at + piece.size()

  require 0 <= offset <= at <= offset + blocks.size
  require is_piece_at(format, at, blocks[at - offset..], true, piece)

  claim every log: List<u8> {
    if are_blocks_of(format, log, offset, blocks)
        and contents.can_append_at(format, log, at)
        and end < offset + blocks.size {
      contents.can_append_at(format, log, end)
    }
  } by {
    contents.can_append_after(format, log, at, end)
  }

  claim every log: List<u8> {
    if are_blocks_of(format, log, offset, blocks)
        and contents.can_append_at(format, log, at)
        and piece is :fragment(header)
        and header.kind.ends_record {
      contents.is_settled_at(format, log, end)
    }
  } by {
    contents.last_fragment_settles(format, log, at, end)
  }
}

spec fn records_in(events: [Event]) -> [Entry] {
  events.flat_map(event => match event {
    :record(record) => [entry_of(record)]
    else => []
  })
}

// Whether `left` is the records that start before `before` and haven't been offered.
spec fn has_left(format: Format, log: [u8], before: Int, left: [Entry]) -> Bool {
  all = starting_before(format, log, before)
  left.is_prefix_of(all) and left.size + offer.calls.size == all.size
}

proof fn none_start_past_the_end(format: Format, before: Int, size: Int) {
  claim every log: List<u8> {
    if log.size == size {
      starting_before(format, log, min(before, size)) == starting_before(format, log, before)
    }
  }
}

proof fn splits_at(format: Format, start: Int, end: Int) {
  require 0 <= start <= end

  claim every log: List<u8> {
    starting_before(format, log, end)
      == starting_before(format, log, start)
        + contents.in_range(intact_records(format, log), start, end)
  } by {
    contents.ranges_add_up(format, log, 0, 0, start, end)
  }
}
