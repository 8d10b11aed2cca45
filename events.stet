// What a reader reports. Offsets count from the start of the log.

pub type Event =
  | record(Record)
  | skipped(Skip)
  | needs_bytes(Size)  // Push bytes from this offset on, or close the reader if there are none.
  | end_of_log(Ending)
  // The reader is done, and only one that read another part can say how the log ends.
  | end_of_range
  // In place of an ending, after a skip of all the bytes. See `Unrecognized`.
  | unrecognized

pub data Record { offset: Size, bytes: List<u8> }

// The bytes from `start` up to `end` gave no record. A new Skip begins wherever a lost record is
// seen to start, so two of them can be adjacent.
pub data Skip { start: Size, end: Size, cause: Cause }

// The first thing that was wrong in a skipped range.
pub type Cause =
  | bad_header     // The rest of that block can't be read.
  | bad_checksum   // A payload is damaged, or is part of some other record.
  | missing_start  // A fragment continues a record whose start wasn't read.
  | partial_block  // The reader was given too little of this block.
  | missing_end    // Another record starts before this one has ended.
  // A range has bytes before its first record that can't be read, and may have held records. The
  // reader of an earlier range reports them too, as damage or as an unfinished write.
  | unreadable_start

Skip is Shown {
  fn text(self) -> Text { "skipped bytes {@start}..{@end} ({@cause.name})" }
}

pub data Ending {
  // Where appending is safe. First set the file's size to this, and sync it. It's before the file's
  // end after an unfinished write, and beyond it if the last block is too damaged to add to, or
  // its filler is cut short.
  resume_at: Size,

  // How many bytes an unfinished final write left at `resume_at`, or 0 if there was none.
  unfinished_size: Size,
}

// What a caller who's reading backward wants after a record.
pub type Flow = go_on | stop

// A file has at least 11 bytes, isn't all zeros, and has no header that checks out. Resuming it
// could damage what someone else wrote, so there's no ending.
pub data Unrecognized {}

Unrecognized is Shown {
  fn text(self) -> LogLine {
    "no header checks out, so the file isn't a log, has another Format or is wholly ruined"
  }
}

// A read at `offset` gave nothing, though that's within the size that was given for the log.
pub data FileTooShort { offset: Size }

FileTooShort is Shown {
  fn text(self) -> LogLine {
    "the file is shorter than its given size, and has no byte at {@offset}"
  }
}
