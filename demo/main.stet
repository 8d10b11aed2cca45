// Keeps lines of text in a record log. It shows how to recover, append to and read a real file.

import cli
import io
import recordlog { Ending, Format, Reader, Skip, Unrecognized, Writer }
import streams
import system

// Keeps lines of text in a record log.
type Command =
  | append(log: cli.File, Append)  // add each line of standard input as a record
  | read(log: cli.File, Range)     // print each record that starts in a range of bytes
  | last(log: cli.File, Page)      // print the last records, newest first

data Append {
  finish_block: Bool,  // fill up the last block, so that later appends leave it alone
}

data Range {
  start: Size = 0,  // the range's first offset
  end: Size?,       // the offset after its last
} where start <= (end else start), "--start is after --end"

data Page {
  count: Size = 10,  // how many records to print at most
  before: Size?,     // the offset that they have to start before
}

Append is cli.Cli
Command is cli.Cli
Page is cli.Cli
Range is cli.Cli

// Nothing is added until the cut is on the disk, so no power cut can mix it with what was cut off.
claim before io.Appender.add(_, _) {
  io.Appender.sync returned _ and io.Appender.sync never failed
}

claim before io.Appender.add(_, _) {
  io.Appender.cut_to never failed
    and after io.Appender.cut_to(_, _) returned _ { io.Appender.sync returned _ }
}

// A file is only changed once its ending as a log has been found.
claim before io.Appender.cut_to(_, _) { recordlog.find_ending returned _ }
claim before io.Appender.add(_, _) { recordlog.find_ending returned _ }

// A log is only read under a lock, so no other run can cut it meanwhile.
claim before io.File.read_at(_, _, _) { io.File.lock returned _ or io.open_appender returned _ }
claim before io.File.size(_) { io.File.lock returned _ }

// Reading backward holds any unfinished write that it meets, so it starts no later than an ending.
claim before recordlog.read_backward(before: offset) {
  recordlog.find_ending failed
    or any recordlog.find_ending returned ending { offset <= ending.resume_at }
}

// No other call reads, changes or unlocks a log.
claim never uses files except [
  io.open_appender,
  io.Appender.add,
  io.Appender.cut_to,
  io.Appender.sync,
  io.open,
  io.File.lock,
  io.File.read_at,
  io.File.size,
]

const format = Format {}
const batch_size = 1 << 20

fn warn(skip: Skip) { io.print_error("{skip}") }

spec fn has_tried_to_undo() -> Bool {
  io.Appender.cut_to called
    and after io.Appender.cut_to(_, _) returned _ { io.Appender.sync called }
}

fn append(path: Path, options: Append) {
  // If it succeeds, all that it added is synced, and none of that was cut off.
  claim if succeeds {
    io.Appender.cut_to.calls.size == 1
      and after io.Appender.add(_, _) returned _ { io.Appender.sync returned _ }
  }

  // If it fails, it cuts the file back to where it began adding, and syncs that cut.
  claim if fails {
    after io.Appender.add(_, _) returned _ { has_tried_to_undo() }
  }

  claim after io.Appender.add(_, _) failed _ { has_tried_to_undo() }
  claim before io.Appender.cut_to(_, size) {
    every io.Appender.cut_to(_, earlier) returned _ { size == earlier }
  }

  var log = io.open_appender(path)  // Other writers wait until this is dropped.
  ending =
    recordlog.find_ending(format, log.size, (at, edit into) => log.file.read_at(at, edit into))
  if ending.unfinished_size > 0 {
    io.print_error("removing an unfinished write at {ending.resume_at}")
  }

  kept = min(ending.resume_at, log.size)
  log.cut_to(kept)

  {
    // This syncs even if there was nothing to cut, in case the last run was killed after its cut.
    log.sync()
    log.add(List.filled(ending.resume_at - kept, u8(0)))
    add_lines(edit log, options)
    log.sync()
  } catch e {
    undo(edit log, kept) catch problem {
      io.print_error("couldn't undo the append, so some of its lines may stay: {problem}")
    }

    fail e
  }
}

fn add_lines(edit log: io.Appender, options: Append) {
  var writer = Writer.new(format, log.size), batch = List<u8>()

  // `io.each_stdin_line` would drop the CR of a CR LF, and a byte order mark.
  var lines = streams.LineReader.new(system.no_limit)
  while lines.next(() => io.read_stdin_chunk()) {
    line = lines.line_with_ending()
    _ = writer.append(edit batch, line.strip_suffix("\n") else line)
    if batch.size >= batch_size {
      log.add(batch)
      batch.clear()
    }
  }

  if options.finish_block { writer.finish_block(edit batch) }
  log.add(batch)
}

// The next run would build on any bytes that stayed, even those that a failed sync has lost. The
// Appender only removes the last write if that fails, and tries just once after a failed sync.
fn undo(edit log: io.Appender, size: Size) {
  log.cut_to(size)
  log.sync()  // Without this, a power cut could bring the lines back.
}

fn open_to_read(path: Path) -> io.File {
  file = io.open(path)
  file.lock(shared: true)  // A writer's cut would make the reader invalid.
  file
}

fn print_records(path: Path, range: Range) {
  file = open_to_read(path)
  var reader = Reader.for_range(format, range.start, range.end else Size.largest())
  io.with_stdout(print => {
    ending = recordlog.drain(
      edit reader,
      (at, edit into) => file.read_at(at, edit into),
      record => {
        print(record.bytes)
        print("\n")
      },
      warn,
    )

    if ending is some(found) and found.unfinished_size > 0 {
      io.print_error("the log ends in an unfinished write at {found.resume_at}")
    }
  })
}

// Returns the ending of the file's first `size` bytes, or none if they're unrecognized.
fn ending_within(file: io.File, size: Size) -> Ending? {
  recordlog.find_ending(
    format,
    size,
    (at, edit into) => file.read_at(at, edit into),
  ) catch Unrecognized(_) {
    none
  }
}

// Whether the start of the file shows that no unfinished write starts before `offset`. Finding the
// real ending means reading all of such a write, which each page of older records would repeat.
//
// A write that's unfinished is still unfinished if the file is cut shorter. So if one starts before
// `offset`, a cut after its first header gives an ending before `offset` too. The cut is one block
// on, so that it has that header, and doesn't tear the short records before `offset`. If it tears a
// longer one, this says no, which only costs time.
fn is_finished_before(file: io.File, size: Size, offset: Size) -> Bool {
  cut = offset + format.block_size
  if cut >= size { return false }  // The real ending costs no more.

  // Unrecognized bytes have no header, so no unfinished record starts in them.
  ending = ending_within(file, cut) else return true
  offset <= ending.resume_at
}

// Returns `before`, or the start of an unfinished write if that's earlier. Reading backward from
// there gives the same records and skips, and doesn't hold that write in memory.
fn before_unfinished_write(file: io.File, size: Size, before: Size) -> Size {
  if is_finished_before(file, size, before) { return before }

  // An unrecognized file is left for `read_backward` to skip and refuse.
  ending = ending_within(file, size) else return before
  min(before, ending.resume_at)
}

fn print_last(path: Path, page: Page) {
  file = open_to_read(path)
  if page.count == 0 { return }

  size = file.size()
  before = before_unfinished_write(file, size, page.before else Size.largest())
  var left: Int = page.count
  io.with_stdout(print => {
    recordlog.read_backward(
      format,
      size,
      (at, edit into) => file.read_at(at, edit into),
      record => {
        print(record.bytes)
        print("\n")
        left -= 1
        if left > 0 { :go_on } else { :stop }
      },
      warn,
      before,
    )
  })
}

fn main() -> u8 {
  command = cli.read<Command>("demo") catch e { return cli.report(e) }
  match command {
    :append(log, options) => append(log.path(), options)
    :read(log, range) => print_records(log.path(), range)
    :last(log, page) => print_last(log.path(), page)
  }

  0
}
