// Counts the bytes that opening two very large logs reads.

import recordlog { Ending, Format, Writer }

const format = Format {}
const mebibyte = 1 << 20

// The last bytes of a log. A read of any earlier one panics.
type Tail { bytes: List<u8>, log_size: Size, total_read: Int = 0 }

fn Tail.read_at(edit self, offset: Size, edit into: [u8]) -> Int {
  at = @bytes.size - (@log_size - offset)
  into.copy_from(@bytes[at..at + into.size])
  @total_read += into.size
  into.size
}

fn Tail.check_ending(edit self) {
  ending = recordlog.find_ending(format, @log_size, (at, edit into) => @read_at(at, edit into))
  if ending != (Ending { resume_at: @log_size, unfinished_size: 0 }) { panic("{ending}") }
}

fn many_records() {
  record = List.filled(100, u8('x'))
  var writer = Writer.new(format), bytes = List<u8>(), offsets = List<Size>()
  for left in reverse 0..10_000_000 {
    if left > 10_000 { bytes.clear() }
    offset = writer.append(edit bytes, record)
    if left < 10 { offsets.push(offset) }
  }

  if writer.position != 1_110_361_440 { panic("the log has {writer.position} bytes") }
  var tail = Tail { bytes, log_size: writer.position }, found = List<Size>()
  tail.check_ending()
  recordlog.read_backward(
    format,
    writer.position,
    (at, edit into) => tail.read_at(at, edit into),
    newest => {
      found.push(newest.offset)
      if found.size < 10 { :go_on } else { :stop }
    },
    skip => panic("{skip}"),
  )

  if found != offsets.reversed() { panic("found records at {found}") }
  if tail.total_read >= mebibyte { panic("read {tail.total_read} bytes") }
  Console.print("The ending and the last ten of ten million records take {tail.total_read} bytes.")
}

fn one_long_record() {
  var writer = Writer.new(format), bytes = List<u8>()
  _ = writer.append(edit bytes, "one")
  _ = writer.append(edit bytes, List.filled(400_000_000, u8('x')))

  var tail = Tail { bytes, log_size: writer.position }
  tail.check_ending()
  if tail.total_read >= mebibyte { panic("read {tail.total_read} bytes") }
  Console.print("The ending after a record of 400 MB takes {tail.total_read} bytes.")
}

fn main() {
  many_records()
  one_long_record()
}
