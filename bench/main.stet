// Times writing and reading about 256 MB of log in memory, for records of several sizes.

import recordlog { Format, Writer }

const log_size = 1 << 28

fn speed(count: Int, size: Int, time: Duration) -> Text {
  seconds = time.float_seconds()
  "{(F64(size) / 1e6 / seconds).to_fixed(0)} MB/s ({(seconds * 1e9 / F64(count)).to_fixed(0)} ns each)"
}

fn time_records(edit log: List<u8>, record_size: Size) {
  record = List.filled_by(record_size, at => u8(at % 251))
  var writer = Writer.new(Format {}), written = 0, read_back = 0
  log.clear()

  started = Clock.monotonic()
  while log.size < log_size {
    _ = writer.append(edit log, record)
    written += 1
  }

  wrote = Clock.monotonic()
  _ = recordlog.recover(
    Format {},
    (at, edit into) => {
      bytes = log[at..].first_items(into.size)
      into[..bytes.size].copy_from(bytes)
      bytes.size
    },
    found => { read_back += Int(found.bytes.size == record_size) },
    skip => panic("{skip}"),
  )

  finished = Clock.monotonic()
  if read_back != written { panic("wrote {written} records, but read {read_back}") }
  writing = speed(written, log.size, wrote - started)
  reading = speed(written, log.size, finished - wrote)
  Console.print("{record_size}-byte records: write {writing}, read {reading}")
}

fn main() {
  // Filling the list first keeps page faults out of the times.
  var log = List.filled(log_size + (1 << 24), u8(1))
  for record_size in [16, 100, 1000, 100_000, 10_000_000] { time_records(edit log, record_size) }
}
