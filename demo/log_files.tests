// Saves and reads logs on a simulated disk. test/failed_writes.sh uses these helpers too.

import io
import recordlog { Format, Writer }

// Saves a log of `records` that's clean, or has an unfinished write to cut off, or has filler to
// complete, which is cut short at `in_filler`.
pub fn save_any_log(path: Path, format: Format, records: List<Text>, in_filler: Size) {
  var writer = Writer.new(format), bytes = List<u8>()
  for record in records { _ = writer.append(edit bytes, record) }
  end = bytes.size
  writer.finish_block(edit bytes)
  io.save(path, bytes[..each(end, end - 1, in_filler)])
}

// Returns the records of a log that has no damage.
pub fn records_in(path: Path, format: Format) -> List<List<u8>> {
  file = io.open(path)
  var records = List<List<u8>>()
  _ = recordlog.recover(
    format,
    (at, edit into) => file.read_at(at, edit into),
    record => records.push(record.bytes),
    skip => panic("{skip}"),
  )

  records
}
