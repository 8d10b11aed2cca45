// Writes a log for README.md's programs to open. It holds "one", and then a record of 400 MB.

import io
import local/recordlog { Format, Writer }

pub fn write() {
  var writer = Writer.new(Format { log_id: 4021 }), bytes = List<u8>()
  for record in ["one", "x".repeat(400_000_000)] { _ = writer.append(edit bytes, record) }
  io.save("orders.log", bytes)
}
