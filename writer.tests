import codec
import ./header { Kind }
import ./helpers { small, small_with_id }

// Returns the offset, kind and payload size of each fragment that a record becomes.
fn fragments(position: Size, record_size: Size) -> List<(Int, Kind, Int)> {
  var writer = Writer.new(small, position), log = List.filled(position, u8(0))
  var at = writer.append(edit log, List.filled(record_size, u8(7)))
  var found = List<(Int, Kind, Int)>()
  while at < log.size {
    header = Header.decode(small, at, log[at..]) else panic("no header at {at}")
    found.push((at, header.kind, Int(header.payload_size)))
    at += header.fragment_size()
  }

  found
}

test fragments {
  0, 0   => [(0, :whole, 0)]
  0, 21  => [(0, :whole, 21)]
  0, 22  => [(0, :first, 21), (32, :last, 1)]
  0, 42  => [(0, :first, 21), (32, :last, 21)]
  0, 43  => [(0, :first, 21), (32, :middle, 21), (64, :last, 1)]
  20, 2  => [(20, :first, 1), (32, :last, 1)]
  21, 0  => [(32, :whole, 0)]
  31, 21 => [(32, :whole, 21)]
}

test "the position follows the output" (records: List<List<u8>>) {
  var writer = Writer.new(small), log = List<u8>()
  for record in records { _ = writer.append(edit log, record) }
  expect writer.position == log.size
}

// These bytes were worked out by another program, from the format's description. If they change,
// logs that are already stored can't be read.
test "the stored format doesn't change" {
  var writer = Writer.new(small_with_id), log = List<u8>()
  for record in [
    "123456789",
    "ab",
    "0123456789abcdefghi",
    "",
    "Nobody inspects the spammish repetition",
  ] {
    _ = writer.append(edit log, record)
  }

  expect codec.hex(log)
    == [
      "82d70de683aee640090001313233343536373839640591c35b6e8ca901000261",
      "d9b28702614ad092010004629a8ef1f2207dc08b090002303132333435363738",
      "4870366bbb0dace70a0004396162636465666768690000000000000000000000",
      "dd874d5399e9d8510000011a1b1c4d454150870a00024e6f626f647920696e73",
      "72007da48cd7e186150003706563747320746865207370616d6d697368207265",
      "c61d75b6f18b378a0800047065746974696f6e",
    ].join("")
}

fn filler_at(position: Size) -> Text {
  var writer = Writer.new(small_with_id, position), out = List<u8>()
  writer.finish_block(edit out)
  codec.hex(out)
}

// These were worked out by another program too.
test filler_at {
  14 => "3946ee720000000007000500000000000000"
  52 => "934c3ab80000000001000500"
  53 => "0000000000000000000000"
  64 => ""
}
