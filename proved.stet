// Proves the rules that take more than one function's claims to state. Nothing imports this file.

import ./recordlog { Ending, Format, Reader, Record, Skip }

pub data Failure {}

// A function that takes closures is only proved for those that it's passed. The proofs know
// nothing about what these operations do, so closures that call them stand for any caller's.
pub port Caller {
  read_at(offset: Size, edit into: [u8]) -> Int fails Failure
  on_record(record: Record) fails Failure
  on_skip(skip: Skip) fails Failure
}

pub fn drain_for_any_caller(edit reader: Reader) -> Ending? fails Failure {
  claim if succeeds { Caller.on_record.calls.size == recordlog.deliver.calls.size }

  recordlog.drain(
    edit reader,
    (offset, edit into) => Caller.read_at(offset, edit into),
    record => Caller.on_record(record),
    skip => Caller.on_skip(skip),
  )
}

pub fn recover_for_any_caller(format: Format) -> Ending fails Failure {
  recordlog.recover(
    format,
    (offset, edit into) => Caller.read_at(offset, edit into),
    record => Caller.on_record(record),
    skip => Caller.on_skip(skip),
  )
}
