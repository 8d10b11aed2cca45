// Lays records of any size across fixed, checksummed blocks, so that a reader can start anywhere,
// step over damage and recognize an unfinished final write.

pub module

import ./events
import ./format
import ./reader
import ./writer

pub type BlockSize = format.BlockSize
pub type Format = format.Format
pub type Writer = writer.Writer
pub type Reader = reader.Reader
pub type Event = events.Event
pub type Record = events.Record
pub type Skip = events.Skip
pub type Cause = events.Cause
pub type Ending = events.Ending
