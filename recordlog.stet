// Lays records of any size across fixed, checksummed blocks, so that a reader can start anywhere,
// step over damage and recognize an unfinished final write.

pub module

import ./format
import ./writer

pub type BlockSize = format.BlockSize
pub type Format = format.Format
pub type Writer = writer.Writer
