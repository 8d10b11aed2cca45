// Lays records of any size across fixed, checksummed blocks, so that a reader can start anywhere,
// step over damage and recognize an unfinished final write.

pub module

import ./format

pub type BlockSize = format.BlockSize
pub type Format = format.Format
