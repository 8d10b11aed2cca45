# recordlog
A Stet package that lays records of any size across fixed, checksummed blocks, so that a reader can start anywhere, step over damage and recognize an unfinished final write.
