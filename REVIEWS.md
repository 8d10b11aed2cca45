# Reviews

## 2027-01-07, at 85fcb9c
**No bug was found.**

### What I tried
- **76,000 random logs,** through a program that imports the package, checked against the records that were really written. Blocks were 16 to 65,536 bytes, and logs were up to about 700 KB, with finished blocks, empty records, and records that end near a block or 64 KiB boundary. Most were then wiped, overwritten, cut or grown. I compared `recover`'s reader, `Reader.new` at an offset, adjacent ranges, `find_ending` and `read_backward`, with short reads. I also checked that every byte is accounted for, the limits on reading, and resuming with and without a cut. On some, the writer's bytes were compared with a separate encoder made from README.md.
- **Times,** which grew in line with the input: a million finished blocks, a record of 16 MB in 16-byte blocks, and reads of one byte each.
- **The demo,** with odd text, the largest offsets, links, pipes, folders, a log inside a log or a tar file, a log fed to itself, a file that's replaced during an append, a limit on file size, a kill, and eight writers at once. The ticket's ruined sector loses all 36 records without `--finish-block`, and none with it.
- **The importer's proof** passes with an empty cache, and fails if a claim in proved.stet is made false.

I didn't try a failed sync or a real power cut.

### Gaps for the owner to decide
I saw each of these. README.md or NOTES.md names the first five, and the owner has already settled 3 and 5.
1. **A wiped end is called an unfinished write, however many synced records it held.** Append `seq 1 20000`, and zero the file from 65,536 on. That loses 15,558 records in 8 blocks, but `read` only says "the log ends in an unfinished write at 65536", with no skip. The next append cuts there and reuses their offsets. A caller who takes an unfinished write for one that was never acknowledged won't learn of the loss.
2. **Another file of up to 10 bytes is overwritten.** After `echo hello > s`, `echo x | demo append s` removes `hello` as an unfinished write.
3. **A reader that's running while the writer cuts can deliver a record that isn't in the log.** It had the first 18 bytes of the record `pay Ann 100`. The writer cut those and wrote `pay Bob 100`. The reader gave `pay Ann 100`, with no skip. Filling with zeros in place of the cut gave the right answer.
4. **One bad byte can have a small log refused.** Append `seq 1 1000`, and zero byte 10. No record can be read, and the file is unrecognized.
5. **One bad header loses the undamaged records after it in its block.** With `seq 1 5000`, changing byte 10 loses 2,258. The skip is reported, and the demo exits with 0.
6. **The demo undoes only the batch that failed, and not the whole append.** Under `ulimit -f 3000`, with SIGXFSZ ignored, `seq 1 1000000 | demo append log` exits with 1 and leaves 129,887 of the lines, without saying so. Running it again would repeat them. README.md's "undoes a failed write" could be read as all or nothing.
7. **The demo drops the CR of a CR LF, and a byte order mark at the start of its input.** That's fair for lines of text, but isn't written down. The package itself keeps every byte.
