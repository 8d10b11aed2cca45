# Reviews
The owner has since settled gaps 1 to 5 as the package works. Gaps 6 to 10 and 12 were mended, and README.md gives the limits that remain, and gap 11.

## 2027-01-07, at 85fcb9c
**No bug was found.**

### What I tried
- **76,000 random logs,** through a program that imports the package, checked against the records that were really written. Blocks were 16 to 65,536 bytes, and logs were up to about 700 KB, with finished blocks, empty records, and records that end near a block or 64 KiB boundary. Most were then wiped, overwritten, cut or grown. I compared `recover`'s reader, `Reader.new` at an offset, adjacent ranges, `find_ending` and `read_backward`, with short reads. I also checked that every byte is accounted for, the limits on reading, and resuming with and without a cut. On some, the writer's bytes were compared with a separate encoder made from README.md.
- **Times,** which grew in line with the input: a million finished blocks, a record of 16 MB in 16-byte blocks, and reads of one byte each.
- **The demo,** with odd text, the largest offsets, links, pipes, folders, a log inside a log or a tar file, a log fed to itself, a file that's replaced during an append, a limit on file size, a kill, and eight writers at once. The ticket's ruined sector loses all 36 records without `--finish-block`, and none with it.
- **The importer's proof** passes with an empty cache, and fails if a claim in proved.stet is made false.

I didn't try a failed sync or a real power cut.

### Gaps for the owner to decide
I saw each of these. README.md or NOTES.md names the first five, and the owner has already settled 3 and 5.
1. **A wiped end is called an unfinished write, however many synced records it held.** Append `seq 1 20000`, and zero the file from 65,536 on. That loses 15,558 records in 8 blocks, but `read` only says "the log ends in an unfinished write at 65536", with no skip. The next append cuts there and reuses their offsets. A caller who takes an unfinished write for one that was never acknowledged won't learn of the loss.
2. **Another file of up to 10 bytes is overwritten.** After `echo hello > s`, `echo x | demo append s` removes `hello` as an unfinished write.
3. **A reader that's running while the writer cuts can deliver a record that isn't in the log.** It had the first 18 bytes of the record `pay Ann 100`. The writer cut those and wrote `pay Bob 100`. The reader gave `pay Ann 100`, with no skip. Filling with zeros in place of the cut gave the right answer.
4. **One bad byte can have a small log refused.** Append `seq 1 1000`, and zero byte 10. No record can be read, and the file is unrecognized.
5. **One bad header loses the undamaged records after it in its block.** With `seq 1 5000`, changing byte 10 loses 2,258. The skip is reported, and the demo exits with 0.
6. **The demo undoes only the batch that failed, and not the whole append.** Under `ulimit -f 3000`, with SIGXFSZ ignored, `seq 1 1000000 | demo append log` exits with 1 and leaves 129,887 of the lines, without saying so. Running it again would repeat them. README.md's "undoes a failed write" could be read as all or nothing.
7. **The demo drops the CR of a CR LF, and a byte order mark at the start of its input.** That's fair for lines of text, but isn't written down. The package itself keeps every byte.

## 2027-01-07, at 54726bb
**No bug was found.** This review looked where the one above didn't.

### What I tried
- **Failing system calls.** I ran the built demo's `append` 832 times with one call failed or killed (a sync, cut, write, read, lock and others), on new, clean, torn and ruined logs, and on one with torn filler. No earlier record was lost, exit code 0 always meant that every line was there, and the next append worked. A failed read or a full output makes `read` and `last` exit with 1. A closed standard stream doesn't harm the log.
- **Power cuts,** on a simulated disk, with the demo's `append` and the steps of README.md's third program. Each of thousands of logs had twelve in a row, at random points, and some garbled the torn sectors after a finished block. No acknowledged record was lost, none was made up, and both ways of finding the ending agreed.
- **Failed syncs over several runs,** on that disk. The demo undoes its own. See gaps 8 and 9 for what isn't undone.
- **256,000 logs of mixed blocks,** through a program that imports the package. Each block was the log's own, another log's, wiped or misplaced, in every combination of five blocks, and half of the logs were cut. At every offset, I compared two adjacent ranges, `Reader.new` and `read_backward` with one whole reader. I also drove readers by hand, with early and empty pushes, an early `close`, and `next` after the end.
- **A record of 4.4 GB,** and offsets past 2^32, through the demo. It read back, and was removed in 2 s once it was torn.
- **Other builds.** `stet release` passes, and the package's 118 tests pass as JavaScript and as Wasm.

I didn't try a real power cut.

### More gaps for the owner to decide
I saw each of these, and the seven above still stand. Gaps 8 and 9 were on the simulated disk, which loses what a failed sync should have saved, though it reads back until the power is cut.

8. **README.md's programs can lose records that they synced, if an earlier run's sync failed.** Run the first program 215 times, once more with its last sync failing, and then 500 times with success. All 716 records read back. After a power cut only 215 do, and 4085..13604 is skipped as `bad_header`. Finishing the block doesn't help. With the third program's steps, I wrote `one`, 5,000 bytes whose sync failed, and then `paid` with its block finished and synced. The power cut lost `paid`, and it was called an unfinished write, with no skip. README.md says that its examples don't undo a failed write, but only gives the cost of that for the demo. Callers will copy the examples, and `Writer.append`'s comment tells them just to read the log again after a failure.
9. **So can the demo, in a way that README.md doesn't name.** Append `one`. Append 3 MB with 1.5 MB free, which fails and leaves its first batch unsynced (gap 6). Free some space, and have the next append's first sync fail. Then `append --finish-block` of `paid` succeeds. After a power cut only `one` is left, with 1,114,098 bytes unfinished and no skip. A kill before the sync does the same as the full disk. The owner has accepted "a failed sync that it can't undo", but README.md puts that down to a failed cut or a kill, and the full disk needs neither.
10. **A block from another log with the same id is taken for the log's own.** Make two logs with `append --finish-block`, one of `a1`, `a2`, `a3` and one of `b1`, `b2`, `b3`, a line in each run. Copy the second's middle block over the first's, as a bad restore might. `read` prints `a1`, `b2`, `a3`, with no skip. README.md says that different ids prevent this, but all of its examples and the demo leave the id at 0.
11. **The demo stores nothing from slow input until it has 1 MiB or the input ends, and holds its lock meanwhile.** Pipe `(seq 1 1000; sleep 4)` into `append`, and end it with SIGTERM after 2 s. The file is empty, and a `read` in that time just waits. So it doesn't suit `tail -f`.
12. **Reading backward holds all of an unfinished write,** as README.md says. After `one` and a torn record of 4.35 GB, `last --count 1` took 4.2 GB of memory to print `one`, where `append` took under 1 MB. README.md's second program reads backward before it cuts, so it would need that memory to recover.
