# recordlog
A Stet package that lays records of any size across fixed, checksummed blocks, so that a reader can start anywhere, step over damage and recognize an unfinished final write. It works on bytes and does no input or output itself.

Add it with `stet add PATH_TO_THIS_FOLDER local/recordlog`. This program, whose limits need `may edit orders.log`, recovers a log, prints its records and appends another:

```stet
import io
import local/recordlog { Format, Writer }

fn main() {
  // Give each log its own id, and keep it for as long as you keep the log.
  format = Format { log_id: 4021 }
  var log = io.open_appender("orders.log")  // Other writers wait until this is dropped.
  ending = recordlog.recover(
    format,
    (at, edit into) => log.file.read_at(at, edit into),
    record => Console.print("{record.offset}: {record.bytes.utf8_lossy()}"),
    skip => Log.line("{skip}"),
  )

  // This cuts off an unfinished write.
  kept = min(ending.resume_at, log.size)
  log.cut_to(kept)
  log.sync()  // Without this, a power cut could bring back what was cut off.

  // The zeros, if any, fill up a last block that can't be added to.
  var bytes = List.filled(ending.resume_at - kept, u8(0))
  var writer = Writer.new(format, ending.resume_at)
  _ = writer.append(edit bytes, "two teas")

  {
    log.add(bytes)
    log.sync()
  } catch e {
    // If these bytes stayed, a power cut could lose records that later runs sync.
    log.cut_to(kept)
    log.sync()
    fail e
  }
}
```

| Call | What it does |
|-|-|
| `Format { block_size, log_id }` | A log's settings, which its writer and readers must share. Blocks are 32 KiB unless you choose another power of two from 16 to 65,536. Logs with different ids reject each other's bytes. |
| `Writer.new(format, position)` | Starts a log, or continues one at `resume_at`. |
| `writer.append(edit out, record)` | Adds a record's bytes to `out`, and returns its offset in the log. |
| `writer.finish_block(edit out)` | Adds filler to `out` up to the next block boundary, where the next record then starts. At a boundary, it adds nothing. |
| `recover(format, read_at, on_record, on_skip)` | Reads a whole log, and returns its `Ending { resume_at, unfinished_size }`. It fails with `Unrecognized` if the file isn't this log. |
| `find_ending(format, size, read_at)` | Gives the same ending or refusal from the end of a log of `size` bytes. It doesn't check earlier records. |
| `read_backward(format, size, read_at, on_record, on_skip, before)` | Passes on the records newest first, for as long as `on_record` returns `:go_on` and not `:stop`. With `before`, it gives only those that start before that offset. To page back, pass the offset of the last record that you were given. |
| `Reader.new(format, offset)` | Takes bytes from any offset, and delivers the records from the next block boundary on. |
| `Reader.for_range(format, start, end)` | Delivers the records that start in a range. It reads from the start of the range's first block, and past `end` as far as the next record. If it can't read some bytes before its first record, it skips them as `unreadable_start`. The reader of an earlier range reports those too, so leave that cause out when you join ranges. |
| `drain(edit reader, read_at, on_record, on_skip)` | Runs either reader to its end. It returns the `Ending`, or none if this reader can't tell how the log ends. It fails as `recover` does. |
| `reader.push(offset, bytes)`, `close()`, `next()` | Drive a reader yourself, as for a stream or a growing file. `next` returns `:record`, `:skipped`, `:needs_bytes(offset)`, `:end_of_log`, `:end_of_range` or `:unrecognized`. |

### Give each log its own id
Choose a different `log_id` for each log, and keep it for as long as you keep the log. The file doesn't store it, and is refused with any other. So a log that you wrote with the default id, 0, has to stay at 0. The demo's logs all have that id.

**Logs with the same settings accept each other's blocks at the same offset.** If a bad restore puts one's block in the other, you're given its records in place of your own, with no skip. With different ids, that block is skipped as `bad_header`.

### When a write or a sync fails
**Undo it, as this page's programs do.** Cut the file back to its size before the records that you haven't yet synced, sync that, and fail. Then start again with a new `Writer`. Use an `io.Appender`, since an `io.File` can't be cut once its sync has failed.

Otherwise some of those records may stay, so trying again repeats them. Worse, what a failed sync should have saved still reads back, and no later sync saves it. Reading the log again shows nothing wrong, so later runs build on those bytes, and **a power cut can then lose records that they synced,** even in a finished block. That loss may look like an unfinished write, with no skip.

**A run that's killed, or whose cut fails too, isn't undone,** here or in the demo. Any of its records may stay, and it has the same risk:
- If its own sync had failed, a power cut can lose its records and those that later runs sync.
- If it hadn't synced yet, the next run's first sync saves what it left. If that's the sync that fails, the next run can't tell which bytes were lost, and doesn't cut them off. A power cut can then lose them, and records that later runs sync.

### Opening a log from its end
This program finds a log's ending and its last checkpoint, replays from there and appends:

```stet
import io
import local/recordlog { Format, Reader, Writer }

fn main() {
  // Give each log its own id, and keep it for as long as you keep the log.
  format = Format { log_id: 4021 }
  var log = io.open_appender("orders.log")  // Other writers wait until this is dropped.
  ending =
    recordlog.find_ending(format, log.size, (at, edit into) => log.file.read_at(at, edit into))

  var start: Size = 0  // With no checkpoint, the whole log is replayed.
  recordlog.read_backward(
    format,
    log.size,
    (at, edit into) => log.file.read_at(at, edit into),
    record => {
      if not record.bytes.starts_with("checkpoint") { return :go_on }
      start = record.offset
      :stop
    },
    _ => {},                   // The replay reports the same skips.
    before: ending.resume_at,  // Otherwise it would hold all of an unfinished write in memory.
  )

  // The checkpoint comes first, and then what follows it. This stops at an unfinished write too.
  var reader = Reader.for_range(format, start, ending.resume_at)
  _ = recordlog.drain(
    edit reader,
    (at, edit into) => log.file.read_at(at, edit into),
    record => Console.print("{record.offset}: {record.bytes.utf8_lossy()}"),
    skip => Log.line("{skip}"),
  )

  kept = min(ending.resume_at, log.size)
  log.cut_to(kept)
  log.sync()

  var bytes = List.filled(ending.resume_at - kept, u8(0))
  var writer = Writer.new(format, ending.resume_at)
  _ = writer.append(edit bytes, "two teas")
  _ = writer.append(edit bytes, "checkpoint")

  {
    log.add(bytes)
    log.sync()
  } catch e {
    // If these bytes stayed, a power cut could lose records that later runs sync.
    log.cut_to(kept)
    log.sync()
    fail e
  }
}
```

- **Finding the ending doesn't check earlier records,** or even the last one, and reports no damage. To check a log, use `recover`.
- `find_ending` reads nothing more than 64 KiB before the end of the last intact record. If there's none, it may read everything. Its memory doesn't grow with the log or its records.
- `read_backward` gives the records and skips of `Reader.for_range(format, 0, before)` in reverse, and refuses a file when that reader would, after the skip. An unfinished write is neither delivered nor skipped. When it gives you a record, it has read nothing more than 64 KiB before that record's start. It holds the records that start in one stretch of 64 KiB, finished or not.
- **To avoid holding an unfinished write in memory, find the ending first, and read only up to `resume_at`,** as above. Pass that as `before`, or as the end of a range from 0 or from a record, and you get the same records and skips. `recover`, and so the first program, does hold such a write. Any reader also holds a damaged record as far as its damage, even if a power cut caused that.
- Neither reads any byte more than twice, or any from `size` on. If a read before that gives nothing, they fail with `FileTooShort`. Don't cut the file while either is running.

### Finishing a block
An append usually lands in a disk sector that already holds synced records, and a power cut that ruins that sector loses them too. After an important record, finish its block, so that later writes leave it alone:

```stet
import io
import local/recordlog { Format, Writer }

fn main() {
  // Give each log its own id, and keep it for as long as you keep the log.
  format = Format { log_id: 4021 }
  var log = io.open_appender("orders.log")  // Other writers wait until this is dropped.
  ending =
    recordlog.find_ending(format, log.size, (at, edit into) => log.file.read_at(at, edit into))
  kept = min(ending.resume_at, log.size)
  log.cut_to(kept)
  log.sync()

  var bytes = List.filled(ending.resume_at - kept, u8(0))
  var writer = Writer.new(format, ending.resume_at)
  _ = writer.append(edit bytes, "paid in full")
  writer.finish_block(edit bytes)

  {
    log.add(bytes)
    log.sync()
  } catch e {
    // If these bytes stayed, a power cut could lose records that later runs sync.
    log.cut_to(kept)
    log.sync()
    fail e
  }
}
```

- **It costs the rest of the block,** which is up to `block_size - 11` bytes, or 32,757 by default. If you finish a block after every record, each takes at least a whole block.
- **It protects the block once the filler is synced,** and only if blocks are at least as large as what your disk writes at once, which is often 4 KiB. The write that adds the filler can still ruin the sector that it starts in.
- Filler gives no record, skip or unfinished write, however you read it. Only a `Reader.new` that starts partway through a block skips the rest of that block, filler included. "The format" gives its bytes.
- If a crash cuts filler short after its header, `resume_at` is the next boundary, so resuming completes it. With less than the header, it's an unfinished write.
- A log that never has a block finished is written as it always was. Don't give one that has to an earlier version of this package, which takes filler for damage.

### A file that isn't this log
A file is *unrecognized* if it has at least 11 bytes, isn't all zeros, and has no header that checks out where a reader looks for one. That's how any other file looks, or a log with another Format. All of its bytes are skipped, and the reader that would have given the ending refuses it instead, so the examples above leave it as it was. One good header of any kind is enough to recognize a file, even if its payload is torn or damaged. There are two limits:
- **A file of up to 10 bytes, or of zeros alone, is never refused,** since a crash in a log's first write leaves those. It's taken for an unfinished write, and resuming cuts off all of it.
- **A real log is refused if the first header of each block is ruined,** as when its only block is. A power cut during its first write can do that.

If you're sure of the file and its Format, import `Ending` and `Unrecognized` too, and go on at the next block. The rest of the first example then only adds zeros before it appends, and cuts nothing:

```stet
  ending = recordlog.recover(
    format,
    (at, edit into) => log.file.read_at(at, edit into),
    record => Console.print("{record.offset}: {record.bytes.utf8_lossy()}"),
    skip => Log.line("{skip}"),
  ) catch Unrecognized(_) {
    Ending { resume_at: format.next_boundary(log.size), unfinished_size: 0 }
  }
```

### Following a growing file across a crash
**A reader is no longer valid once the writer cuts the file.** It doesn't notice the cut, since it never asks for a byte twice. It may hold torn bytes that the writer has since replaced. It then loses good records that touch the same blocks as those bytes. It usually reports them as damage, but if the new bytes complete the torn ones, it silently delivers a record that isn't in the log. This applies to any reader that's running at the time, including one in `drain`. Do one of these:
- Have the writer never cut after a crash. It fills the file with zeros up to `format.next_boundary(size)`, and resumes there. Readers carry on as they are.
- Stop the readers while the writer cuts, and replace each with `Reader.for_range(format, last.offset + 1)`, where `last` is the last record that it delivered.

Either way, the writer still has to cut off a failed write or sync, or a power cut can lose records that it syncs later (see "When a write or a sync fails"). So give a reader bytes only between appends, as under `file.lock(shared: true)`. Otherwise it may deliver records that are then undone, and miss those that take their place.

## The demo
demo/main.stet keeps lines of text in a log. A record is every byte of its line but the LF, and a last line without an LF is a record too. `append` finds the ending from the end, so it lists no skipped ranges. Neither it nor `last` holds an unfinished write in memory, though `read` does. `append` takes turns with `read` and `last`, so don't pipe either into it on the same log. With `--finish-block`, `append` finishes the block before it syncs, even if there were no lines. If it's refused a file, it says why and exits with 1.

**An `append` that fails leaves just the records that the log had before,** whether it failed to write, to sync or to read its input, so you can run it again. It then exits with 1. If it's killed, or says that it couldn't undo the append, see the limit under "When a write or a sync fails". **It holds its lock, and acknowledges nothing, until its input ends,** so it doesn't suit `tail -f`. Only exit code 0 says that the lines are stored. Its memory grows with its longest line, and not with the number of lines.

    stet build demo/main.stet -o tmp/demo
    printf 'one\ntwo\nthree\n' | tmp/demo append tmp/log
    tmp/demo read tmp/log --end 20      # one, two
    tmp/demo read tmp/log --start 20    # three
    tmp/demo last tmp/log --count 2     # three, two (ten records unless you give a count)
    tmp/demo last tmp/log --before 28   # two, one
    truncate -s 42 tmp/log              # as if it had crashed
    echo four | tmp/demo append tmp/log # removing an unfinished write at 28
    tmp/demo read tmp/log               # one, two, four
    echo five | tmp/demo append tmp/log --finish-block  # the file now has 32,768 bytes

bench/main.stet times the package in memory. On one core, it read 100-byte records at about 1.6 GB/s and wrote them at 2 GB/s. A reader holds one record in memory, and the bytes that it hasn't used yet. It lets go of used bytes at a later push.

## The format
The format is this package's own. It resembles LevelDB's, but isn't compatible with it. A record is one *whole* fragment, or a *first*, any number of *middle* and a *last*. It's only split at block boundaries. If a block has 11 bytes or fewer left, they're padding. Each fragment has this header before its payload, with numbers in little-endian order:

| Bytes | Field |
|-|-|
| 0..4 | CRC-32C of the format's version (one byte, 2), then bytes 4..11, the header's offset in the log (8 bytes), the log id (4) and the block size (4) |
| 4..8 | The low 32 bits of the XXH64 (seed 0) of the record, from its first byte to the end of this fragment |
| 8..10 | The payload's size |
| 10 | 1 whole, 2 first, 3 middle, 4 last |

*Filler* is a header with 0 in bytes 4..8, the size of the rest of the block in bytes 8..10 and 5 in byte 10, and then zeros to the end of the block. Only its header is checked, and it never starts a block. If the block has 11 bytes or fewer left, it's finished with padding, which is just zeros.

The first checksum ties a fragment to its place, and the second ties it to the fragments before it. They catch accidents, and miss random damage about once in 2^32 times. A mix of two records is skipped as `bad_checksum`, and is missed no more often, whatever standard checksums the records hold. That's why the second isn't a CRC. They don't stop someone who can edit the file, or who crafts records to collide. A log in the format's first version is unrecognized.

**Sync the file after you resize it, and before you append.** Otherwise a power cut can leave what was cut off among the new bytes.

## What's proved
A record is *intact* if all of its fragments check out, and so does every header before it in the block where it starts. So an undamaged record that follows a ruined header in its block isn't intact.

For every block size, and every log of up to 2^48 bytes, however ruined:
- **What's appended reads back.** The writer follows the format, and no fragment crosses a block boundary. Appending to a new or resumed log adds just that record to its intact ones.
- **Finishing a block adds just filler or padding, up to the next boundary,** where the next record starts. No earlier byte changes, and a new or resumed log keeps the same intact records, in the same order.
- **Reopening an undamaged log never cuts into a finished block.** After you add a record or filler to a new or resumed log, it ends at its size, with nothing unfinished. While those bytes stay undamaged, they're never cut off and the file is never refused, whatever comes after them.
- **A reader delivers exactly the intact records of its range,** in order, however its bytes are split into chunks. It delivers each as soon as it has the bytes, before it asks for more. For `Reader.new`, the range is from the next block boundary on.
- **`drain` and `recover` pass on those records and no others,** and all of them if they succeed, however few bytes each read gives.
- **Writing over one block loses only records that touch it.** Cutting a log short loses none that ends before the cut.
- **Readers of adjacent ranges deliver each intact record exactly once** between them.
- **Resuming at an `Ending` loses no intact record, after any number of crashes.** It brings back no lost one, and the next record that's appended can be read. It cuts off only what looks like an unfinished write: any first and middle fragments at the log's end, and after them zeros, a fragment that's cut short, or up to 10 bytes. Synced records that were wiped to zeros at the log's end look like that too.
- **`find_ending` and `recover` give the same ending or refusal,** as does any reader that gives one.
- **`read_backward` passes on the intact records that start before its offset, newest first, each once, and no others.** If it succeeds without being told to stop, it has passed on all of them. After a stop, it passes on no record and reads nothing. It refuses only an unrecognized file.
- **`find_ending` and `read_backward` ask for no byte from `size` on,** and fail with `FileTooShort` just when a read gives nothing.
- **A callback's failure is never hidden.** After one, `drain`, `recover`, `find_ending` and `read_backward` don't succeed, refuse the file or call it too short.
- **No reader says to resume an unrecognized file, or refuses any other.** The same goes for `drain` and `recover`. An unrecognized file has no intact record. If you go on at its next block, as shown above, it still has none until you append one, which can then be read.
- `Reader.next` always returns and never panics.
- A reader asks for bytes only when it has less than a block of them unused. After a push, its buffer has at most twice its unused bytes, plus the new ones. That doesn't count the record that it's putting together, which can be of any size.

The demo takes a lock before it reads its file, and only cuts it or adds to it once `find_ending` has succeeded. After a cut, it adds nothing until a sync has succeeded. If an `append` succeeds, it has synced all that it added. If it fails after it has begun adding, it tries to cut the file back to the size that it first cut it to, and to sync that. Where that first cut is, and what it adds, are only tested.

The proofs go by two files that state the format apart from the code. layout.stet says which bytes hold a record or finish a block, and contents.stet says which records are intact and where a log ends. The rules that span several calls are in proved.stet.

The package's claims are also proved in a program that imports it, by `stet prove deps`. The gate checks that by test/importer_proof.sh, with an empty cache, since an importer gets neither proofs/found/ nor the search of `--thorough`.

Where the proofs stop:
- They assume that the bytes which a reader was given don't change while it's in use (see "Following a growing file across a crash"). They also assume that you only close a reader, or give it an empty read, at the log's end, and that any `size` you pass is the whole file's.
- "Intact" goes by the checksums. Damage that happens to match them would be delivered.
- The proofs say which records you get, but not that you're told of those that were lost. Skipped ranges are only tested.
- It's only tested that `drain`, `recover`, `find_ending` and `read_backward` always finish, and don't hang or panic on a ruined log.
- Those four calls reach your `read_at` and `on_record` through three one-line helpers, `fetch`, `deliver` and `offer`. That the helpers pass their arguments on is only tested.
- The proofs are about bytes in memory. Storing, syncing and resizing the file are the caller's.

## What's only tested
These are tested, mostly on logs that are damaged at random (rules.tests) or crash again and again (crashes.tests). Those tests also try the proved rules, against the records that were really written.
- A damaged record fails its checksums, and fragments of different records aren't joined, even if they hold checksums of their own (mixes.tests), within the limits under "The format".
- Skipped ranges: every byte is in a record, a skipped range, the unfinished write, padding or filler, each skip has the right cause, and `drain` passes it on.
- Filler gives no skip, and filler that's cut short or damaged is treated as this page says.
- All of an unrecognized file is skipped.
- A torn write is reported as unfinished, and not as damage.
- Which reader gives the ending or the refusal. Readers of adjacent ranges report, between them, just the skipped ranges and ending that one reader would, apart from `unreadable_start`.
- Any one reader accounts for each record that was written in its range, as delivered, skipped or unfinished.
- `read_backward` gives a forward reader's skips, in their places among the records, and refuses whenever that reader would.
- How much `find_ending` and `read_backward` read, and how far back, including on logs of 1.1 GB and 400 MB. With an unfinished write of 300 MB, the demo's `append` and `last` and this page's second program each take under 32 MB of memory. Otherwise the memory of `read_backward` was only measured by hand.
- Reading only up to `resume_at` misses no record or skip.
- The four calls that take callbacks finish, and a failure that they pass on is the callback's own.
- Both ways of following a growing file across a crash.
- This page's three programs work, and undo a failed write or sync on a simulated disk (test/failed_writes.sh).
- The demo works. It's also tried under simulated kills, power cuts, failing disks and failing input, and on a real file with a record of 128 MiB.

A caller's mistakes are checked at run time, and panic: a range that ends before it starts, a push at the wrong offset or after `close`, a count from `read_at` that's outside its buffer, and a log of more than 2^56 bytes.
