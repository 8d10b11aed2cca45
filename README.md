# recordlog
recordlog is a Stet package for append-only files that have to survive a crash. You append records of any size, and read them back from the start, from the end or from any offset. A reader steps over damage, tells you which bytes it skipped, and says where appending can safely resume. The package works on bytes, and leaves reading, writing and syncing the file to you.

The writer splits each record into checksummed *fragments*, none of which crosses the boundary of a fixed-size *block*. This page uses three more terms:
- A record is *intact* if all of its fragments check out, and so does every fragment's header before it in the block where it starts. Those are the records that you get back.
- An *unfinished write* is what a crash leaves of the last record: its first and middle fragments, if any, and then zeros, a fragment that's cut short, or up to 10 bytes.
- A file is *unrecognized* if it has at least 11 bytes, isn't all zeros, and has no header that checks out where a reader looks for one. Any other kind of file looks like that, so the package refuses to resume it.

## Append, recover and read
Set `RECORDLOG` to the path of this folder. Then, in an empty folder, make a program and add the package to it:

```sh
stet new orders tool empty
cd orders
stet add "$RECORDLOG" local/recordlog
```

In package.stet, add the middle line here, which lets the program edit its log:

```text
limits src/main.stet
  may edit orders.log
  may run nothing
```

Put this in src/main.stet. It recovers a log, prints its records and appends another:

```stet
import io
import local/recordlog { Format, Writer }

fn main() {
  format = Format { log_id: 4021 }  // Give each log its own id.
  var log = io.open_appender("orders.log")  // Other writers wait until this is dropped.
  ending = recordlog.recover(
    format,
    (at, edit into) => log.file.read_at(at, edit into),
    record => Console.print("{record.offset}: {record.bytes.utf8_lossy()}"),
    skip => Log.line("{skip}"),
  )

  // Cut off any unfinished write, and sync.
  kept = min(ending.resume_at, log.size)
  log.cut_to(kept)
  log.sync()

  // Add the new bytes.
  var bytes = List.filled(ending.resume_at - kept, u8(0))
  var writer = Writer.new(format, ending.resume_at)
  _ = writer.append(edit bytes, "two teas")

  {
    log.add(bytes)
    log.sync()
  } catch e {
    // Undo a failed write or sync.
    log.cut_to(kept)
    log.sync()
    fail e
  }
}
```

Each run prints the records that the earlier runs appended, with their offsets. Here `truncate` tears the third record as a crash might, and the next run writes over it:

```console
$ stet run
$ stet run
0: two teas
$ stet run
0: two teas
19: two teas
$ truncate -s 50 orders.log
$ stet run
0: two teas
19: two teas
```

`recover` reads the log through your first callback, which copies some bytes from an offset and returns their count, or 0 at the end. It passes each record and each skipped range to the other two. It returns the log's *ending*, whose `resume_at` is where the next record belongs. Every program that appends then takes the same four steps:
1. **Cut** the file at `resume_at`, which removes an unfinished write.
2. **Sync** the cut before you add anything. Otherwise a power cut can leave what was cut off among the new bytes.
3. **Add** the writer's bytes, and sync them. If the last block can't be added to, `resume_at` is beyond the file's end, so zeros fill the gap first.
4. **Undo** a write or a sync that fails. Cut the file back to its size before the records that you haven't yet synced, sync that, and fail. Then start again with a new `Writer`. Use an `io.Appender`, since an `io.File` can't be cut once its sync has failed.

Read [How records can be lost](#how-records-can-be-lost) before you rely on a log.

## What's proved
These rules about [the calls](#the-calls) hold for every block size, and every log of up to 2^48 bytes, however ruined. They're also proved in a program that imports the package, by `stet prove deps`.

- **What's appended reads back.** The writer follows the format, and no fragment crosses a block boundary. Appending to a new or resumed log adds just that record to its intact ones.
- **A reader delivers exactly the intact records of its range,** in order, however its bytes are split into chunks. It delivers each before it asks for more bytes. `drain` and `recover` pass on those records and no others, and all of them if they succeed.
- **Readers of adjacent ranges deliver each intact record exactly once** between them.
- **Writing over one block loses only records that touch it.** Cutting a log short loses none that ends before the cut.
- **Resuming at an ending loses no intact record, after any number of crashes.** It cuts off only what looks like an unfinished write, and brings back no lost record. The next record that's appended can be read.
- **`find_ending` and `recover` give the same ending or refusal,** as does any reader that gives one.
- **You're never told to resume an unrecognized file, and no other file is refused.** Such a file has no intact record. If you go on at its next block, it still has none until you append one, which can then be read.
- **`read_backward` passes on the intact records that start before its offset, newest first, each once, and no others.** If it succeeds without being told to stop, it has passed on all of them. After a stop, it passes on no record and reads nothing.
- **`find_ending` and `read_backward` ask for no byte from `size` on,** and fail with `FileTooShort` just when a read gives nothing.
- **Finishing a block only adds filler or padding up to the next boundary,** where the next record starts. No earlier byte changes, and a new or resumed log keeps the same intact records, in the same order.
- **Reopening an undamaged log never cuts into what you added.** After you add a record or filler to a new or resumed log, it ends at its size, with nothing unfinished. While those bytes stay undamaged, they're never cut off and the file is never refused, whatever comes after them.
- **A callback's failure is never hidden.** After one, the call doesn't succeed, refuse the file or call it too short.
- **`Reader.next` always returns and never panics.** It asks for bytes only when it has less than a block of them unused. After a push, its buffer has at most twice its unused bytes, plus the new ones. That doesn't count the record that it's putting together.
- **The demo changes its file in a safe order.** It takes a lock before it reads, and only cuts or adds once `find_ending` has succeeded. After a cut, it adds nothing until a sync has succeeded. An `append` that succeeds has synced all that it added. One that fails after it has begun adding tries to cut the file back to where it first cut it, and to sync that.

The proofs are about bytes in memory, and they go by the checksums. They assume that the bytes which a reader was given don't change while it's in use, that you only close it or give it an empty read at the log's end, and that any `size` you pass is the whole file's.

## What's only tested
Most of these are tested on logs that are damaged at random, or that crash again and again. Power cuts are only simulated.

- You're told of what was lost. Every byte is in a record, a skipped range, the unfinished write, padding or filler, and each skip has the right cause and is passed on. Any one reader accounts for each record that was written in its range.
- A damaged record fails its checksums, and fragments of different records aren't joined, even if they hold checksums of their own.
- A torn write is reported as unfinished, and not as damage. All of an unrecognized file is skipped. Filler gives no skip, and is treated as NOTES.md says if it's cut short or damaged.
- Readers of adjacent ranges report, between them, just the skips and the ending or refusal that one reader would, apart from `unreadable_start`.
- `read_backward` gives a forward reader's skips in their places, and refuses whenever that reader would. Reading only up to `resume_at` misses no record or skip.
- `drain`, `recover`, `find_ending` and `read_backward` finish, and don't panic on a ruined log. A failure that they pass on is the callback's own. The three small functions in callbacks.stet, through which they call `read_at` and `on_record`, pass on their arguments and results.
- `find_ending` and `read_backward` read as little as this page says, even of a log of 1.1 GB. With an unfinished write of 300 MB, the demo's `append` and `last` and this page's second program each take under 32 MB of memory. Otherwise the memory of `read_backward` was only measured by hand.
- Both ways of following a growing file across a crash work.
- This page's three programs work, and undo a failed write or sync.
- The demo cuts at the right place and adds the right bytes, including under kills, power cuts, failing disks and failing input.

## How records can be lost
**A damaged header loses the rest of its block,** which is skipped, though it may hold thousands of undamaged records.

**A wiped end looks like an unfinished write,** however many synced records it held. There's no skip, and resuming cuts it off and reuses its offsets.

**A file of up to 10 bytes, or of zeros alone, is never refused,** since a crash in a log's first write leaves those. Resuming cuts off all of it, even if it wasn't a log.

**A real log is refused if the first header of each block is ruined.** One bad byte can do that to a log of one block, and so can a power cut during its first write. See [Going on from a refusal](#going-on-from-a-refusal).

**Logs with the same Format accept each other's blocks at the same offset.** If a bad restore puts one's block in the other, you're given its records in place of your own, with no skip. With different ids, that block is skipped as `bad_header`. So give each log its own `log_id`, and keep it. The file doesn't store its Format, and is refused with any other, so a log that has the default id, 0, has to stay at 0.

**A failed write or sync that isn't undone can cost later records.** Some of its own records may stay, so trying again repeats them. Worse, what a failed sync should have saved still reads back, and no later sync saves it. Later runs build on those bytes, and a power cut can then lose records that they synced, even in a finished block. That loss may look like an unfinished write, with no skip.

**A run that's killed, or whose cut fails too, isn't undone,** so any of its records may stay. It has that same risk if its own sync had failed. It also does if it hadn't synced yet and the next run's first sync fails, since the next run can't tell which bytes were lost.

**A power cut can ruin the disk sector that's being appended to,** along with the synced records that are already in it. See [Finishing a block](#finishing-a-block).

**A reader is no longer valid once the writer cuts the file,** even one inside `drain`, `find_ending` or `read_backward`. It may hold torn bytes that the writer has since replaced, and then loses the good records that touch their blocks. It usually reports those as damage, but if the new bytes complete the torn ones, it silently delivers a record that isn't in the log. It may also deliver records that are then undone, and miss those that take their place. See [Following a growing file](#following-a-growing-file).

**Damage that happens to match the checksums is delivered.** [The format](#the-format) says how rare that is.

## The calls
| Call | What it does |
|-|-|
| `Format { block_size, log_id }` | Holds the settings that a log's writer and readers must share. Blocks are 32 KiB unless you choose another power of two from 16 to 65,536. |
| `Writer.new(format, position)` | Starts a log, or continues one at `resume_at`. |
| `writer.append(edit out, record)` | Adds a record's bytes to `out`, and returns its offset in the log. |
| `writer.finish_block(edit out)` | Adds filler to `out` up to the next block boundary. |
| `recover(format, read_at, on_record, on_skip)` | Reads a whole log, and returns its `Ending { resume_at, unfinished_size }`, or fails with `Unrecognized`. |
| `find_ending(format, size, read_at)` | Gives the same ending or refusal from the end of a log of `size` bytes. It reports no damage, even in the last record, so use `recover` to check a log. |
| `read_backward(format, size, read_at, on_record, on_skip, before)` | Passes on records and skips, newest first, until `on_record` returns `:stop`. To page back, pass the offset of the last record that you were given as `before`. |
| `Reader.new(format, offset)` | Takes bytes from any offset, skips to the next block boundary, and delivers the records from there on. |
| `Reader.for_range(format, start, end)` | Delivers the records that start in a range. When you join ranges, leave out skips whose cause is `unreadable_start`, since an earlier range reports those bytes too. |
| `drain(edit reader, read_at, on_record, on_skip)` | Runs either reader to its end. It returns the `Ending`, or none if this reader can't tell how the log ends. It fails as `recover` does. |
| `reader.push(offset, bytes)`, `close()`, `next()` | Let you drive a reader yourself, as for a stream or a growing file. events.stet lists what `next` returns. |

A caller's mistakes panic. Those are a range that ends before it starts, a push at the wrong offset or after `close`, a count from `read_at` that's outside its buffer, and a log of more than 2^56 bytes.

### Opening a log from its end
This program finds a log's ending and its last checkpoint, replays from there and appends:

```stet
import io
import local/recordlog { Format, Reader, Writer }

fn main() {
  format = Format { log_id: 4021 }  // Give each log its own id.
  var log = io.open_appender("orders.log")  // Other writers wait until this is dropped.
  ending =
    recordlog.find_ending(format, log.size, (at, edit into) => log.file.read_at(at, edit into))

  var start: Size = 0  // With no checkpoint, the whole log is replayed.
  recordlog.read_backward(
    format,
    log.size,
    (at, edit into) => log.file.read_at(at, edit into),
    record => {
      if not record.bytes.starts_with("checkpoint") { return :go_on }
      start = record.offset
      :stop
    },
    _ => {},  // The replay reports the same skips.
    before: ending.resume_at,
  )

  // The checkpoint comes first, and then what follows it.
  var reader = Reader.for_range(format, start, ending.resume_at)
  _ = recordlog.drain(
    edit reader,
    (at, edit into) => log.file.read_at(at, edit into),
    record => Console.print("{record.offset}: {record.bytes.utf8_lossy()}"),
    skip => Log.line("{skip}"),
  )

  // Cut off any unfinished write, and sync.
  kept = min(ending.resume_at, log.size)
  log.cut_to(kept)
  log.sync()

  // Add the new bytes.
  var bytes = List.filled(ending.resume_at - kept, u8(0))
  var writer = Writer.new(format, ending.resume_at)
  _ = writer.append(edit bytes, "two teas")
  _ = writer.append(edit bytes, "checkpoint")

  {
    log.add(bytes)
    log.sync()
  } catch e {
    // Undo a failed write or sync.
    log.cut_to(kept)
    log.sync()
    fail e
  }
}
```

`find_ending` reads nothing more than 64 KiB before the end of the last intact record, and may read everything if there's none. When `read_backward` gives you a record, it has read nothing more than 64 KiB before that record's start. Neither reads any byte more than twice.

`find_ending` holds no record in memory. A reader holds one, and `read_backward` holds those that start in one stretch of 64 KiB. That includes all of an unfinished write, even in `recover`, and a damaged record as far as its damage. **To avoid holding an unfinished write, find the ending first, and read only up to `resume_at`,** as this program does.

### Finishing a block
After an important record, finish its block with *filler*, which readers pass over. Later writes then leave its disk sectors alone:

```stet
import io
import local/recordlog { Format, Writer }

fn main() {
  format = Format { log_id: 4021 }  // Give each log its own id.
  var log = io.open_appender("orders.log")  // Other writers wait until this is dropped.
  ending =
    recordlog.find_ending(format, log.size, (at, edit into) => log.file.read_at(at, edit into))

  // Cut off any unfinished write, and sync.
  kept = min(ending.resume_at, log.size)
  log.cut_to(kept)
  log.sync()

  // Add the new bytes.
  var bytes = List.filled(ending.resume_at - kept, u8(0))
  var writer = Writer.new(format, ending.resume_at)
  _ = writer.append(edit bytes, "paid in full")
  writer.finish_block(edit bytes)

  {
    log.add(bytes)
    log.sync()
  } catch e {
    // Undo a failed write or sync.
    log.cut_to(kept)
    log.sync()
    fail e
  }
}
```

- It costs the rest of the block, which is up to `block_size - 11` bytes. If you finish a block after every record, each takes at least a whole block.
- **It protects the block once the filler is synced,** and only if blocks are at least as large as what your disk writes at once, which is often 4 KiB. The write that adds the filler can still ruin the sector that it starts in.
- A version of this package that has no `finish_block` takes filler for damage, so don't give it such a log.

### Going on from a refusal
The programs above fail on an unrecognized file, and leave it as it was. If you're sure of the file and its Format, you can go on at its next block. Put these lines in place of the first program's call of `recover`. It then cuts nothing, and adds zeros before it appends:

```stet
  ending = recordlog.recover(
    format,
    (at, edit into) => log.file.read_at(at, edit into),
    record => Console.print("{record.offset}: {record.bytes.utf8_lossy()}"),
    skip => Log.line("{skip}"),
  ) catch recordlog.Unrecognized(_) {
    recordlog.Ending { resume_at: format.next_boundary(log.size), unfinished_size: 0 }
  }
```

### Following a growing file
Give a reader bytes only between appends, as under `file.lock(shared: true)`, since the writer has to cut off an append that fails. To follow the file across a crash, also do one of these:
- Have the writer fill the file with zeros up to `format.next_boundary(size)` and resume there, in place of cutting it. Readers carry on as they are.
- Stop the readers while the writer cuts, and replace each with `Reader.for_range(format, last.offset + 1)`, where `last` is the last record that it delivered.

## The demo
demo/main.stet keeps lines of text in a log, whose id is 0. A record is every byte of its line but the LF, and a last line without an LF is a record too.

    stet build demo/main.stet -o tmp/demo
    printf 'one\ntwo\nthree\n' | tmp/demo append tmp/log
    tmp/demo read tmp/log --end 20      # one, two
    tmp/demo read tmp/log --start 20    # three
    tmp/demo last tmp/log --count 2     # three, two (ten records unless you give a count)
    tmp/demo last tmp/log --before 28   # two, one
    truncate -s 42 tmp/log              # as if it had crashed
    echo four | tmp/demo append tmp/log # removing an unfinished write at 28
    tmp/demo read tmp/log               # one, two, four
    echo five | tmp/demo append tmp/log --finish-block  # the file now has 32,768 bytes

- `read` and `last` report skips on standard error, and still exit with 0. `append` finds the ending from the end, so it reports none. A refusal exits with 1.
- **Only exit code 0 says that the lines are stored.** An `append` that fails to write, to sync or to read its input undoes all of its lines and exits with 1, so you can run it again. It says so if it couldn't undo them.
- **`append` holds its lock until its input ends,** and writes nothing before that until it has 1 MiB. So it doesn't suit `tail -f`, and you mustn't pipe `read` or `last` into it on the same log.

## The format
The format resembles LevelDB's, but isn't compatible with it. A record is one *whole* fragment, or a *first*, any number of *middle* and a *last*. It's only split at block boundaries. If a block has 11 bytes or fewer left, they're padding. Each fragment has this header before its payload, with numbers in little-endian order:

| Bytes | Field |
|-|-|
| 0..4 | CRC-32C of the format's version (one byte, 2), then bytes 4..11, the header's offset in the log (8 bytes), the log id (4) and the block size (4) |
| 4..8 | The low 32 bits of the XXH64 (seed 0) of the record, from its first byte to the end of this fragment |
| 8..10 | The payload's size |
| 10 | 1 whole, 2 first, 3 middle, 4 last |

*Filler* is a header with 0 in bytes 4..8, the size of the rest of the block in bytes 8..10 and 5 in byte 10, and then zeros to the end of the block. It never starts a block. If the block has 11 bytes or fewer left, it's finished with padding, which is just zeros.

The first checksum ties a fragment to its place, and the second ties it to the fragments before it. They miss random damage about once in 2^32 times. A mix of two records is skipped as `bad_checksum`, and is missed no more often, whatever standard checksums the records hold. They don't stop someone who can edit the file, or who crafts records to collide.

## Working on the package
recordlog.stet has the public names, and writer.stet and reader.stet do the work. The proofs go by two files that state the format apart from the code: layout.stet says which bytes hold a record or finish a block, and contents.stet says which records are intact and where a log ends. The rules that span several calls are in proved.stet. The tests share helpers.tests and samples.tests. NOTES.md has the rules that must always hold, and some finer points.

`sh .ci/run` proves and tests everything. bench/main.stet times the package in memory, where one core writes or reads 100-byte records at 1 to 2 GB/s.
