import crc
import server/scenarios {
  CommandResult, check_all_or_nothing, check_concurrent, read_file_bytes, run_command, write_file,
}
import system { FakeDisk, FakeStdin }
import ./log_files { records_in, save_any_log }

// The log starts with the records "one", "two" and "three", at 0, 14 and 28.
fn with_log(scene: fn(List<u8>)) {
  scenarios.run(main, autostart: false, () => {
    expect run_command("append log", input: "one\ntwo\nthree\n") == CommandResult {}
    scene(read_file_bytes("log") else panic("the log was just written"))
  })
}

test "a log is read whole, or in ranges" with scenarios {
  with_log(_ => {
    expect run_command("read log") == CommandResult { stdout: "one\ntwo\nthree\n" }
    expect run_command("read log --end 20") == CommandResult { stdout: "one\ntwo\n" }
    expect run_command("read log --start 20") == CommandResult { stdout: "three\n" }
    expect run_command("read log --start 2 --end 1").exit_code == 2
  })
}

test "a line keeps its CR and its byte order mark" with scenarios {
  scenarios.run(main, autostart: false, () => {
    input = "\u{feff}a\r\n\r\nb"
    expect run_command("append log", input) == CommandResult {}
    expect run_command("read log") == CommandResult { stdout: "{input}\n" }
    expect run_command("last log") == CommandResult { stdout: "b\n\r\n\u{feff}a\r\n" }
    expect stored_log().size == 40
  })
}

test "the last records are printed newest first, ten unless a count is given" with scenarios {
  with_log(_ => {
    expect run_command("last log") == CommandResult { stdout: "three\ntwo\none\n" }
    expect run_command("last log --count 2") == CommandResult { stdout: "three\ntwo\n" }
    expect run_command("last log --count 1 --before 28") == CommandResult { stdout: "two\n" }
    expect run_command("last log --count 0") == CommandResult {}
    expect run_command("last log --before 0") == CommandResult {}
    expect run_command("last log --count=-1").exit_code == 2
    expect run_command("last missing").exit_code == run_command("read missing").exit_code == 1

    expect run_command("append log", input: "4\n5\n6\n7\n8\n9\n10\n11\n") == CommandResult {}
    expect run_command("last log")
      == CommandResult { stdout: "11\n10\n9\n8\n7\n6\n5\n4\nthree\ntwo\n" }
  })
}

test "last reports only the skips that it passes" with scenarios {
  with_log(bytes => {
    write_file("log", concat([bytes[..25], [bytes[25] ^ 1], bytes[26..]]))
    expect run_command("last log --count 1") == CommandResult { stdout: "three\n" }
    expect run_command("last log --before 28")
      == CommandResult { stdout: "one\n", stderr: "skipped bytes 14..28 (bad_checksum)\n" }
  })
}

test "the skip after a record is reported, though it's beyond the offset" with scenarios {
  with_log(bytes => {
    write_file("log", concat([bytes[..14], [bytes[14] ^ 1], bytes[15..]]))
    expect run_command(each("last log --before 1", "read log --end 1"))
      == CommandResult { stdout: "one\n", stderr: "skipped bytes 14..44 (bad_header)\n" }
  })
}

test "records that were moved are skipped, as when logs are joined" with scenarios {
  with_log(bytes => {
    write_file("log", bytes + bytes)
    expect run_command("read log") == CommandResult {
      stdout: "one\ntwo\nthree\n",
      stderr: "skipped bytes 44..88 (bad_header)\n",
    }

    write_file("log", bytes[..14] + bytes[28..])
    expect run_command("read log")
      == CommandResult { stdout: "one\n", stderr: "skipped bytes 14..30 (bad_header)\n" }
  })
}

// Returns what `last` would print if it read backward from `before` itself.
fn plain_last(log: [u8], before: Size) -> CommandResult {
  var stdout = "", stderr = ""
  recordlog.read_backward(
    format,
    log.size,
    (at, edit into) => {
      into.copy_from(log[at..at + into.size])
      into.size
    },
    record => {
      stdout += "{record.bytes.utf8_lossy()}\n"
      :go_on
    },
    skip => stderr.add("{skip}\n"),
    before,
  ) catch Unrecognized(refusal) {
    return CommandResult { exit_code: 1, stdout, stderr: "{stderr}error: {refusal}\n" }
  }

  CommandResult { stdout, stderr }
}

test "last prints what reading backward gives, however the log is torn or wiped" with scenarios {
  var writer = Writer.new(format), log = List<u8>()
  for record in ["one", "x".repeat(70_000), "two", "y".repeat(100_000)] {
    _ = writer.append(edit log, record)
  }

  (start, end) = each((0, 0), (0, 1), (0, 65_536), (14, 32_768), (70_061, 98_304), (99_000, 99_001))
  log[start..end].fill(0)
  log.truncate(each(5, 20, 70_061, 98_310, 150_000, log.size))
  scenarios.run(main, autostart: false, () => {
    write_file("log", log)
    for before in [0, 1, 14, 15, 70_047, 70_061, 70_062, 140_000, 1_000_000] {
      expect run_command("last log --before {before}") == plain_last(log, before)
    }
  })
}

test "paging back reads little of an unfinished write that's later"
    with Fs, Disk, FileInfo, FileControl = FakeDisk.new() {
  var writer = Writer.new(format), log = List<u8>()
  for record in ["one", "x".repeat(1_000_000)] { _ = writer.append(edit log, record) }
  io.save("log", log[..900_000])
  expect before_unfinished_write(io.open("log"), 900_000, 14) == 14
  expect Disk.read_at.calls.size <= 2
}

test "an unfinished write is reported, and then written over" with scenarios {
  with_log(bytes => {
    write_file("log", bytes[..42])
    expect run_command("read log") == CommandResult {
      stdout: "one\ntwo\n",
      stderr: "the log ends in an unfinished write at 28\n",
    }

    expect run_command("last log") == CommandResult { stdout: "two\none\n" }
    expect run_command("append log", input: "four\n")
      == CommandResult { stderr: "removing an unfinished write at 28\n" }
    expect run_command("read log") == CommandResult { stdout: "one\ntwo\nfour\n" }
  })
}

test "a damaged last block is kept, and appending resumes in the next" with scenarios {
  with_log(bytes => {
    write_file("log", concat([bytes[..14], "ruin", bytes[18..]]))
    expect run_command("append log", input: "four\n") == CommandResult {}
    expect run_command("read log")
      == CommandResult { stdout: "one\nfour\n", stderr: "skipped bytes 14..32768 (bad_header)\n" }
  })
}

fn stored_log() -> List<u8> {
  read_file_bytes("log") else panic("the log was just written")
}

test "append finishes the block if it's asked to, even with no lines" with scenarios {
  scenarios.run(main, autostart: false, () => {
    expect run_command("append log --finish-block") == CommandResult {}
    expect stored_log().is_empty()

    expect run_command("append log --finish-block", input: "one\ntwo\n") == CommandResult {}
    finished = stored_log()
    expect finished.size == 32_768
    expect run_command("append log --finish-block") == CommandResult {}
    expect stored_log() == finished

    expect run_command("append log", input: "three\n") == CommandResult {}
    expect stored_log().size == 32_784 and stored_log().starts_with(finished)
    expect run_command("append --finish-block log") == CommandResult {}
    expect stored_log().size == 65_536

    expect run_command("read log") == CommandResult { stdout: "one\ntwo\nthree\n" }
    expect run_command("last log") == CommandResult { stdout: "three\ntwo\none\n" }
  })
}

test "filler that was cut short is completed by the next append" with scenarios {
  with_log(_ => {
    expect run_command("append log --finish-block") == CommandResult {}
    finished = stored_log()
    write_file("log", finished[..4096])
    expect run_command("append log", input: "four\n") == CommandResult {}
    expect stored_log().size == 32_783 and stored_log().starts_with(finished)
    expect run_command("read log") == CommandResult { stdout: "one\ntwo\nthree\nfour\n" }
  })
}

fn expect_refusal(command: Str) {
  refused = run_command(command)
  expect refused.exit_code == 1 and refused.stdout == ""
  expect refused.stderr.contains("no header checks out")
}

const notes = "These are my notes, not a log.\n"

test "a file that isn't a log is refused, and stays as it was" with scenarios {
  scenarios.run(main, autostart: false, () => {
    write_file("notes", notes)
    command = each("append", "read", "last")
    refused = run_command("{command} notes", input: "four\n")
    expect refused.exit_code == 1 and refused.stdout == ""
    expect refused.stderr.starts_with("skipped bytes 0..31 (bad_header)\n") == (command != "append")
    expect refused.stderr.contains("no header checks out, so the file isn't a log")
    expect read_file_bytes("notes") == copy notes.bytes
  })
}

test "a file that isn't a log is only refused by a command that reads its start" with scenarios {
  scenarios.run(main, autostart: false, () => {
    write_file("notes", notes)
    expect run_command("read notes --start 1")
      == CommandResult { stderr: "skipped bytes 1..31 (unreadable_start)\n" }
    expect run_command("last notes --count 0") == CommandResult {}
    expect run_command("last notes --before 0") == CommandResult {}
    expect_refusal("last notes --before 1")
  })
}

test "a log is refused once the write that had its only good header is removed" with scenarios {
  scenarios.run(main, autostart: false, () => {
    expect run_command("append log", input: "x".repeat(40_000)) == CommandResult {}
    var log = stored_log()
    expect log.size == 40_022

    log[..32_768].fill(255)
    write_file("log", log[..33_000])
    expect run_command("append log")
      == CommandResult { stderr: "removing an unfinished write at 32768\n" }
    expect stored_log().size == 32_768
    expect_refusal(each("read log", "append log"))
  })
}

test "a ruined log is refused, though its record holds a fragment" with scenarios {
  with_log(bytes => {
    var writer = Writer.new(format), ruined = List<u8>()
    _ = writer.append(edit ruined, concat(["abc", bytes[14..28]]))
    ruined[0] ^= 1
    write_file("log", ruined)
    refused = run_command(each("append log", "last log"), input: "four\n")
    expect refused.exit_code == 1 and refused.stdout == ""
    expect read_file_bytes("log") == ruined
  })
}

test "whatever fails, a record of several blocks is added whole or not at all" with scenarios {
  with_log(_ => check_all_or_nothing("append log", input: "x".repeat(70_000), reads: ["read log"]))
}

test "whatever fails, a record whose block is finished is added whole or not at all"
    with scenarios {
  with_log(_ => {
    check_all_or_nothing("append log --finish-block", input: "four", reads: ["read log"])
  })
}

test "a failed sync is undone, even if the first try at that fails" with scenarios {
  faults = [
    "error(Disk.sync_yielding, 3, failed(other))",
    "error(Disk.size, 1, failed(other))",
    "late_power_loss(after_failed_sync, 1)",
  ].join(", ")
  with_log(_ => {
    check_all_or_nothing(
      "append log",
      input: "x".repeat(70_000),
      reads: ["read log"],
      replay: faults,
    )
  })
}

fn stored_records() -> List<List<u8>> { records_in("log", format) }

// Returns whether the append succeeded.
fn append_input(input: [u8], finish_block: Bool = false) -> Bool {
  with Stdin = FakeStdin.new(input) {
    append("log", Append { finish_block }) catch _ { return false }
  }

  true
}

type InputPart = lf | cr | byte_order_mark | byte(u8)

test "the records are every byte of the input but its LFs" (parts: List<InputPart>)
    with Fs, Disk, FileInfo, FileControl = FakeDisk.new() {
  var input = List<u8>()
  for part in parts {
    match part {
      :lf => input.push('\n')
      :cr => input.push('\r')
      :byte_order_mark => input.extend("\u{feff}")
      :byte(byte) => input.push(byte)
    }
  }

  var lines = input.split('\n').map(line => copy line)
  if lines.last() is some([]) { _ = lines.pop() }
  expect append_input(input)
  expect stored_records() == lines
}

test "an append that ran out of room costs no record that's synced later"
    with Fs, Disk, FileInfo, FileControl = FakeDisk.new() {
  expect append_input("one\n")
  Disk.max_file_size = 1_500_000
  expect not append_input("{"x".repeat(1_100_000)}\n".repeat(3))

  Disk.max_file_size = 1 << 30
  Disk.failing_syncs = 1
  expect not append_input("")
  expect append_input("paid\n", finish_block: true)
  Disk.restart(0)
  expect stored_records().map(record => record.utf8_lossy()) == ["one", "paid"]
}

// The input takes more than one batch, and its short lines are whole in the first.
fn two_batches() -> Text { "a\n{"x".repeat(batch_size)}\nb\n" }

fn expect_undone(earlier: List<List<u8>>, cut_power: fn()) {
  if each(false, true) { cut_power() }
  expect stored_records() == earlier

  expect append_input("paid\n")
  cut_power()
  expect stored_records() == earlier + [copy "paid".bytes]
}

test "whichever call to the disk fails, a failed append adds no record and costs none"
    with Fs, Disk, FileInfo, FileControl = FakeDisk.new() {
  save_any_log("log", format, ["one", "two"], in_filler: 100)
  earlier = stored_records()
  Disk.failing_calls = [each(0..40)]
  if append_input(two_batches(), finish_block: true) {
    Disk.failing_calls = []
    Disk.restart(0)
    expect stored_records().size == earlier.size + 3
  } else {
    expect_undone(earlier, () => Disk.restart(1))
  }
}

test "an append whose input fails adds no record and costs none, however much of it came"
    with Fs, Disk, FileInfo, FileControl = FakeDisk.new(), Stdin = FakeStdin.new("") {
  save_any_log("log", format, ["one", "two"], in_filler: 100)
  earlier = stored_records()
  input = two_batches()
  for chunk in input.bytes[..each(0, 2, input.size - 1, input.size)].chunks(65_536) {
    Stdin.read.answer_next(:ok(copy chunk))
  }

  Stdin.read.answer_next(:failed(:other))
  expect append("log", Append { finish_block: false }) fails io.Error { path: "standard input", .. }
  expect_undone(earlier, () => Disk.restart(1))
}

test "an append says so if it can't be undone" with scenarios {
  with_log(_ => {
    scenarios.set_disk_fault(:error_after(2), checks_next_run: false)
    failed = run_command("append log", input: "four\n")
    expect failed.exit_code == 1 and failed.stderr.starts_with("couldn't undo the append")
  })
}

// The first fragments of any two of these lines have the same CRC-32C.
fn line_with_checked_title(title: Str) -> List<u8> {
  concat([title, crc.crc32c(0, title).le_bytes(), "x".repeat(33_000), title])
}

test "a power cut doesn't join a record to the unfinished one that it replaces"
    with Fs, Disk, FileInfo, FileControl = FakeDisk.new(),
      Stdin = FakeStdin.new(line_with_checked_title("new")) {
  var writer = Writer.new(format), torn = List<u8>()
  _ = writer.append(edit torn, line_with_checked_title("old"))
  io.save("log", torn[..torn.size - 1])

  Disk.power_loss_after = each(0..8)
  append("log", Append { finish_block: false }) catch _ {}
  Disk.restart(each(0..100))

  file = io.open("log")
  _ = recordlog.recover(
    format,
    (at, edit into) => file.read_at(at, edit into),
    record => {
      expect record.bytes.first_items(3) == record.bytes.last_items(3)
    },
    _ => {},
  ) catch recordlog.Unrecognized(_) {
    // The power cut has ruined the first header, as well as losing the second.
    var replaced = List<u8>(), new_writer = Writer.new(format)
    _ = new_writer.append(edit replaced, line_with_checked_title("new"))
    left = io.read("log")
    expect left[..11] != torn[..11] and left[..11] != replaced[..11]
    return
  }
}

test "a read misses no record while an append replaces an unfinished write" with scenarios {
  with_log(bytes => {
    write_file("log", bytes[..42])
    reading = each("read log", "last log")
    check_concurrent(reading, "append log", second_input: "four\n{"x".repeat(33_000)}\nsix\n")
  })
}
