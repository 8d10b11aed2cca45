import server/scenarios {
  CommandResult, check_all_or_nothing, read_file_bytes, run_command, write_file,
}

// The log starts with the records "one", "two" and "three", at 0, 14 and 28.
fn with_log(scene: fn(List<u8>)) {
  scenarios.run(main, autostart: false, () => {
    expect run_command("append log", input: "one\ntwo\nthree\n") == CommandResult {}
    scene(read_file_bytes("log") else panic("the log was just written"))
  })
}

test "a log is read whole, or in ranges" with scenarios {
  with_log(_ => {
    expect run_command("read log") == CommandResult { stdout: "one\ntwo\nthree\n" }
    expect run_command("read log --end 20") == CommandResult { stdout: "one\ntwo\n" }
    expect run_command("read log --start 20") == CommandResult { stdout: "three\n" }
    expect run_command("read log --start 2 --end 1").exit_code == 2
  })
}

test "an unfinished write is reported, and then written over" with scenarios {
  with_log(bytes => {
    write_file("log", bytes[..42])
    expect run_command("read log") == CommandResult {
      stdout: "one\ntwo\n",
      stderr: "the log ends in an unfinished write at 28\n",
    }

    expect run_command("append log", input: "four\n")
      == CommandResult { stderr: "removing an unfinished write at 28\n" }
    expect run_command("read log") == CommandResult { stdout: "one\ntwo\nfour\n" }
  })
}

test "a damaged last block is kept, and appending resumes in the next" with scenarios {
  with_log(bytes => {
    write_file("log", concat([bytes[..14], "ruin", bytes[18..]]))
    expect run_command("append log", input: "four\n")
      == CommandResult { stderr: "skipped bytes 14..44 (bad_header)\n" }
    expect run_command("read log")
      == CommandResult { stdout: "one\nfour\n", stderr: "skipped bytes 14..32768 (bad_header)\n" }
  })
}

test "whatever fails, a record of several blocks is added whole or not at all" with scenarios {
  with_log(_ => check_all_or_nothing("append log", input: "x".repeat(70_000), reads: ["read log"]))
}
