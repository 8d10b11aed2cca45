// Fails the disk under README.md's three programs. test/failed_writes.sh makes each a module.

import io
import system { FakeDisk }
import local/recordlog { Format }
import ./example_1
import ./example_2
import ./example_3
import ./log_files { records_in, save_any_log }

with Fs, Disk, FileInfo, FileControl = FakeDisk.new()

const format = Format { log_id: 4021 }

fn succeeds_in(example: Int) -> Bool {
  match example {
    1 => example_1.run() catch _ { return false }
    2 => example_2.run() catch _ { return false }
    else => example_3.run() catch _ { return false }
  }

  true
}

fn log_size() -> Size { io.read("orders.log").size }

fn records() -> List<List<u8>> { records_in("orders.log", format) }

// Returns how many writes, cuts and syncs the next run will make, by trying it.
fn count_changes(example: Int) -> Int {
  log = io.read("orders.log")
  earlier = Disk.changes_tried
  expect succeeds_in(example)
  count = Disk.changes_tried - earlier
  io.save("orders.log", log)
  count
}

fn run_with_last_sync_failing(example: Int) {
  Disk.failing_changes = [count_changes(example) - 1]
  expect not succeeds_in(example)
}

test "a failed sync costs none of the 500 records that are synced after it" {
  for _ in 0..215 { expect succeeds_in(1) }
  run_with_last_sync_failing(1)
  expect log_size() == 4085

  for _ in 0..500 { expect succeeds_in(1) }
  Disk.restart(0)
  expect log_size() == 13_585 and records().size == 715
}

test "the second and third programs undo a failed sync" {
  (example, size) = each((2, 40), (3, 32_768))
  expect succeeds_in(example)
  run_with_last_sync_failing(example)
  expect log_size() == size
}

test "whichever change fails, the run fails, and adds no record and costs none" {
  example = each(1..=3)
  save_any_log("orders.log", format, ["x".repeat(4060), "y"], in_filler: 5000)
  earlier = records()
  Disk.failing_changes = [each(0..count_changes(example))]
  expect not succeeds_in(example)
  if each(false, true) { Disk.restart(each(0..8)) }
  expect records() == earlier

  expect succeeds_in(3)
  Disk.lose_added_bytes()
  Disk.restart(0)
  expect records() == earlier + [copy "paid in full".bytes]
}

test "a write that only partly fits leaves no record, even after a power cut" {
  example = each(1..=3)
  expect succeeds_in(example)
  earlier = io.read("orders.log")
  Disk.free_bytes = each(0..[19, 40, 100][example - 1])
  expect not succeeds_in(example)
  Disk.restart(each(0..8))
  expect io.read("orders.log") == earlier
}
