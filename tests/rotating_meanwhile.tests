// A writer adds to the log, or rotates it, while it's being scanned across rotations.

import io
import keywatch { Checkpoint, LogRewritten, RotatedReport, Watchlist }
import system { FakeDisk }
import tasks
import ./helpers { SharedDisk, Write, add }

with Fs, Disk, FileInfo, FileControl = FakeDisk.new()

const watched = Watchlist(["a"]) catch _ { panic("this is a valid key") }

data RegistryDown {}

// It rejects every value, so that each record shows. It takes two seconds to judge WAIT.
fn accepts(_key: Str, value: Str) -> Bool {
  if value == "WAIT" { _ = tasks.sleep(2s) }
  if value == "FAIL" { fail RegistryDown {} }
  false
}

fn scan(from: Checkpoint = Checkpoint(), paths: [Path] = ["log.1", "log"]) -> RotatedReport {
  keywatch.scan_rotated(keywatch.open_rotated(paths, io.open), from, watched, accepts)
}

// Makes the change while the registry is judging WAIT.
fn scan_during(change: fn() fails io.Error) -> RotatedReport {
  tasks.all(
    () => scan(),
    () => {
      _ = tasks.sleep(1s)
      change()
    },
  ).0
}

// The value of each alert, or a question mark for an unreadable line.
fn RotatedReport.values(self) -> List<Text> {
  @findings.map(found => if found.finding is :alert(alert) { alert.value } else { "?" })
}

test "a rotation during a scan loses nothing" {
  add("a=WAIT\n", to: "log.1")
  add("a=1\n")
  first = scan_during(() => {
    add("a=2\n")
    io.rename("log.1", "log.2")
    io.rename("log", "log.1")
    add("a=3\n")
  })

  expect first.findings.map(found => found.file) == ["log.1", "log", "log"]
  expect first.values() + scan(first.checkpoint).values() == ["WAIT", "1", "2", "3"]
}

test "a file that gains a line while it's scanned isn't left yet" {
  add("a=WAIT\na=", to: "log.1")
  add("a=2\n")
  first = scan_during(() => add("1\n", to: "log.1"))
  expect first.values() == ["WAIT"] and not first.stopped_early
  expect scan(first.checkpoint).values() == ["1", "2"]
}

test "a newer file that's copied and emptied before the scan reaches it fails the scan" {
  add("a=WAIT\n", to: "log.1")
  add("a=1\na=2\n")
  refill = each("", "a=3\n", "a=1\na=3\na=4\n")
  expect scan_during(() => {
    io.rename("log.1", "log.2")
    add(io.read_text("log"), to: "log.1")
    Fs.write_file("log", refill)
  }) fails LogRewritten { name: "log" }

  expect scan(paths: ["log.2", "log.1", "log"]).values()[..3] == ["WAIT", "1", "2"]
}

test "an older file that's cut while it's scanned fails the scan" {
  add("a=WAIT\n", to: "log.1")
  add("a=1\n")
  expect scan_during(() => Fs.write_file("log.1", "")) fails LogRewritten { name: "log.1" }
}

test "a registry that fails in a newer file fails the whole scan" {
  add("a=1\n", to: "log.1")
  add("a=FAIL\n")
  expect scan() fails RegistryDown {}
}

const three_files: List<Path> = ["log.2", "log.1", "log"]

fn calls_of_a_scan() -> Int {
  with Disk = SharedDisk {} {
    _ = scan(paths: three_files)
    Disk.calls
  }
}

test "a writer may finish one file and move to the next at any moment of a scan" {
  add("a=1\n", to: "log.2")
  add(each("a=2\na=", "a="), to: "log.1")
  add("")
  expected: List<Text> = if io.read("log.1").size > 2 {
    ["1", "2", "3", "4"]
  } else {
    ["1", "3", "4"]
  }

  writes: List<Write> = [:append("log.1", "3\n"), :append("log", "a=4\n")]
  first = with Disk = SharedDisk { before_call: each(1..=calls_of_a_scan()), writes } {
    scan(paths: three_files)
  }

  expect first.values() + scan(first.checkpoint, three_files).values() == expected
}

test "a file's first line may be finished at any moment, and no record is examined twice" {
  add("a=1\n", to: "log.2")
  add("a=", to: "log.1")
  add("a=3\n")
  calls = calls_of_a_scan()
  var outcomes = List<List<Text>>()
  for before_call in 1..=calls {
    Fs.write_file("log.1", "a=")
    first = with Disk = SharedDisk { before_call, writes: [:append("log.1", "2\n")] } {
      scan(paths: three_files)
    }

    outcomes.push(first.values() + scan(first.checkpoint, three_files).values())
  }

  // It's a record until the scan has left its file, and from then on it's a torn line.
  outcomes.dedup()
  expect outcomes == [["1", "2", "3"], ["1", "?", "3"]]
}
