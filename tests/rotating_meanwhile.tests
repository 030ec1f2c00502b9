// A writer adds to the log, or rotates it, while it's being scanned across rotations.

import io
import keywatch { Checkpoint, LogRewritten, RotatedReport, Watchlist }
import system { FakeDisk, OpenFile }
import tasks

with Fs, Disk, FileInfo, FileControl = FakeDisk.new()

const watched = Watchlist(["a"]) catch _ { panic("this is a valid key") }

data RegistryDown {}

// It rejects every value, so that each record shows. It takes two seconds to judge WAIT.
fn accepts(_key: Str, value: Str) -> Bool {
  if value == "WAIT" { _ = tasks.sleep(2s) }
  if value == "FAIL" { fail RegistryDown {} }
  false
}

fn add(path: Path, text: Str) { io.open_to_write(path).add(text) }

fn scan(from: Checkpoint = Checkpoint(), paths: [Path] = ["log.1", "log"]) -> RotatedReport {
  keywatch.scan_rotated(paths.map(path => io.open(path)), from, watched, accepts)
}

// Makes the change while the registry is judging WAIT.
fn scan_during(change: fn() fails io.Error) -> RotatedReport {
  tasks.all(
    () => scan(),
    () => {
      _ = tasks.sleep(1s)
      change()
    },
  ).0
}

// The value of each alert, or a question mark for an unreadable line.
fn RotatedReport.values(self) -> List<Text> {
  @findings.map(found => if found.finding is :alert(alert) { alert.value } else { "?" })
}

test "a rotation during a scan loses nothing" {
  add("log.1", "a=WAIT\n")
  add("log", "a=1\n")
  first = scan_during(() => {
    add("log", "a=2\n")
    io.rename("log.1", "log.2")
    io.rename("log", "log.1")
    add("log", "a=3\n")
  })

  expect first.findings.map(found => found.file) == ["log.1", "log", "log"]
  expect first.values() + scan(first.checkpoint).values() == ["WAIT", "1", "2", "3"]
}

test "a file that gains a line while it's scanned isn't left yet" {
  add("log.1", "a=WAIT\na=")
  add("log", "a=2\n")
  first = scan_during(() => add("log.1", "1\n"))
  expect first.values() == ["WAIT"] and not first.stopped_early
  expect scan(first.checkpoint).values() == ["1", "2"]
}

test "a newer file that's copied and emptied before the scan reaches it fails the scan" {
  add("log.1", "a=WAIT\n")
  add("log", "a=1\na=2\n")
  refill = each("", "a=3\n", "a=1\na=3\na=4\n")
  expect scan_during(() => {
    io.rename("log.1", "log.2")
    add("log.1", io.read_text("log"))
    Fs.write_file("log", refill)
  }) fails LogRewritten { name: "log" }

  expect scan(paths: ["log.2", "log.1", "log"]).values()[..3] == ["WAIT", "1", "2"]
}

test "an older file that's cut while it's scanned fails the scan" {
  add("log.1", "a=WAIT\n")
  add("log", "a=1\n")
  expect scan_during(() => Fs.write_file("log.1", "")) fails LogRewritten { name: "log.1" }
}

test "a registry that fails in a newer file fails the whole scan" {
  add("log.1", "a=1\n")
  add("log", "a=FAIL\n")
  expect scan() fails RegistryDown {}
}

// A disk on which the files grow just before one of the reads or requests for a size, from 1.
type LateWriter { before_call: Int, additions: List<(Text, Text)>, calls: Int = 0 }

fn LateWriter.count_call(edit self) {
  @calls += 1
  if @calls != @before_call { return }
  for (name, text) in @additions {
    Fs.write_file(name, concat([Fs.files.get(name) else [], text]))
  }
}

fn LateWriter.read(edit self, f: OpenFile, at: Int, edit into: [u8]) -> Int {
  @count_call()
  :ok(count) = Disk.read_at(f, at, edit into) else panic("the fake disk has no faults here")
  count
}

LateWriter is Disk {
  fn size(edit self, f: OpenFile) -> Disk.size {
    @count_call()
    Disk.size(f)
  }

  fn read_at(edit self, f: OpenFile, at: Int, edit into: [u8]) -> Disk.read_at {
    :ok(@read(f, at, edit into))
  }

  fn read_at_yielding(edit self, f: OpenFile, at: Int, edit into: [u8]) -> Disk.read_at_yielding {
    :ok(@read(f, at, edit into))
  }

  forward open, open_like, open_to_change, open_above, save_target, draft, draft_in_turn
  forward draft_like, create_to_replace, publish, copy_range, write_at, sync, sync_yielding, resize
  forward reserve, truncate_and_reopen, stat_file, lock, is_locked, sync_parent, unlink
  forward keep_open, free_space, close, real_path
}

const three_files: List<Path> = ["log.2", "log.1", "log"]

fn calls_of_a_scan() -> Int {
  with Disk = LateWriter { before_call: 0, additions: [] } {
    _ = scan(paths: three_files)
    Disk.calls
  }
}

test "a writer may finish one file and move to the next at any moment of a scan" {
  add("log.2", "a=1\n")
  add("log.1", each("a=2\na=", "a="))
  add("log", "")
  expected: List<Text> = if io.read("log.1").size > 2 {
    ["1", "2", "3", "4"]
  } else {
    ["1", "3", "4"]
  }

  additions: List<(Text, Text)> = [("log.1", "3\n"), ("log", "a=4\n")]
  first = with Disk = LateWriter { before_call: each(1..=calls_of_a_scan()), additions } {
    scan(paths: three_files)
  }

  expect first.values() + scan(first.checkpoint, three_files).values() == expected
}

test "a file's first line may be finished at any moment, and no record is examined twice" {
  add("log.2", "a=1\n")
  add("log.1", "a=")
  add("log", "a=3\n")
  calls = calls_of_a_scan()
  var outcomes = List<List<Text>>()
  for before_call in 1..=calls {
    Fs.write_file("log.1", "a=")
    first = with Disk = LateWriter { before_call, additions: [("log.1", "2\n")] } {
      scan(paths: three_files)
    }

    outcomes.push(first.values() + scan(first.checkpoint, three_files).values())
  }

  // It's a record until the scan has left its file, and from then on it's a torn line.
  outcomes.dedup()
  expect outcomes == [["1", "2", "3"], ["1", "?", "3"]]
}
