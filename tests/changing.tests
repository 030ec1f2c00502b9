// Another program changes the log while it's being scanned.

import io
import keywatch { Checkpoint, LogRewritten, Report, Watchlist }
import system { FakeDisk, OpenFile }
import tasks

with Fs, Disk, FileInfo, FileControl = FakeDisk.new()

const watched = Watchlist(["a"]) catch _ { panic("this is a valid key") }

// It takes two seconds to judge the value WAIT.
fn accepts(_key: Str, value: Str) -> Bool {
  if value == "WAIT" { _ = tasks.sleep(2s) }
  value != "bad"
}

fn scan(from: Checkpoint) -> Report { keywatch.scan(io.open("log"), from, watched, accepts) }

// Overwrites the log in place while the registry is judging WAIT.
fn scan_while_it_becomes(contents: [u8], from: Checkpoint = Checkpoint()) -> Report {
  tasks.all(
    () => scan(from),
    () => {
      _ = tasks.sleep(1s)
      Fs.write_file("log", contents)
    },
  ).0
}

fn Report.shown(self) -> List<Text> { @findings.map(finding => "{finding}") }

test "a log that's replaced during a scan is refused, and can be scanned from its start" {
  Fs.write_file("log", "a=1\na=WAIT\n")
  expect scan_while_it_becomes("a=bad\na=22\na=3\n") fails LogRewritten { name: "log" }
  expect scan(Checkpoint()).shown() == [`line 1: a = "bad" was rejected`]
}

test "a log that's cut during a scan is refused" {
  Fs.write_file("log", "a=1\na=WAIT\n")
  expect scan_while_it_becomes(each("", "a=1\n", "a=1\na=WAIT")) fails LogRewritten { name: "log" }
}

// Several reads' worth of records that are all as long as each other, whatever the value is.
fn long_log(value: Str) -> Text { "a=WAIT\n" + "b={value}\n".repeat(40_000) }

// This can't be told from a writer that takes back a half-written record.
test "a cut in the part that a scan hasn't reached just ends the scan there" {
  Fs.write_file("log", long_log("1") + "a=bad\n")
  report = scan_while_it_becomes(long_log("1"))
  expect report.findings.is_empty() and report.checkpoint.offset() == long_log("1").size
}

test "a log that was rotated by renaming can be finished under its new name" {
  Fs.write_file("log", "a=1\n")
  from = scan(Checkpoint()).checkpoint
  Fs.write_file("log", "a=1\na=bad\n")
  io.rename("log", "log.1")
  Fs.write_file("log", "a=2\na=1\n")

  expect scan(from) fails LogRewritten { name: "log" }
  expect keywatch.scan(io.open("log.1"), from, watched, accepts).shown()
    == [`line 2: a = "bad" was rejected`]

  // The new checkpoint has no history, so going back to 1 isn't a repeat.
  expect scan(Checkpoint()).findings.is_empty()
}

test "the start of one log isn't joined to the end of another" {
  Fs.write_file("log", long_log("1"))
  expect scan_while_it_becomes(long_log("2")) fails LogRewritten { name: "log" }
}

test "a log that's renamed away during a scan is finished, and the next scan refuses the new one" {
  Fs.write_file("log", long_log("1") + "a=bad\n")
  report = tasks.all(
    () => scan(Checkpoint()),
    () => {
      _ = tasks.sleep(1s)
      io.save("log", long_log("2") + "a=bad\n")
    },
  ).0

  expect report.shown() == [`line 40002: a = "bad" was rejected`]
  expect scan(report.checkpoint) fails LogRewritten { name: "log" }
}

test "what's added during a scan is left for the next one" {
  // The log may end in half a record, which is finished during the scan.
  start = each("a=WAIT\n", long_log("1"))
  Fs.write_file("log", start + each("", "a=ba"))
  first = scan_while_it_becomes(start + "a=bad\n")
  expect first.findings.is_empty() and not first.stopped_early
  expect first.checkpoint.offset() == start.size

  expect scan(first.checkpoint).shown()
    == ["line {start.count("\n") + 1}: a = \"bad\" was rejected"]
}

// A disk on which the log is overwritten just before one of its reads, counting from 1.
type Overwriter { before_read: Int, contents: Text, reads: Int = 0 }

fn Overwriter.read(edit self, f: OpenFile, at: Int, edit into: [u8]) -> Int {
  @reads += 1
  if @reads == @before_read { Fs.write_file("log", @contents) }
  :ok(count) = Disk.read_at(f, at, edit into) else panic("the fake disk has no faults here")
  count
}

Overwriter is Disk {
  fn read_at(edit self, f: OpenFile, at: Int, edit into: [u8]) -> Disk.read_at {
    :ok(@read(f, at, edit into))
  }

  fn read_at_yielding(edit self, f: OpenFile, at: Int, edit into: [u8]) -> Disk.read_at_yielding {
    :ok(@read(f, at, edit into))
  }

  forward open, open_like, open_to_change, open_above, save_target, draft, draft_in_turn
  forward draft_like, create_to_replace, publish, copy_range, write_at, sync, sync_yielding, resize
  forward reserve, truncate_and_reopen, size, stat_file, lock, is_locked, sync_parent, unlink
  forward keep_open, free_space, close, real_path
}

test "a log that's replaced just before any one of a scan's reads is refused" {
  Fs.write_file("log", "a=WAIT\nb=1\n")
  from = scan(Checkpoint()).checkpoint
  Fs.write_file("log", long_log("1"))

  // This counts the reads of a scan that's left alone.
  reads = with Disk = Overwriter { before_read: 0, contents: "" } {
    _ = scan(from)
    Disk.reads
  }

  expect reads >= 5
  with Disk = Overwriter { before_read: each(1..=reads), contents: long_log("2") } {
    expect scan(from) fails LogRewritten { name: "log" }
  }
}
