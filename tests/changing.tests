// Another program changes the log while it's being scanned.

import io
import keywatch { Checkpoint, LogRewritten, Report, Watchlist }
import system { FakeDisk }
import tasks
import ./helpers { SharedDisk, Write, shown }

with Fs, Disk, FileInfo, FileControl = FakeDisk.new()

const watched = Watchlist(["a"]) catch _ { panic("this is a valid key") }

// It takes two seconds to judge the value WAIT.
fn accepts(_key: Str, value: Str) -> Bool {
  if value == "WAIT" { _ = tasks.sleep(2s) }
  value != "bad"
}

fn scan(from: Checkpoint) -> Report { keywatch.scan(io.open("log"), from, watched, accepts) }

// Overwrites the log in place while the registry is judging WAIT.
fn scan_while_it_becomes(contents: [u8], from: Checkpoint = Checkpoint()) -> Report {
  tasks.all(
    () => scan(from),
    () => {
      _ = tasks.sleep(1s)
      Fs.write_file("log", contents)
    },
  ).0
}

test "a log that's replaced during a scan is refused, and can be scanned from its start" {
  Fs.write_file("log", "a=1\na=WAIT\n")
  expect scan_while_it_becomes("a=bad\na=22\na=3\n") fails LogRewritten { name: "log" }
  expect shown(scan(Checkpoint()).findings) == [`line 1: a = "bad" was rejected`]
}

test "a log that's cut during a scan is refused" {
  Fs.write_file("log", "a=1\na=WAIT\n")
  expect scan_while_it_becomes(each("", "a=1\n", "a=1\na=WAIT")) fails LogRewritten { name: "log" }
}

// Several reads' worth of records that are all as long as each other, whatever the value is.
fn long_log(value: Str) -> Text { "a=WAIT\n" + "b={value}\n".repeat(40_000) }

// This can't be told from a writer that takes back a half-written record.
test "a cut in the part that a scan hasn't reached just ends the scan there" {
  Fs.write_file("log", long_log("1") + "a=bad\n")
  report = scan_while_it_becomes(long_log("1"))
  expect report.findings.is_empty() and report.checkpoint.offset() == long_log("1").size
}

test "the start of one log isn't joined to the end of another" {
  Fs.write_file("log", long_log("1"))
  expect scan_while_it_becomes(long_log("2")) fails LogRewritten { name: "log" }
}

test "a log that's renamed away during a scan is finished, and the next scan refuses the new one" {
  Fs.write_file("log", long_log("1") + "a=bad\n")
  report = tasks.all(
    () => scan(Checkpoint()),
    () => {
      _ = tasks.sleep(1s)
      io.save("log", long_log("2") + "a=bad\n")
    },
  ).0

  expect shown(report.findings) == [`line 40002: a = "bad" was rejected`]
  expect scan(report.checkpoint) fails LogRewritten { name: "log" }
}

test "what's added during a scan is left for the next one" {
  // The log may end in half a record, which is finished during the scan.
  start = each("a=WAIT\n", long_log("1"))
  Fs.write_file("log", start + each("", "a=ba"))
  first = scan_while_it_becomes(start + "a=bad\n")
  expect first.findings.is_empty() and not first.stopped_early
  expect first.checkpoint.offset() == start.size

  expect shown(scan(first.checkpoint).findings)
    == ["line {start.count("\n") + 1}: a = \"bad\" was rejected"]
}

test "a log that's replaced just before any one of a scan's calls on it is refused" {
  Fs.write_file("log", "a=WAIT\nb=1\n")
  from = scan(Checkpoint()).checkpoint
  Fs.write_file("log", long_log("1"))

  // This counts the calls of a scan that's left alone: five reads or more, and one for the size.
  calls = with Disk = SharedDisk {} {
    _ = scan(from)
    Disk.calls
  }

  expect calls >= 6
  writes: List<Write> = [:overwrite("log", long_log("2"))]
  with Disk = SharedDisk { before_call: each(1..=calls), writes } {
    expect scan(from) fails LogRewritten { name: "log" }
  }
}
