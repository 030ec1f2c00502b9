// When a value is a repeat, and when it only restates its key's current one.

import keywatch { Checkpoint, Finding }
import system { FakeDisk }
import ./helpers { FakeRegistry, Registry, rejected, reloaded, repeated, scan_of }

with Fs, Disk, FileInfo, FileControl = FakeDisk.new(), Registry = FakeRegistry.like_the_demo

test "restating a value isn't a repeat, but going back to one is" {
  lines = ["tls=1.3", "tls=1.3", "mode=live", "tls=1.2", "tls=1.3", "oops", "tls = 1.3"]
  var log = "", from = Checkpoint(), found = List<Finding>()
  for line in lines {
    log += "{line}\n"
    report = scan_of(log, from)
    found.extend(report.findings)
    from = reloaded(report.checkpoint)
  }

  expect found == [repeated(5, "tls", "1.3"), :unreadable(6)]
  expect scan_of(log).findings == found
}

test "a rejected value alerts each time that it's restated" {
  expect scan_of("tls=1.0\ntls=1.0\ntls=1.2\ntls=1.0\n").findings == [
    rejected(1, "tls", "1.0"),
    rejected(2, "tls", "1.0"),
    rejected(4, "tls", "1.0"),
    repeated(4, "tls", "1.0"),
  ]

  expect Registry.accepts.calls.size == 4
}

test "a key's current value isn't known once a scan has passed any line without watching it" {
  first = scan_of("tls=1.3\n")
  log = "tls=1.3\n" + each("tls=1.2\n", "mode=live\n", "oops\n", "\n")
  second = scan_of(log, reloaded(first.checkpoint), keys: ["mode"])
  expect scan_of(log + "tls=1.3\ntls=1.3\n", reloaded(second.checkpoint)).findings
    == [repeated(3, "tls", "1.3")]
}

test "a scan that passes no line forgets no current value" {
  first = scan_of("tls=1.3\n")
  second = scan_of("tls=1.3\n" + each("", "tls=1."), first.checkpoint, keys: ["mode"])
  expect scan_of("tls=1.3\ntls=1.3\n", second.checkpoint).findings.is_empty()
}
