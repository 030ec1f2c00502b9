// Worked examples, with the demo's watchlist and registry.

import json
import keywatch { Checkpoint, Finding, InvalidKey, Watchlist }
import system { FakeDisk }
import ./helpers {
  FakeRegistry, Registry, rejected, reloaded, repeated, scan_of, shown, usual_keys,
}

with Fs, Disk, FileInfo, FileControl = FakeDisk.new(), Registry = FakeRegistry.like_the_demo

test "a crash partway through a record doesn't hide the next one" {
  crashed = "color=re\u{0}\u{0}\u{0}\u{0}"
  first = scan_of(crashed)
  expect first.findings.is_empty() and first.checkpoint.offset() == 0

  second = scan_of(crashed + "tls=1.0\ntls=1.1\n", first.checkpoint)
  expect second.findings == [:unreadable(1), rejected(2, "tls", "1.1")]
}

test "a line with a zero byte reaches neither the registry nor the history" {
  report = scan_of("mode=li\u{0}\u{0}\u{0}\u{0}tls=1.0\nblob=\u{0}\n")
  expect report.findings == [:unreadable(1), :unreadable(2)]
  expect Registry.accepts never called
  expect json.encode(report.checkpoint).contains(`"history":{}`)
}

test "a key with a zero byte can't be watched" {
  expect Watchlist(["a\u{0}b"]) fails InvalidKey { key: "a\u{0}b" }
}

test "a log with something before its keys doesn't pass as clean" {
  log = "1000 tls=1.0\nexport\tmode = live\n1000 color=red\n"
    + "oldtls=1.0\ntls version=1.0\nmax workers=99\n"
  report = scan_of(log)
  expect report.findings == [:unreadable(1), :unreadable(2), :unreadable(6)]
  expect Registry.accepts never called
  expect json.encode(report.checkpoint).contains(`"history":{}`)

  expect scan_of(log, keys: usual_keys + ["max workers"]).findings
    == [:unreadable(1), :unreadable(2), rejected(6, "max workers", "99")]
}

test "restating a value isn't a repeat, but going back to one is" {
  lines = ["tls=1.3", "tls=1.3", "mode=live", "tls=1.2", "tls=1.3", "oops", "tls = 1.3"]
  var log = "", from = Checkpoint(), found = List<Finding>()
  for line in lines {
    log += "{line}\n"
    report = scan_of(log, from)
    found.extend(report.findings)
    from = reloaded(report.checkpoint)
  }

  expect found == [repeated(5, "tls", "1.3"), :unreadable(6)]
  expect scan_of(log).findings == found
}

test "a rejected value alerts each time that it's restated" {
  expect scan_of("tls=1.0\ntls=1.0\ntls=1.2\ntls=1.0\n").findings == [
    rejected(1, "tls", "1.0"),
    rejected(2, "tls", "1.0"),
    rejected(4, "tls", "1.0"),
    repeated(4, "tls", "1.0"),
  ]

  expect Registry.accepts.calls.size == 4
}

test "a key's current value isn't known once a scan has passed any line without watching it" {
  first = scan_of("tls=1.3\n")
  log = "tls=1.3\n" + each("tls=1.2\n", "mode=live\n", "oops\n", "\n")
  second = scan_of(log, reloaded(first.checkpoint), keys: ["mode"])
  expect scan_of(log + "tls=1.3\ntls=1.3\n", reloaded(second.checkpoint)).findings
    == [repeated(3, "tls", "1.3")]
}

test "a scan that passes no line forgets no current value" {
  first = scan_of("tls=1.3\n")
  second = scan_of("tls=1.3\n" + each("", "tls=1."), first.checkpoint, keys: ["mode"])
  expect scan_of("tls=1.3\ntls=1.3\n", second.checkpoint).findings.is_empty()
}

test "no current value is known in a checkpoint that an earlier version saved" {
  saved = `{"progress":{"offset":16,"line_count":2,"history":{"tls":["1.2","1.3"]}},`
    + `"tail_checksum":1254328193}`
  log = "tls=1.2\ntls=1.3\ntls=1.3\ntls=1.3\n"
  expect scan_of(log, json.decode_saved<Checkpoint>(saved)).findings == [repeated(3, "tls", "1.3")]
}

test "a caller that watches a key with a space is asked about it without the stamp" {
  report = scan_of("10:00 max workers=3\n10:01 workers=3\n", keys: ["max workers"])
  expect shown(report.findings) == [`line 1: max workers = "3" was rejected`]
  expect Registry.accepts.calls.size == 1
  expect Registry.accepts(key: "max workers", value: "3") called
}

test "a checkpoint has nothing of a stamp" {
  saved = json.encode(scan_of("10:00 tls=1.2\n[10:01] tls=1.3\n").checkpoint)
  expect saved.contains(`"history":{"tls":["1.2","1.3"]},"current":{"tls":"1.3"}}`)
}

test "stamped lines that an earlier version passed aren't examined again" {
  saved = `{"progress":{"offset":28,"line_count":2,"history":{},"current":{}},`
    + `"tail_checksum":2177323005}`
  log = "10:00 tls=1.0\n10:01 tls=1.2\n10:02 tls=1.3\n10:03 tls=1.2\n10:04 tls=1.3\n"
  expect scan_of(log, json.decode_saved<Checkpoint>(saved)).findings == [repeated(5, "tls", "1.3")]
}
