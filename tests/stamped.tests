// Scans of records that have stamps, and of keys that look like one or start with one.

import json
import system { FakeDisk }
import ./helpers { FakeRegistry, Registry, scan_of, shown }

with Fs, Disk, FileInfo, FileControl = FakeDisk.new(), Registry = FakeRegistry.rejecting_bad

test "a caller that watches a key with a space is asked about it without the stamp"
    with Registry = FakeRegistry.like_the_demo {
  report = scan_of("10:00 max workers=3\n10:01 workers=3\n", keys: ["max workers"])
  expect shown(report.findings) == [`line 1: max workers = "3" was rejected`]
  expect Registry.accepts.calls.size == 1
  expect Registry.accepts(key: "max workers", value: "3") called
}

test "a checkpoint has nothing of a stamp" {
  saved = json.encode(scan_of("10:00 tls=1.2\n[10:01] tls=1.3\n").checkpoint)
  expect saved.contains(`"history":{"tls":["1.2","1.3"]},"current":{"tls":"1.3"}}`)
}

fn findings_in(lines: [Text], keys: [Text]) -> List<Text> {
  shown(scan_of(lines.join("\n") + "\n", keys: keys).findings)
}

test "a watched key alerts, though it looks like a stamp or starts with one" {
  lines: List<Text> = [
    "10.0.0.1:80 = up",
    "10.0.0.1:80 = bad",
    "10:00 10.0.0.1:80=up",
    "10.0.0.1:80 weight=bad",
    "02:00 backup = on",
    "[10:01] 02:00 backup=off",
    "02:00 backup=on",
  ]

  expect findings_in(lines, ["10.0.0.1:80", "10.0.0.1:80 weight", "02:00 backup"]) == [
    `line 2: 10.0.0.1:80 = "bad" was rejected`,
    `line 3: 10.0.0.1:80 = "up" was repeated`,
    `line 4: 10.0.0.1:80 weight = "bad" was rejected`,
    `line 7: 02:00 backup = "on" was repeated`,
  ]
}

test "an unwatched key that looks like a stamp is ignored" {
  lines: List<Text> = [
    "10.0.0.2:80 = up",
    "10:00 =on",
    "[10:00] =",
    "2027-01-07 10:00 = on",
    "=on",
    "10:00 ",
    "10:00 tls = bad",
  ]

  expect findings_in(lines, ["tls"]) == [
    "line 5: not a readable key=value record",
    "line 6: not a readable key=value record",
    `line 7: tls = "bad" was rejected`,
  ]
}

test "a watched key keeps its stamp, even if the key after the stamp is watched too" {
  lines: List<Text> = [
    "02:00 backup=a",
    "03:00 backup=b",
    "backup=a",
    "03:00 02:00 backup=b",
    "04:00 backup=b",
  ]

  expect findings_in(lines, ["backup", "02:00 backup"]) == [`line 5: backup = "b" was repeated`]
  expect Registry.accepts.calls.map(call => call.args.key)
    == ["02:00 backup", "backup", "backup", "02:00 backup", "backup"]
}
