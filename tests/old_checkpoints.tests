// Checkpoints as earlier versions saved them.

import io
import json
import keywatch { Checkpoint }
import system { FakeDisk }
import ./helpers { FakeRegistry, Registry, repeated, scan_of, shown }

with Fs, Disk, FileInfo, FileControl = FakeDisk.new(), Registry = FakeRegistry.like_the_demo

// If this changed, every checkpoint that users have saved would be refused.
test "a checkpoint that an earlier version saved still fits its log"
    with Registry = FakeRegistry.rejecting_bad {
  log = "a=1\n" + "other=1\n".repeat(1000)
  saved = `{"progress":{"offset":8004,"line_count":1001,"history":{"a":["1"]}},`
    + `"tail_checksum":351695737}`
  encoded = json.encode(scan_of(log).checkpoint)
  stat = io.open("log").stat()
  file = `,"file":{"device":` + "{stat.device}" + `,"inode":` + "{stat.inode}}"
  expect encoded == saved.replace(`]}`, `]},"current":{"a":"1"}`).replace("737}", "737{file}}")
  expect shown(scan_of(log + "a=1\n", json.decode_saved<Checkpoint>(saved)).findings)
    == [`line 1002: a = "1" was repeated`]
}

test "no current value is known in a checkpoint that an earlier version saved" {
  saved = `{"progress":{"offset":16,"line_count":2,"history":{"tls":["1.2","1.3"]}},`
    + `"tail_checksum":1254328193}`
  log = "tls=1.2\ntls=1.3\ntls=1.3\ntls=1.3\n"
  expect scan_of(log, json.decode_saved<Checkpoint>(saved)).findings == [repeated(3, "tls", "1.3")]
}

test "stamped lines that an earlier version passed aren't examined again" {
  saved = `{"progress":{"offset":28,"line_count":2,"history":{},"current":{}},`
    + `"tail_checksum":2177323005}`
  log = "10:00 tls=1.0\n10:01 tls=1.2\n10:02 tls=1.3\n10:03 tls=1.2\n10:04 tls=1.3\n"
  expect scan_of(log, json.decode_saved<Checkpoint>(saved)).findings == [repeated(5, "tls", "1.3")]
}

test "zero bytes that an earlier version kept in a checkpoint don't stop it from loading" {
  history = `"history":{"a\u0000b":["1"],"mode":["li\u0000tls=1.0"]}`
  saved = `{"progress":{"offset":0,"line_count":0,` + history + `},"tail_checksum":0}`
  expect json.encode(json.decode_saved<Checkpoint>(saved)).contains(history)
}
