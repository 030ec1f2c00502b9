// Worked examples, with the demo's watchlist and registry.

import io
import json
import keywatch { Alert, Checkpoint, Finding, InvalidKey, Report, Watchlist }
import system { FakeDisk }

with Fs, Disk, FileInfo, FileControl = FakeDisk.new(), Registry = DemoRegistry {}

const demo_keys: List<Text> = ["tls", "mode", "workers"]

port Registry {
  accepts(key: Str, value: Str) readonly -> Bool
}

type DemoRegistry {}

DemoRegistry is Registry {
  fn accepts(self, key: Str, value: Str) -> Bool {
    match key {
      "tls" => value is "1.2" | "1.3"
      "mode" => value != "debug"
      "workers" => value.to_int() is some(count) and 1 <= count <= 64
      else => false
    }
  }
}

fn scan_of(contents: Str, from: Checkpoint = Checkpoint(), keys: [Text] = demo_keys) -> Report {
  Fs.write_file("log", contents)
  keywatch.scan(io.open("log"), from, Watchlist(keys), Registry.accepts)
}

fn rejected(line_number: Size, key: Text, value: Text) -> Finding {
  :alert(Alert { line_number, key, value, reason: :rejected })
}

test "a crash partway through a record doesn't hide the next one" {
  crashed = "color=re\u{0}\u{0}\u{0}\u{0}"
  first = scan_of(crashed)
  expect first.findings.is_empty() and first.checkpoint.offset() == 0

  second = scan_of(crashed + "tls=1.0\ntls=1.1\n", first.checkpoint)
  expect second.findings == [:unreadable(1), rejected(2, "tls", "1.1")]
}

test "a line with a zero byte reaches neither the registry nor the history" {
  report = scan_of("mode=li\u{0}\u{0}\u{0}\u{0}tls=1.0\nblob=\u{0}\n")
  expect report.findings == [:unreadable(1), :unreadable(2)]
  expect Registry.accepts never called
  expect json.encode(report.checkpoint).contains(`"history":{}`)
}

test "a key with a zero byte can't be watched" {
  expect Watchlist(["a\u{0}b"]) fails InvalidKey { key: "a\u{0}b" }
}

test "a log with something before its keys doesn't pass as clean" {
  log = "10:00 tls=1.0\nexport\tmode = live\n10:00 color=red\n"
    + "oldtls=1.0\ntls version=1.0\nmax workers=99\n"
  report = scan_of(log)
  expect report.findings == [:unreadable(1), :unreadable(2), :unreadable(6)]
  expect Registry.accepts never called
  expect json.encode(report.checkpoint).contains(`"history":{}`)

  expect scan_of(log, keys: demo_keys + ["max workers"]).findings
    == [:unreadable(1), :unreadable(2), rejected(6, "max workers", "99")]
}
