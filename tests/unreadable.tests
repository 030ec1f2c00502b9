// Lines that could hide a watched key's record: those with zero bytes, or a prefix that's no stamp.

import json
import system { FakeDisk }
import ./helpers { FakeRegistry, Registry, rejected, scan_of, shown, usual_keys }

with Fs, Disk, FileInfo, FileControl = FakeDisk.new(), Registry = FakeRegistry.like_the_demo

test "a crash partway through a record doesn't hide the next one" {
  crashed = "color=re\u{0}\u{0}\u{0}\u{0}"
  first = scan_of(crashed)
  expect first.findings.is_empty() and first.checkpoint.offset() == 0

  second = scan_of(crashed + "tls=1.0\ntls=1.1\n", first.checkpoint)
  expect second.findings == [:unreadable(1), rejected(2, "tls", "1.1")]
}

// A power cut can leave zero bytes at the end of a log, and the next record is written after them.
test "a record that follows zero bytes isn't passed over in silence"
    with Registry = FakeRegistry.rejecting_bad {
  crashed = "a=1\n" + "\u{0}".repeat(each(1, 4096, 2 * 65_536))  // The last fills two reads.
  checkpoint = scan_of(crashed).checkpoint
  expect shown(scan_of(crashed + "a=bad\nb=bad\n", checkpoint).findings)
    == ["line 2: not a readable key=value record", `line 3: b = "bad" was rejected`]
}

test "a line with a zero byte reaches neither the registry nor the history" {
  report = scan_of("mode=li\u{0}\u{0}\u{0}\u{0}tls=1.0\nblob=\u{0}\n")
  expect report.findings == [:unreadable(1), :unreadable(2)]
  expect Registry.accepts never called
  expect json.encode(report.checkpoint).contains(`"history":{}`)
}

test "a log in UTF-16 doesn't pass for one with nothing to report" {
  units = "a=bad\r\nb=bad\r\n".to_utf16()
  log = if each(true, false) {
    concat([[0xff, 0xfe], units.flat_map(unit => copy unit.le_bytes()[..])])
  } else {
    units.flat_map(unit => copy unit.be_bytes()[..])
  }

  expect scan_of(log).findings == [:unreadable(1), :unreadable(2)]
}

test "a log with something before its keys doesn't pass as clean" {
  log = "1000 tls=1.0\nexport\tmode = live\n1000 color=red\n"
    + "oldtls=1.0\ntls version=1.0\nmax workers=99\n"
  report = scan_of(log)
  expect report.findings == [:unreadable(1), :unreadable(2), :unreadable(6)]
  expect Registry.accepts never called
  expect json.encode(report.checkpoint).contains(`"history":{}`)

  expect scan_of(log, keys: usual_keys + ["max workers"]).findings
    == [:unreadable(1), :unreadable(2), rejected(6, "max workers", "99")]
}
