// Worked examples of a log that's rotated, with the demo's watchlist and registry.

import file_details
import io
import json
import keywatch {
  BatchSize, Checkpoint, NoFiles, PlaceAmbiguous, PlaceLost, RotatedReport, Watchlist,
}
import system { FakeDisk }
import ./helpers { FakeRegistry, Registry, add, reloaded, scan_log, shown, usual_keys }

with Fs, Disk, FileInfo, FileControl = FakeDisk.new(), Registry = FakeRegistry.like_the_demo

const watched = Watchlist(usual_keys) catch _ { panic("these are valid keys") }

fn rotate() {
  if io.exists("log.2") { io.rename("log.2", "log.3") }
  if io.exists("log.1") { io.rename("log.1", "log.2") }
  io.rename("log", "log.1")
  add("")
}

fn open_files(paths: [Path] = ["log.3", "log.2", "log.1", "log"]) -> List<io.File> {
  keywatch.open_rotated(paths, io.open)
}

fn scan(from: Checkpoint = Checkpoint(), batch_size: BatchSize? = none) -> RotatedReport {
  keywatch.scan_rotated(open_files(), from, watched, Registry.accepts, batch_size)
}

// The version before rotations saved this, after `tls=1.2` and `tls=1.3`.
fn earlier_checkpoint() -> Checkpoint {
  json.decode_saved<Checkpoint>(
    `{"progress":{"offset":16,"line_count":2,"history":{"tls":["1.2","1.3"]},`
      + `"current":{"tls":"1.3"}},"tail_checksum":1254328193}`
  )
}

test "an empty list of files is refused" {
  expect scan(each(Checkpoint(), earlier_checkpoint())) fails NoFiles {}
}

test "only regular files can be scanned" {
  add("tls=1.2\n")
  path: Path = each("/dev/null", ".")
  files = open_files(if each(true, false) { [path, "log"] } else { ["log", path] })
  expect keywatch.scan_rotated(files, Checkpoint(), watched, Registry.accepts) fails io.Error {
    reason: :not_file,
    ..,
  }
}

test "a new checkpoint starts at the oldest file" {
  add("tls=1.0\n")
  rotate()
  expect shown(scan().findings) == [`log.1 line 1: tls = "1.0" was rejected`]
}

test "a scan resumes in the remembered file, though an older one fits too" {
  add("tls=1.2\nmode=debug\n", to: "log.1")
  add("tls=1.2\n")
  from = scan_log().checkpoint
  add("workers=0\n")
  expect shown(scan(from).findings) == [`log line 2: workers = "0" was rejected`]
}

test "a file that's given twice counts once, with its first name" {
  add("tls=1.2\ntls=1.3\nworkers=0\n")
  file_details.make_hard_link("log", "log.1")
  expect shown(scan(each(Checkpoint(), earlier_checkpoint())).findings)
    == [`log.1 line 3: workers = "0" was rejected`]
}

test "several files that fit are named, if none is the remembered one" {
  add("mode=a\n", to: "log.3")
  add("tls=1.2\ntls=1.3\n", to: "log.2")
  add("tls=1.2\ntls=1.3\nworkers=0\n", to: "log.1")
  add("tls=1.2\n")
  expect scan(earlier_checkpoint()) fails PlaceAmbiguous { names: ["log.2", "log.1"] }
  expect "{PlaceAmbiguous { names: ["log.2", "a\nb"] }}"
    == `several files fit the checkpoint: log.2, a\u000ab`
}

test "the place is lost if no file fits, even the remembered one" {
  add("tls=1.2\ntls=1.3\n")
  from = scan().checkpoint
  Fs.write_file("log", each("", "tls=1.2\n", "tls=1.3\ntls=1.2\nmode=a\n"))
  expect scan(from) fails PlaceLost {}
}

test "a quiet log that's rotated while empty loses its place, however often it's scanned" {
  add("tls=1.2\n")
  var from = reloaded(scan().checkpoint)
  for _ in 0..3 {
    rotate()
    from = reloaded(scan(from).checkpoint)
  }

  rotate()
  expect scan(from) fails PlaceLost {}
}

test "a quiet log keeps its place if each new file is given a line" {
  add("tls=1.2\n")
  var from = reloaded(scan().checkpoint)
  for day in 1..=9 {
    rotate()
    add("rotated=2027-01-0{day}\n")
    report = scan(from)
    expect report.findings.is_empty()
    from = reloaded(report.checkpoint)
  }
}

test "a file that can't be read isn't taken for one that doesn't fit" {
  add("tls=1.2\ntls=1.3\n")
  from = each(scan().checkpoint, earlier_checkpoint())
  Disk.read_at.answer_next(:failed(:other))
  expect scan(from) fails io.Error { .. }
}

test "history and current values carry over a rotation" {
  add("tls=1.2\ntls=1.3\n")
  first = scan()
  add("workers=0\n")
  rotate()
  add("tls=1.3\ntls=1.2\n")
  second = scan(reloaded(first.checkpoint))
  expect shown(second.findings)
    == [`log.1 line 3: workers = "0" was rejected`, `log line 2: tls = "1.2" was repeated`]
  expect second.checkpoint.offset() == 16 and second.checkpoint.line_count() == 2
  expect scan(reloaded(second.checkpoint)).findings.is_empty()
}

test "a scan follows several rotations, from any checkpoint and in any batches" {
  add("mode=a\n")
  var from = each(reloaded(scan().checkpoint), Checkpoint()), found = List<Text>()
  add("mode=b\n")
  rotate()
  add("mode=debug\n")
  rotate()
  rotate()
  add("mode=a\n")

  batch_size: BatchSize? = each(none, some(1))
  loop {
    report = scan(from, batch_size)
    expect report.findings.size == if batch_size is none { 2 } else { 1 }
    found.append(shown(report.findings))
    from = reloaded(report.checkpoint)
    if not report.stopped_early { break }
  }

  expect found
    == [`log.2 line 1: mode = "debug" was rejected`, `log line 1: mode = "a" was repeated`]
}

test "a file is left only once a newer one has a complete line, and is never joined to it" {
  add("tls=1.3\ntls=1.")
  rotate()
  first = scan()
  expect first.findings.is_empty()

  add("0\nmode=de", to: "log.1")
  second = scan(reloaded(first.checkpoint))
  expect shown(second.findings) == [`log.1 line 2: tls = "1.0" was rejected`]

  add("bug")
  third = scan(reloaded(second.checkpoint))
  expect third.findings.is_empty()

  add("\n")
  fourth = scan(reloaded(third.checkpoint))
  expect shown(fourth.findings) == [
    "log.1 line 3: not a readable key=value record",
    "log line 1: not a readable key=value record",
  ]

  expect scan(reloaded(fourth.checkpoint)).findings.is_empty()
}

test "either kind of scan resumes from the other's checkpoint" {
  add("tls=1.0\n")
  first = scan_log()
  rotate()
  add("tls=1.0\n")
  if each(true, false) { file_details.make_hard_link("log.1", "log.2") }
  second = scan(first.checkpoint)
  expect shown(second.findings) == [`log line 1: tls = "1.0" was rejected`]
  expect scan(reloaded(second.checkpoint)).findings.is_empty()

  add("tls=1.2\ntls=1.3\ntls=1.2\n")
  third = scan_log(reloaded(second.checkpoint))
  expect shown(third.findings) == [`line 4: tls = "1.2" was repeated`]
}

test "after a copy and truncate, a scan resumes in the copy" {
  add("tls=1.2\ntls=1.3\n")
  from = reloaded(scan().checkpoint)
  add("mode=debug\n")
  add(io.read_text("log"), to: "log.1")
  Fs.write_file("log", "tls=1.2\n")
  expect shown(scan(from).findings)
    == [`log.1 line 3: mode = "debug" was rejected`, `log line 1: tls = "1.2" was repeated`]
}

test "an earlier version's checkpoint resumes in the only file that fits" {
  add("mode=debug\n", to: "log.2")
  add("tls=1.2\ntls=1.3\nworkers=0\n", to: "log.1")
  add("tls=1.2\n")
  expect shown(scan(earlier_checkpoint()).findings)
    == [`log.1 line 3: workers = "0" was rejected`, `log line 1: tls = "1.2" was repeated`]
}

test "a batch counts findings across files" {
  for _ in 0..4 {
    if io.exists("log") { rotate() }
    add("oops\n")
  }

  report = scan(batch_size: 3)
  expect report.stopped_early
  expect report.findings.map(found => found.file) == ["log.3", "log.2", "log.1"]
}

test "a batch that's filled by a torn line goes on to a newer file's first line" {
  add("tls=1.2\ntls=", to: "log.2")
  add("x".repeat(each(1, 200_000)), to: "log.1")
  add("other={"x".repeat(each(1, 200_000))}\n")
  report = scan(batch_size: 1)
  expect shown(report.findings) == [
    "log.2 line 2: not a readable key=value record",
    "log.1 line 1: not a readable key=value record",
  ]

  expect report.checkpoint.line_count() == 1
    and scan(reloaded(report.checkpoint)).findings.is_empty()
}

test "accepting a gap keeps the history, and forgets the current values" {
  add("tls=1.2\ntls=1.3\n")
  from = reloaded(scan().checkpoint)
  rotate()
  io.remove("log.1")
  add("tls=1.3\n")
  expect scan(from) fails PlaceLost {}

  accepted = from.accept_gap()
  expect accepted.offset() == 0 and accepted.line_count() == 0
  report = scan(reloaded(accepted))
  expect shown(report.findings) == [`log line 1: tls = "1.3" was repeated`]
  expect scan(reloaded(report.checkpoint)).findings.is_empty()
}

test "after a gap, the older files are examined again" {
  add("tls=1.2\n")
  rotate()
  add("tls=1.3\n")
  from = reloaded(scan().checkpoint)
  Fs.write_file("log", "")
  expect scan(from) fails PlaceLost {}
  expect shown(scan(from.accept_gap()).findings) == [`log.1 line 1: tls = "1.2" was repeated`]
}

test "a key's current value is forgotten only if a newer file's line is passed without watching it" {
  add("tls=1.3\n")
  from = reloaded(scan().checkpoint)
  rotate()
  has_line = each(true, false)
  if has_line { add("\n") }
  unwatching = keywatch.scan_rotated(open_files(), from, Watchlist(["mode"]), Registry.accepts)
  add("tls=1.3\n")
  expect shown(scan(reloaded(unwatching.checkpoint)).findings)
    == if has_line { [`log line 2: tls = "1.3" was repeated`] } else { [] }
}
