import system { FakeDisk }
import ./tests/helpers { FakeRegistry, Registry, scan_log, scan_of, shown, usual_keys }

with Fs, Disk, FileInfo, FileControl = FakeDisk.new(), Registry = FakeRegistry.rejecting_bad

const watched = Watchlist(usual_keys) catch _ { panic("these are valid keys") }

test "a scan resumes where the last one stopped" {
  first = scan_of("a=1\nb=bad\na=")
  expect shown(first.findings) == [`line 2: b = "bad" was rejected`]
  expect first.checkpoint.offset() == 10 and first.checkpoint.line_count() == 2

  second = scan_of("a=1\nb=bad\na=2\na=1\n", first.checkpoint)
  expect shown(second.findings) == [`line 4: a = "1" was repeated`]

  third = scan_of("a=1\nb=bad\na=2\na=1\n", second.checkpoint)
  expect third.findings.is_empty() and third.checkpoint == second.checkpoint
}

test "an empty log has no findings" {
  report = scan_of("")
  expect report.findings.is_empty() and report.checkpoint == Checkpoint()
}

test "a record is read whole wherever a chunk ends, and however long it is" {
  value = "x".repeat(each(chunk_size - 4, chunk_size - 3, chunk_size - 2, 5 * chunk_size))
  complete = "a={value}\na=1\na={value}\n"
  report = scan_of(complete + each("", "a={value}"))
  expect report.findings == [:alert(Alert { line_number: 3, key: "a", value, reason: :repeated })]
  expect report.checkpoint.offset() == complete.size
}

test "a log that has been cut is refused" {
  checkpoint = scan_of("a=1\nb=1\n").checkpoint
  expect scan_of(each("", "a=1\n", "a=1\nb=1"), checkpoint) fails LogRewritten { name: "log" }
}

test "a log that has been replaced is refused, even once it's as long as the old one" {
  start = "other=1\n".repeat(each(0, tail_size))
  checkpoint = scan_of("{start}a=1\nb=1\n").checkpoint
  ending = each("a=2\nb=1\n", "a=2\nb=1\nb=2\n", "a=1\nb=100\n")
  expect scan_of(start + ending, checkpoint) fails LogRewritten { name: "log" }
}

test "the last 4096 bytes that were scanned are what's compared" {
  // The second log's last read is shorter than that, and the third's is of a half-written record.
  complete = "other=1\n".repeat(each(1000, chunk_size / 8 + 1, chunk_size / 8))
  log = (complete + "a=").into_bytes()
  checkpoint = scan_of(log).checkpoint

  distance = each(0, 1, 17, 2048, 4096, 4097)
  var edited = copy log
  edited[complete.size - distance] = '#'
  if 1 <= distance <= 4096 {
    expect scan_of(edited, checkpoint) fails LogRewritten { name: "log" }
  } else {
    expect scan_of(edited, checkpoint).checkpoint == checkpoint
  }
}

test "a checkpoint remembers the file that it stopped in, whatever that's called" {
  first = scan_of("a=1\n").checkpoint
  io.rename("log", "log.1")
  expect first.file == identify(io.open("log.1"))
  expect scan(io.open("log.1"), first, watched, Registry.accepts).checkpoint == first

  // A copy fits too, and is then the file that's remembered, even with nothing new in it.
  second = scan_of("a=1\n", first).checkpoint
  expect second.file == identify(io.open("log")) and second.file != first.file
}

test "a log that was rotated by renaming can be finished under its new name" {
  Fs.write_file("log", "a=1\n")
  from = scan_log().checkpoint
  Fs.write_file("log", "a=1\na=bad\n")
  io.rename("log", "log.1")
  Fs.write_file("log", "a=2\na=1\n")

  expect scan_log(from) fails LogRewritten { name: "log" }
  expect shown(scan(io.open("log.1"), from, watched, Registry.accepts).findings)
    == [`line 2: a = "bad" was rejected`]

  // The new checkpoint has no history, so going back to 1 isn't a repeat.
  expect scan_log().findings.is_empty()
}

test "only a regular file can be scanned" {
  path: Path = each("/dev/null", ".")
  expect scan(io.open(path), Checkpoint(), watched, Registry.accepts) fails io.Error {
    reason: :not_file,
    ..,
  }
}

data RegistryDown {}

test "a scan whose registry fails can be tried again" {
  checkpoint = scan_of("a=1\n").checkpoint
  Fs.write_file("log", "a=1\na=2\nb=bad\n")
  expect scan(io.open("log"), checkpoint, watched, (key, _) => {
    if key == "b" { fail RegistryDown {} }
    true
  }) fails RegistryDown {}

  expect shown(scan_log(checkpoint).findings) == [`line 3: b = "bad" was rejected`]
}

test "a half-written record may be taken back during a scan" {
  Fs.write_file("log", "a=bad\n")
  log = io.open("log")
  Disk.size.answer_next(:ok(9))
  expect scan(log, Checkpoint(), watched, Registry.accepts).checkpoint.offset() == 6
}

test "batches add up to what one scan finds" {
  // In each 18 bytes, a value is gone back to and then restated.
  contents = "a=1\nother=0\na = 1\na=2\nother=0\na = 2\n".repeat(10_000) + each("", "a=")
  whole = scan_of(contents)
  expect not whole.stopped_early and whole.findings.size == 19_998

  batch_size: BatchSize = each(1, 5000)
  var from = Checkpoint(), found = List<Finding>()
  loop {
    report = scan(io.open("log"), from, watched, Registry.accepts, batch_size)
    expect report.findings.size < batch_size + chunk_size / 18 + 1
    found.extend(report.findings)
    from = report.checkpoint
    if not report.stopped_early { break }
    expect report.findings.size >= batch_size
  }

  expect found == whole.findings and from == whole.checkpoint
}

test "a long line doesn't swell the batch that it's in" {
  Fs.write_file("log", "other={"x".repeat(4 * chunk_size)}\n" + "oops\n".repeat(chunk_size))
  report = scan(io.open("log"), Checkpoint(), watched, Registry.accepts, batch_size: 1)
  expect report.stopped_early and 1 <= report.findings.size <= chunk_size / 5
}

test "a registry may read a file of its own" {
  Fs.write_file("allowed", "1\n2\n")
  Fs.write_file("log", "a=1\na=3\n")
  report = scan(io.open("log"), Checkpoint(), watched, (_, value) => {
    io.read_text("allowed").lines().has(value)
  })

  expect shown(report.findings) == [`line 2: a = "3" was rejected`]
}
