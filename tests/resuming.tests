// Compares resumed scans with a model that's written from the spec, and that sees the records
// themselves and not their bytes.

import io
import json
import keywatch { Alert, BatchSize, Checkpoint, Finding, Watchlist }
import system { FakeDisk }
import ./helpers { Registry }

with Fs, Disk, FileInfo, FileControl = FakeDisk.new(), Registry = ModelRegistry {}

table Key       | text: Str      | is_watched: Bool {
  mode          | "mode"         | true
  level         | "level"        | true
  address       | "10.0.0.1:80"  | true
  job           | "02:00 backup" | true
  unwatched     | "unwatched"    | false
  other_address | "10.0.0.2:80"  | false
}

const watched_keys: List<Text> = ["mode", "level", "10.0.0.1:80", "02:00 backup"]

type Value = on | off | bad | green

table Stamp     | text: Str {
  time          | "10:00 "
  date_and_time | "2027/01/07 10:00:00,123\t"
  joined        | "2027-01-07T11:09:00+01:00  "
  bracketed     | " [2027-01-07 10:02:00.5] "
}

// None of these is just a stamp.
table Prefix     | text: Str {
  seconds        | "1767780000 "
  date           | "2027-01-07 "
  two_stamps     | "10:00 10:01 "
  stamp_and_word | "10:00 export "
}

type Entry =
  | record(Key, Value)
  | windows_record(Key, Value)
  | record_after_crash(Key, Value)
  | record_after_torn_one(Key, Key, Value)
  | record_after_stamp(Stamp, Key, Value)
  | record_after_prefix(Prefix, Key, Value)
  | blank
  | garbage

fn Entry.line(self) -> Text {
  match self {
    :record(key, value) => "{key.text}={value.name}\n"
    :windows_record(key, value) => "{key.text} = {value.name}\r\n"
    :record_after_crash(key, value) => "\u{0}\u{0}{key.text}={value.name}\n"
    :record_after_torn_one(torn, key, value) => "{torn.text}=o\u{0}{key.text}={value.name}\n"
    :record_after_stamp(stamp, key, value) => "{stamp.text}{key.text}={value.name}\n"
    :record_after_prefix(prefix, key, value) => "{prefix.text}{key.text}={value.name}\n"
    :blank => "\n"
    :garbage => "mode\n"
  }
}

fn Entry.change(self) -> (Key, Value)? {
  match self {
    :record(key, value) | :windows_record(key, value) => (key, value)
    :record_after_stamp(_, key, value) => (key, value)
    :record_after_crash(_, _) | :record_after_torn_one(_, _, _) => none
    :record_after_prefix(_, _, _) | :blank | :garbage => none
  }
}

fn Entry.is_unreadable(self) -> Bool {
  match self {
    :record(_, _) | :windows_record(_, _) | :record_after_stamp(_, _, _) | :blank => false
    :record_after_crash(_, _) | :record_after_torn_one(_, _, _) | :garbage => true
    :record_after_prefix(_, key, _) => key.is_watched and not key.text.has(' ')
  }
}

fn expected_findings(entries: [Entry]) -> List<Finding> {
  var found = List<Finding>()
  for index, entry in entries {
    if entry.is_unreadable() { found.push(:unreadable(index + 1)) }
    (key, value) = entry.change() else continue
    if not key.is_watched { continue }

    alert = Alert { line_number: index + 1, key: key.text, value: value.name, reason: :rejected }
    if value is :bad or (key is :level and value is :off) { found.push(:alert(alert)) }
    held = entries[..index].filter_map(earlier => earlier.change()).filter(((k, _)) => k == key)
    if held.has((key, value)) and held.last() != (key, value) {
      found.push(:alert(Alert { ..alert, reason: :repeated }))
    }
  }

  found
}

fn expected_questions(entries: [Entry]) -> List<Text> {
  entries
    .filter_map(entry => entry.change())
    .filter(((key, _)) => key.is_watched)
    .map(((key, value)) => "{key.text}={value.name}")
}

shared type ModelRegistry { questions: List<Text> = [] }

ModelRegistry is Registry {
  fn accepts(edit self, key: Str, value: Str) -> Bool {
    @questions.push("{key}={value}")
    value != "bad" and (key != "level" or value != "off")
  }
}

// One run of a program on a timer, which keeps nothing in memory for the next.
fn run(saved: Str) -> (List<Finding>, Text) {
  from = json.decode_saved<Checkpoint>(saved)
  report = keywatch.scan(io.open("log"), from, Watchlist(watched_keys), Registry.accepts)
  (report.findings, json.encode(report.checkpoint))
}

type WriteSize = Int where 0 <= it <= 30

test "scans between any writes find what the model does" (
  entries: List<Entry>,
  writes: List<WriteSize>,
) {
  log = entries.map(entry => entry.line()).join("").into_bytes()
  var saved = json.encode(Checkpoint()), found = List<Finding>(), written = 0
  for size in writes.map(size => Int(size)) + [log.size] {
    written = min(written + size, log.size)
    Fs.write_file("log", log[..written])
    (findings, next) = run(saved)
    found.append(findings)
    saved = next

    complete = entries[..log[..written].count(byte => byte == '\n')]
    expect found == expected_findings(complete)
    expect Registry.questions == expected_questions(complete)
    expect json.decode<Checkpoint>(saved).offset() == complete.sum(entry => entry.line().size)
  }
}

// Some lines, and the scan that passes them.
data Round { entries: List<Entry>, keys: Set<Key> }

// Each line is paired with the keys that were watched when it was passed.
fn is_repeat(passed: [(Entry, Set<Key>)], key: Key, value: Value) -> Bool {
  was_held = passed.any(((entry, keys)) => keys.has(key) and entry.change() == (key, value))
  for (entry, keys) in reverse passed {
    if not keys.has(key) { break }
    if entry.change() is some((changed, current)) and changed == key {
      return was_held and value != current
    }
  }

  was_held
}

test "repeats are what the model says while the watchlist changes" (rounds: List<Round>) {
  var log = "", saved = json.encode(Checkpoint()), passed = List<(Entry, Set<Key>)>()
  for round in rounds {
    var expected = List<Int>()
    for entry in round.entries {
      if entry.change() is some((key, value)) and round.keys.has(key) {
        if is_repeat(passed, key, value) { expected.push(passed.size + 1) }
      }

      log += entry.line()
      passed.push((entry, round.keys))
    }

    Fs.write_file("log", log)
    watched = Watchlist(round.keys.map(key => copy key.text))
    from = json.decode_saved<Checkpoint>(saved)
    report = keywatch.scan(io.open("log"), from, watched, (_, _) => true)
    saved = json.encode(report.checkpoint)

    var repeats = List<Int>()
    for finding in report.findings {
      if finding is :alert(alert) { repeats.push(alert.line_number) }
    }

    expect repeats == expected
  }
}

test "the registry is asked once about each record, even one that takes several reads" {
  long = "x".repeat(200_000)
  Fs.write_file("log", "mode=on\nlevel={long}\nunwatched=on\nmode=on\nmode=bad\nlevel=")
  _ = run(run(json.encode(Checkpoint())).1)
  expect Registry.questions == ["mode=on", "level={long}", "mode=on", "mode=bad"]
}

test "a scan that's retried after a disk error loses nothing and repeats nothing" {
  // The long line takes several reads, so that one can fail after some findings have been made.
  Fs.write_file("log", "mode=bad\nunwatched={"x".repeat(100_000)}\nmode=bad\nmode=on\nmode=bad\n")
  entries: List<Entry> = [
    :record(:mode, :bad),
    :record(:unwatched, :on),
    :record(:mode, :bad),
    :record(:mode, :on),
    :record(:mode, :bad),
  ]

  var saved = json.encode(Checkpoint()), found = List<Finding>()
  simulate(
    () => for _ in 0..3 {
      (findings, next) = run(saved) catch io.Error(_) { continue }
      found.append(findings)
      saved = next
    }
  )

  found.append(run(saved).0)
  expect found == expected_findings(entries)
}

// What the writer has put in one of a rotated log's files. A torn line follows the entries.
data Part { entries: List<Entry> = [], is_torn: Bool = false }

// The entries of one log with the same lines, and the file and line that each of them is at. A torn
// line only counts once a newer file has a complete one.
fn as_one_log(parts: [Part]) -> (List<Entry>, List<(Int, Size)>) {
  var entries = List<Entry>(), places = List<(Int, Size)>()
  for position, part in parts {
    is_left = parts[position + 1..].any(newer => not newer.entries.is_empty())
    for index, entry in part.entries + if part.is_torn and is_left { [Entry.garbage] } else { [] } {
      entries.push(entry)
      places.push((position, index + 1))
    }
  }

  (entries, places)
}

fn expected_across(parts: [Part]) -> List<(Int, Finding)> {
  (entries, places) = as_one_log(parts)
  expected_findings(entries).map(finding => match finding {
    :alert(alert) => {
      (position, line_number) = places[alert.line_number - 1]
      (position, Finding.alert(Alert { ..alert, line_number }))
    }
    :unreadable(number) => (places[number - 1].0, Finding.unreadable(places[number - 1].1))
  })
}

// A rotated log and its monitor. The file that's being written is logs/0, and the one before
// logs/1.
type Rotating { parts: List<Part>, saved: Text, found: List<(Int, Finding)> = [] }

fn Rotating.new() -> Rotating {
  Fs.write_file("logs/0", "")
  Rotating { parts: [Part {}], saved: json.encode(Checkpoint()) }
}

// Returns whether the batch stopped early.
fn Rotating.scan(edit self, batch_size: BatchSize?) -> Bool {
  paths: List<Path> = List.filled_by(@parts.size, at => "logs/{@parts.size - 1 - at}")
  files = keywatch.open_rotated(paths, io.open)
  from = json.decode_saved<Checkpoint>(@saved)
  watched = Watchlist(watched_keys)
  report = keywatch.scan_rotated(files, from, watched, Registry.accepts, batch_size)
  for found in report.findings {
    position = files.find_where(file => file.name == found.file) else panic("it names a given file")
    @found.push((position, found.finding))
  }

  @saved = json.encode(report.checkpoint)
  report.stopped_early
}

fn Rotating.rotate(edit self, by_copying: Bool) {
  for age in reverse 1..@parts.size { io.rename("logs/{age}", "logs/{age + 1}") }
  if by_copying {
    Fs.write_file("logs/1", io.read("logs/0"))
  } else {
    io.rename("logs/0", "logs/1")
  }

  Fs.write_file("logs/0", "")
  @parts.push(Part {})
}

type SmallBatch = Int where 1 <= it <= 3

type Step =
  | write(Entry)
  | write_around_scan(Entry)
  | rotate
  | tear_and_rotate
  | scan(batch_size: SmallBatch?)

type Steps = List<Step> where it.size <= 30

test "scans across any rotations find what the model does in one log" (
  steps: Steps,
  by_copying: Bool,
) {
  var log = Rotating()
  for step in steps + [Step.scan(none)] {
    newest = log.parts.size - 1

    // A copy is only known by its bytes, so each of those files is indented by a different amount.
    indent =
      " ".repeat(if by_copying and log.parts[newest].entries.is_empty() { newest } else { 0 })
    match step {
      :write(entry) | :write_around_scan(entry) => {
        io.open_to_write("logs/0").add(indent + entry.line().trim_suffix("\n"))
        if step is :write_around_scan(_) { _ = log.scan(none) }
        io.open_to_write("logs/0").add("\n")
        log.parts[newest].entries.push(entry)
      }
      :rotate => log.rotate(by_copying)
      :tear_and_rotate => {
        io.open_to_write("logs/0").add(indent + "mode=ba")
        log.parts[newest].is_torn = true
        log.rotate(by_copying)
      }
      :scan(batch_size) => {
        stopped_early = log.scan(batch_size.map(size => BatchSize(size)))
        expected = expected_across(log.parts)
        expect log.found
          == if stopped_early { expected.first_items(log.found.size) } else { expected }
      }
    }
  }

  expect Registry.questions == expected_questions(as_one_log(log.parts).0)
}

test "a scan across rotations that's retried after a disk error loses nothing and repeats nothing" {
  var log = Rotating()
  for index, is_torn in [true, false, true] {
    if index > 0 { log.rotate(by_copying: false) }
    Fs.write_file("logs/0", "mode=bad\nmode=on\n" + if is_torn { "mode=" } else { "" })
    log.parts[index] = Part { entries: [:record(:mode, :bad), :record(:mode, :on)], is_torn }
  }

  simulate(
    () => for _ in 0..4 {
      _ = log.scan(1) catch io.Error(_) { continue }
    }
  )
  _ = log.scan(none)
  expect log.found == expected_across(log.parts)
}
