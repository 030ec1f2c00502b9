// Scans an append-only log of `key=value` lines, and alerts when a watched key takes a value that
// the caller's registry rejects, or goes back to one that it held before.

pub module

part batch_lemmas, opening, rotation

import crc
import io
import json { Json }
import ./findings
import ./progress { Progress, ask }
import ./records
import ./rules {
  Event, events_of, has_tail, has_values, is_scan, keeps_unwatched, records_between, tail_of,
}
import ./rotation_rules {
  Part, has_reached, in_file, is_caught_up, is_scan_across, named_events, torn_notice,
}
import ./lemmas
import ./rotation_lemmas

pub type Watchlist = records.Watchlist
pub type InvalidKey = records.InvalidKey
pub type Finding = findings.Finding
pub type FileFinding = findings.FileFinding
pub type Alert = findings.Alert
pub type Reason = findings.Reason

const chunk_size = 1 << 16

// This much of what was scanned is read again, to notice a log that has been replaced.
const tail_size = 4096

// How the disk identifies a file, whatever its name is.
data FileIdentity { device: Int, inode: Int }

// Where a scan stopped, the values that the watched keys had held by then, and their current ones.
// It has no `file` until it has passed a line, or if an earlier version saved it.
pub type Checkpoint { progress: Progress, tail_checksum: u32, file: FileIdentity? = none }
  where progress.line_count <= progress.offset, "has more lines than bytes"

pub Checkpoint is Json { is_saved = true }

// Returns the checkpoint for a log that has never been scanned.
pub fn Checkpoint.new() -> Checkpoint {
  claim result.progress.is_new()
  claim every contents: List<u8> { result.fits(contents) }

  Checkpoint { progress: Progress(), tail_checksum: crc.crc32(0, []) }
}

// Whether this log passes for the one that was scanned.
pub spec fn Checkpoint.fits(self, contents: [u8]) -> Bool {
  has_tail(contents, @progress.offset, @tail_checksum)
}

// How many of the log's bytes have been examined.
pub fn Checkpoint.offset(self) -> Size { @progress.offset }

pub fn Checkpoint.line_count(self) -> Size { @progress.line_count }

// Deliver the findings, which are in the log's order, and then keep the checkpoint for next time.
// `stopped_early` means that the batch was full, so another scan may find more at once.
pub data Report { findings: List<Finding>, checkpoint: Checkpoint, stopped_early: Bool }

pub type BatchSize = Int where it >= 1

// The log no longer has the bytes that were scanned, so it was cut or replaced.
pub data LogRewritten { name: Text }

pub LogRewritten is Shown {
  fn text(self) -> Text { "{@name} was cut or replaced after it was scanned" }
}

// Examines the records that have been completed since the checkpoint `from`. `accepts` is the
// registry, which is asked once about each record of a watched key. A scan that fails has examined
// nothing, so try again from the same checkpoint.
//
// The findings are held in memory. To work through a backlog in parts, pass a `batch_size`. The
// scan then stops after the read that brings it to at least that many findings.
pub fn scan<E>(
  log: io.File,
  take from: Checkpoint,
  watched: Watchlist,
  accepts: readonly fn(key: Str, value: Str) -> Bool fails E,
  batch_size: BatchSize? = none,
) -> Report fails E | io.Error | LogRewritten uses files.read {
  spec origin = old from.progress

  claim never uses files except [files.read]
  claim if succeeds { result.checkpoint.offset() >= origin.offset }
  claim if succeeds and result.checkpoint.offset() == origin.offset { result.findings.is_empty() }

  // It reports what's due for the lines that it passes, and leaves none behind unless it says so.
  // The exception lets a registry read files of its own.
  claim every contents: List<u8> {
    if succeeds and io.holds(log.name, contents) {
      is_scan(
        contents,
        origin,
        result.checkpoint.progress,
        events_of(result.findings),
        watched,
        accepts,
      ) and (result.stopped_early or not contents[result.checkpoint.offset()..].has('\n'))
    }
  } except [accepts]

  // Once it passes a line, it no longer knows the current value of a key that it didn't watch.
  claim if succeeds and result.checkpoint.offset() > origin.offset {
    every key: Text {
      watched.includes(key) or result.checkpoint.progress.current_value(key) is none
    }
  }

  claim if succeeds and result.checkpoint.offset() == origin.offset {
    keeps_unwatched(origin, watched, result.checkpoint.progress)
  }

  // It refuses a log that doesn't fit the checkpoint, and no other. The next checkpoint fits too.
  claim every contents: List<u8> {
    if io.holds(log.name, contents) {
      (if fails LogRewritten(_) { not (old from).fits(contents) })
        and (if succeeds {
          (old from).fits(contents) and result.checkpoint.fits(contents)
        })
    }
  } except [accepts]

  // It makes up no error of the disk's. It can't make up an `E`, which only the registry has.
  claim if fails io.Error(_) {
    io.File.stat failed _
      or io.File.size failed _
      or io.File.read_exact failed _
      or io.File.read_at failed _
      or any io.File.stat(_) returned stat { stat.kind is not :file }
  } except [accepts]

  // It asks for the log's size once, before it reads any record, and stops there even if the log
  // grows. So this claim doesn't depend on `io.holds`.
  claim io.File.size.calls.size <= 1 except [accepts]
  claim before io.File.read_at(_, at, into) {
    any io.File.size(_) returned limit { at + into.size <= limit }
  } except [accepts]

  claim if succeeds {
    any io.File.size(_) returned limit { result.checkpoint.offset() <= max(limit, origin.offset) }
  } except [accepts]

  // The registry is asked as often as there are watched records, and its failure isn't hidden.
  claim every contents: List<u8> {
    if succeeds and io.holds(log.name, contents) {
      ask.calls.size
        == records_between(contents, origin.offset, result.checkpoint.offset(), watched)
    }
  } except [accepts]

  claim if succeeds { ask never failed _ }

  claim if succeeds and result.stopped_early {
    batch_size is some(enough) and result.findings.size >= enough
  }

  // Only a batch's last read can overfill it. A read has at most 65,536 lines, whatever the log
  // holds, and a line has at most two findings.
  claim if succeeds and batch_size is some(enough) { result.findings.size < enough + 2 * 65_536 }

  identity = identify(log)

  // The last bytes that were examined. The log may be replaced at any moment, so from here on it's
  // compared with these, and the next checkpoint is made from them.
  var tail = read_tail(log, from.offset())
  if crc.crc32(0, tail) != from.tail_checksum { fail LogRewritten { name: log.name } }

  // What's added from now on is left for the next scan, so a busy writer can't keep this one going.
  size = log.size()
  first_offset = from.offset()
  var progress = take from.progress, found = List<Finding>()

  // A read that has no complete line is tried again at twice the size.
  var wanted = chunk_size, stopped_early = false
  while progress.offset < size {
    invariant not stopped_early and wanted >= 1 and progress.offset >= origin.offset
    invariant progress.line_count <= progress.offset
    invariant progress.offset > origin.offset or found.is_empty()
    invariant keeps_unwatched(origin, watched, progress)
    invariant if batch_size is some(enough) { found.size < enough + 2 * chunk_size }
    invariant every contents: List<u8> {
      if io.holds(log.name, contents) {
        is_scan(contents, origin, progress, events_of(found), watched, accepts)
      }
    }

    invariant every contents: List<u8> {
      if io.holds(log.name, contents) { tail == tail_of(contents, progress.offset) }
    }

    invariant ask never failed _
    invariant every contents: List<u8> {
      if io.holds(log.name, contents) {
        ask.calls.size == records_between(contents, origin.offset, progress.offset, watched)
      }
    }

    stopped_early = batch_size is some(enough) and found.size >= enough
    if stopped_early { break }

    start = progress.offset
    var bytes = read_up_to(log, start, min(wanted, size - start))

    // A read that grew for one long line is cut after it, since the rest could flood the batch.
    if wanted > chunk_size and bytes.find('\n') is some(end) { bytes.truncate(end + 1) }
    prove every contents: List<u8> {
      if io.holds(log.name, contents) { appears_at(contents, bytes, start) }
    }

    // This comes after the read, to show that those bytes are from the same log as the tail.
    confirm_tail(log, start, tail)

    spec before = progress
    spec reported = events_of(found)
    fresh = progress.examine(bytes, watched, accepts)
    spec added = events_of(fresh)
    prove fresh.size <= 2 * chunk_size by { lemmas.few_lines(bytes, chunk_size) }
    found.append(fresh)
    tail = tail_after(tail, bytes[..progress.offset - start])
    prove events_of(found) == reported + added
    prove every contents: List<u8> {
      if io.holds(log.name, contents) {
        is_scan(contents, origin, progress, events_of(found), watched, accepts)
      }
    } by {
      if io.holds(log.name, contents) {
        lemmas.examining_is_scan(contents, bytes, before, progress, watched, accepts)
        lemmas.stretches_join(contents, origin, before, progress, reported, added, watched, accepts)
      }
    }

    prove every contents: List<u8> {
      if io.holds(log.name, contents) {
        ask.calls.size == records_between(contents, origin.offset, progress.offset, watched)
      }
    } by {
      if io.holds(log.name, contents) {
        lemmas.counts_join(contents, bytes, origin.offset, start, progress.offset, watched)
      }
    }

    if progress.offset == start and bytes.size < wanted { break }
    spec last_wanted = wanted
    wanted = if progress.offset == start { wanted * 2 } else { chunk_size }

    // The loop can't spin, since each pass moves on or asks for more of what's left. A `decreases`
    // would only be enforced under `claim terminates`, which needs a limit on the disk's waits.
    prove progress.offset > start or (last_wanted < wanted and last_wanted <= size - start)
  }

  confirm_tail(log, progress.offset, tail)
  if progress.offset > first_offset { progress.forget_unwatched(watched) }
  file = if progress.offset > 0 { some(identity) } else { none }
  checkpoint = Checkpoint { progress, tail_checksum: crc.crc32(0, tail), file }
  Report { findings: found, checkpoint, stopped_early }
}

fn identify(log: io.File) -> FileIdentity {
  stat = log.stat()

  // A pipe has no size, so it would pass for a log to which nothing is ever added.
  if stat.kind is not :file { fail log.error(:not_file) }
  FileIdentity { device: stat.device, inode: stat.inode }
}

fn read_tail(log: io.File, offset: Size) -> List<u8> {
  claim every contents: List<u8> {
    if io.holds(log.name, contents) {
      (if fails LogRewritten(_) { offset > contents.size })
        and (if succeeds {
          offset <= contents.size and result == tail_of(contents, offset)
        })
    }
  }

  size = min(offset, tail_size)
  log.read_exact(offset - size, size) else fail LogRewritten { name: log.name }
}

fn confirm_tail(log: io.File, offset: Size, tail: [u8]) {
  if read_tail(log, offset) != tail { fail LogRewritten { name: log.name } }
}

fn tail_after(tail: [u8], examined: [u8]) -> List<u8> {
  claim result == tail_of(tail + examined, tail.size + examined.size)

  newest = examined.last_items(tail_size)
  tail.last_items(tail_size - newest.size) + newest
}

// The log may end sooner than its size said, since a writer may take back a half-written record.
fn read_up_to(log: io.File, at: Size, size: Size) -> List<u8> {
  var bytes = List.filled(size, u8(0))
  count = log.read_at(at, edit bytes)
  bytes.truncate(count)
  bytes
}
