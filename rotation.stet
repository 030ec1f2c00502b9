// Follows a log across rotations, by scanning its files in turn.

part of keywatch

// Like a `Report`, but each finding names its file.
pub data RotatedReport { findings: List<FileFinding>, checkpoint: Checkpoint, stopped_early: Bool }

pub data NoFiles {}

pub NoFiles is Shown {
  fn text(self) -> Text { "there are no log files to scan" }
}

// None of the files fits the checkpoint, so records may have been missed. See `accept_gap`.
pub data PlaceLost {}

pub PlaceLost is Shown {
  fn text(self) -> Text {
    "the place is lost, since none of the log's files fits the checkpoint"
  }
}

// Several files fit the checkpoint, and it remembers none of them. Leave out the wrong ones.
pub data PlaceAmbiguous { names: List<Text> }

pub PlaceAmbiguous is Shown {
  fn text(self) -> Text {
    findings.escape_unsafe("several files fit the checkpoint: {@names.join(", ")}")
  }
}

// Like `scan`, for a log that's rotated. It takes the log's files, oldest first, and treats them as
// one log. Open them newest first, or a rotation at that moment could slip one past you.
pub fn scan_rotated<E>(
  files: [io.File],
  take from: Checkpoint,
  watched: Watchlist,
  accepts: readonly fn(key: Str, value: Str) -> Bool fails E,
  batch_size: BatchSize? = none,
) -> RotatedReport fails E | io.Error | LogRewritten | NoFiles | PlaceLost | PlaceAmbiguous
    uses files.read {
  if files.is_empty() { fail NoFiles {} }
  logs = distinct_logs(files)
  place = find_place(logs, from)

  // This comes before any older file's size is taken. A writer that has moved on has finished with
  // the old file, so its last records can't slip in between.
  goal = find_goal(logs, place)

  var at = place, checkpoint = take from, found = List<FileFinding>(), stopped_early = false
  loop {
    log = logs[at].file
    room = batch_size.map(enough => BatchSize(max(enough - found.size, 1)))
    report = scan(log, checkpoint, watched, accepts, room)
    for finding in take report.findings { found.push(FileFinding { file: log.name, finding }) }
    (checkpoint, stopped_early) = (take report.checkpoint, report.stopped_early)

    newest = goal else break
    if at == newest.position {
      // If it was copied and emptied while the older files were scanned, records were missed.
      if checkpoint.offset() == 0 { fail LogRewritten { name: log.name } }
      confirm_tail(log, newest.line_end, newest.tail)
      break
    }

    // The scan can't end at the start of a file, since that checkpoint would go back to the oldest.
    can_end = checkpoint.offset() > 0
    stopped_early = can_end and batch_size is some(enough) and found.size >= enough
    if stopped_early { break }

    match rest_of(log, checkpoint.offset()) {
      :nothing => {}
      :torn => {
        found.push(FileFinding {
          file: log.name,
          finding: :unreadable(checkpoint.line_count() + 1),
        })
      }
      // It's still being written, so it isn't left yet.
      :lines(_) => if can_end { break } else { continue }
    }

    checkpoint.rewind()
    at += 1
  }

  RotatedReport { findings: found, checkpoint, stopped_early }
}

// Returns the checkpoint to go on from after `PlaceLost`. It keeps the history, and starts at the
// oldest file, so the files that were examined before the gap are examined again.
pub fn Checkpoint.accept_gap(take self) -> Checkpoint {
  @rewind()

  // Any key may have changed in the gap.
  @progress.forget_current()
  self
}

// Goes to the start of a file, with the same history and current values.
fn Checkpoint.rewind(edit self) {
  @progress.rewind()
  (@tail_checksum, @file) = (crc.crc32(0, []), none)
}

type LogFile { file: read io.File, identity: FileIdentity }

// A file that's given twice keeps its first position.
fn distinct_logs(files: [io.File]) -> List<LogFile> {
  var logs = List<LogFile>(), seen = Set<FileIdentity>()
  for file in files {
    identity = identify(file)
    if seen.add(identity) { logs.push(LogFile { file, identity }) }
  }

  logs
}

// Returns the position of the file to resume in.
fn find_place(logs: [LogFile], from: Checkpoint) -> Size {
  if from.offset() == 0 { return 0 }

  remembered = logs.find_where(log => log.identity == from.file)
  if remembered is some(at) and from.is_matched_by(logs[at].file) { return at }

  var fitting = List<Size>()
  for at, log in logs {
    if from.is_matched_by(log.file) { fitting.push(at) }
  }

  if fitting.size > 1 {
    fail PlaceAmbiguous { names: fitting.map(at => logs[at].file.name) }
  }

  fitting.first() else fail PlaceLost {}
}

fn Checkpoint.is_matched_by(self, log: io.File) -> Bool {
  tail = read_tail(log, @offset()) catch LogRewritten(_) { return false }
  crc.crc32(0, tail) == @tail_checksum
}

// The newest file that has a complete line, with the end of one, and the bytes just before that.
data Goal { position: Size, line_end: Size, tail: List<u8> }

// Returns none if no file after the place has a complete line.
fn find_goal(logs: [LogFile], place: Size) -> Goal? {
  for position in reverse place + 1..logs.size {
    log = logs[position].file
    if rest_of(log, 0) is :lines(line_end) {
      return Goal { position, line_end, tail: read_tail(log, line_end) }
    }
  }

  none
}

// What a file has after an offset. If that includes complete lines, `end` is where one of them
// ends.
type Rest = nothing | torn | lines(end: Size)

fn rest_of(log: io.File, offset: Size) -> Rest {
  size = log.size()
  var at = offset
  while at < size {
    bytes = read_up_to(log, at, min(chunk_size, size - at))
    if bytes.is_empty() { break }
    if bytes.find_last('\n') is some(last) { return :lines(at + last + 1) }
    at += bytes.size
  }

  if at > offset { :torn } else { :nothing }
}
