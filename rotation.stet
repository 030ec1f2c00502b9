// Follows a log across rotations, by scanning its files in turn.

part of keywatch

// Like a `Report`, but each finding names its file.
pub data RotatedReport { findings: List<FileFinding>, checkpoint: Checkpoint, stopped_early: Bool }

pub data NoFiles {}

pub NoFiles is Shown {
  fn text(self) -> Text { "there are no log files to scan" }
}

// None of the files fits the checkpoint, so records may have been missed.
pub data PlaceLost {}

pub PlaceLost is Shown {
  fn text(self) -> Text {
    "the place is lost, since none of the log's files fits the checkpoint"
  }
}

// Several files fit the checkpoint, and it remembers none of them. Leave out the wrong ones.
pub data PlaceAmbiguous { names: List<Text> }

pub PlaceAmbiguous is Shown {
  fn text(self) -> Text {
    findings.escape_unsafe("several files fit the checkpoint: {@names.join(", ")}")
  }
}

// Like `scan`, for a log that's rotated. It takes the log's files, oldest first, and treats them as
// one log. Open them newest first, or a rotation at that moment could slip one past you.
pub fn scan_rotated<E>(
  files: [io.File],
  take from: Checkpoint,
  watched: Watchlist,
  accepts: readonly fn(key: Str, value: Str) -> Bool fails E,
  batch_size: BatchSize? = none,
) -> RotatedReport fails E | io.Error | LogRewritten | NoFiles | PlaceLost | PlaceAmbiguous
    uses files.read {
  if files.is_empty() { fail NoFiles {} }
  logs = distinct_logs(files)
  log = logs[find_place(logs, from)].file
  report = scan(log, from, watched, accepts, batch_size)
  found = report.findings.map(finding => FileFinding { file: log.name, finding })
  RotatedReport {
    findings: found,
    checkpoint: report.checkpoint,
    stopped_early: report.stopped_early,
  }
}

type LogFile { file: read io.File, identity: FileIdentity }

// A file that's given twice keeps its first position.
fn distinct_logs(files: [io.File]) -> List<LogFile> {
  var logs = List<LogFile>(), seen = Set<FileIdentity>()
  for file in files {
    identity = identify(file)
    if seen.add(identity) { logs.push(LogFile { file, identity }) }
  }

  logs
}

// Returns the position of the file to resume in.
fn find_place(logs: [LogFile], from: Checkpoint) -> Size {
  if from.offset() == 0 { return 0 }

  remembered = logs.find_where(log => log.identity == from.file)
  if remembered is some(at) and from.is_matched_by(logs[at].file) { return at }

  var fitting = List<Size>()
  for at, log in logs {
    if from.is_matched_by(log.file) { fitting.push(at) }
  }

  if fitting.size > 1 {
    fail PlaceAmbiguous { names: fitting.map(at => logs[at].file.name) }
  }

  fitting.first() else fail PlaceLost {}
}

fn Checkpoint.is_matched_by(self, log: io.File) -> Bool {
  tail = read_tail(log, @offset()) catch LogRewritten(_) { return false }
  crc.crc32(0, tail) == @tail_checksum
}
