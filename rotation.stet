// Follows a log across rotations, by scanning its files in turn.

part of keywatch

// Like a `Report`, but each finding names its file.
pub data RotatedReport { findings: List<FileFinding>, checkpoint: Checkpoint, stopped_early: Bool }

pub data NoFiles {}

pub NoFiles is Shown {
  fn text(self) -> Text { "there are no log files to scan" }
}

// None of the files fits the checkpoint, so records may have been missed. See `accept_gap`.
pub data PlaceLost {}

pub PlaceLost is Shown {
  fn text(self) -> Text {
    "the place is lost, since none of the log's files fits the checkpoint"
  }
}

// Several files fit the checkpoint, and it remembers none of them. Leave out the wrong ones.
pub data PlaceAmbiguous { names: List<Text> }

pub PlaceAmbiguous is Shown {
  fn text(self) -> Text {
    findings.escape_unsafe("several files fit the checkpoint: {@names.join(", ")}")
  }
}

// Like `scan`, for a log that's rotated. It takes the log's files, oldest first, and treats them as
// one log. Get them from `open_rotated`, or a rotation at that moment could muddle their order.
pub fn scan_rotated<E>(
  files: [io.File],
  take from: Checkpoint,
  watched: Watchlist,
  accepts: readonly fn(key: Str, value: Str) -> Bool fails E,
  batch_size: BatchSize? = none,
) -> RotatedReport fails E | io.Error | LogRewritten | NoFiles | PlaceLost | PlaceAmbiguous
    uses files.read {
  claim never uses files except [files.read]
  claim (fails NoFiles(_)) == files.is_empty()
  claim if succeeds { ask never failed _ }

  // It never passes a lost place.
  claim every contents: List<List<u8>> {
    if succeeds and all_hold(files, contents) and (old from).offset() > 0 {
      any at in 0..files.size { (old from).fits(contents[at]) }
    }
  } except [accepts]

  if files.is_empty() { fail NoFiles {} }
  logs = distinct_logs(files)
  scan_from(logs[find_place(logs, from)..], from, watched, accepts, batch_size)
}

// Whether every read of each file has agreed with the contents at its position.
spec fn all_hold(files: [io.File], contents: [List<u8>]) -> Bool {
  contents.size == files.size
    and every at in 0..files.size { io.holds(files[at].name, contents[at]) }
}

// The same, for the files from the place on.
spec fn are_parts(logs: [LogFile], parts: [Part]) -> Bool {
  parts.size == logs.size and every at in 0..logs.size {
    parts[at].name == logs[at].file.name and io.holds(logs[at].file.name, parts[at].contents)
  }
}

// Resumes in the first of these files, and goes on through the newer ones as far as the goal.
fn scan_from<E>(
  logs: [LogFile],
  take from: Checkpoint,
  watched: Watchlist,
  accepts: readonly fn(key: Str, value: Str) -> Bool fails E,
  batch_size: BatchSize?,
) -> RotatedReport fails E | io.Error | LogRewritten {
  spec origin = old from.progress

  require not logs.is_empty()

  // It reports what's due for the lines that it passes, and leaves none behind unless it says so.
  // It only ends in a newer file after one of its lines, and the next checkpoint fits that file.
  claim every parts: List<Part> {
    if succeeds and are_parts(logs, parts) {
      any last in 0..parts.size {
        is_scan_across(
          parts,
          last,
          origin,
          result.checkpoint.progress,
          named_events(result.findings),
          watched,
          accepts,
        )
          and (last == 0 or result.checkpoint.offset() > 0)
          and result.checkpoint.fits(parts[last].contents)
          and (result.stopped_early or is_caught_up(parts, last, result.checkpoint.offset()))
      }
    }
  } except [accepts]

  // Files that stay as they are aren't refused, if the first one fits.
  claim every parts: List<Part> {
    if fails LogRewritten(_) and are_parts(logs, parts) { not (old from).fits(parts[0].contents) }
  } except [accepts]

  claim if succeeds { ask never failed _ }

  claim if succeeds and result.stopped_early {
    batch_size is some(enough) and result.findings.size >= enough
  }

  // A batch can be overfilled by its last read, and by a torn line from each file.
  claim if succeeds and batch_size is some(enough) {
    result.findings.size < enough + 2 * 65_536 + logs.size
  }

  // This comes before any older file's size is taken. A writer that has moved on has finished with
  // the old file, so its last records can't slip in between.
  goal = find_goal(logs)
  last = if goal is some(newest) { newest.position } else { 0 }

  var batch = RotatedReport { findings: [], checkpoint: from, stopped_early: false }
  for at in 0..last {
    invariant ask never failed _
    invariant if batch_size is some(enough) { batch.findings.size < enough + at }
    invariant every parts: List<Part> {
      if are_parts(logs, parts) {
        is_goal(parts, goal)
          and batch.has_reached(parts, at, origin, watched, accepts)
          and (if (old from).fits(parts[0].contents) { batch.checkpoint.fits(parts[at].contents) })
      }
    }

    has_left = batch.pass_file(logs[at].file, watched, accepts, batch_size)
    if not has_left { return batch }
  }

  batch.scan_file(logs[last].file, watched, accepts, batch_size)
  if goal is some(newest) { newest.confirm(logs[last].file, batch.checkpoint) }
  batch
}

// Scans a file that has newer lines after it, and leaves it. Returns false if the batch ends in the
// file instead, because the batch is full or the file is still being written.
fn RotatedReport.pass_file<E>(
  edit self,
  log: io.File,
  watched: Watchlist,
  accepts: readonly fn(key: Str, value: Str) -> Bool fails E,
  batch_size: BatchSize?,
) -> Bool fails E | io.Error | LogRewritten {
  // These claims, and those on the next two functions, are `scan_from`'s for one file.
  claim every parts: List<Part>, at: Int, origin: Progress {
    if succeeds
        and is_part(log, parts, at)
        and (old self).has_reached(parts, at, origin, watched, accepts) {
      if result {
        @has_reached(parts, at + 1, origin, watched, accepts)
      } else {
        @has_scanned(parts, at, origin, watched, accepts) and @stopped_early
      }
    }
  } except [accepts]

  claim every contents: List<u8> {
    if fails LogRewritten(_) and io.holds(log.name, contents) {
      not (old @checkpoint).fits(contents)
    }
  } except [accepts]

  claim if succeeds { ask never failed _ and result == (@checkpoint.offset() == 0) }
  claim if succeeds and result {
    every contents: List<u8> { @checkpoint.fits(contents) }
  }

  claim if succeeds and @stopped_early { batch_size is some(enough) and @findings.size >= enough }
  claim if succeeds and batch_size is some(enough) {
    @findings.size < max(enough, old @findings.size + 1) + if result { 1 } else { 2 * 65_536 }
  }

  loop {
    invariant ask never failed _ and @findings.size == old @findings.size
    invariant every contents: List<u8> {
      if io.holds(log.name, contents) { identical(self, old self) }
    }

    @scan_file(log, watched, accepts, batch_size)

    // A batch can't end at the start of a file, since that checkpoint would go back to the oldest.
    // So it goes on there even if it's full.
    can_end = @checkpoint.offset() > 0
    @stopped_early = can_end and batch_size is some(enough) and @findings.size >= enough
    if @stopped_early { return false }

    spec scanned = self
    has_left = @leave_if_finished(log)
    proof leaving_moves_batch_on(scanned, self, watched, accepts)
    if has_left { return true }

    // The file has gained a line, which is left for the next batch. If that's its first line, this
    // batch has to go round again.
    if can_end { return false }
  }
}

// Scans on in the file that the batch has reached, as far as there's room for its findings.
fn RotatedReport.scan_file<E>(
  edit self,
  log: io.File,
  watched: Watchlist,
  accepts: readonly fn(key: Str, value: Str) -> Bool fails E,
  batch_size: BatchSize?,
) fails E | io.Error | LogRewritten {
  claim every parts: List<Part>, at: Int, origin: Progress {
    if succeeds
        and is_part(log, parts, at)
        and (old self).has_reached(parts, at, origin, watched, accepts) {
      @has_scanned(parts, at, origin, watched, accepts)
    }
  } except [accepts]

  claim every contents: List<u8> {
    if io.holds(log.name, contents) {
      (if fails LogRewritten(_) { not (old @checkpoint).fits(contents) })
        and (if succeeds and not @stopped_early { not contents[@checkpoint.offset()..].has('\n') })
    }
  } except [accepts]

  claim if succeeds { ask never failed _ }
  claim if succeeds and @checkpoint.offset() == 0 { @findings.size == old @findings.size }
  claim if succeeds and @stopped_early {
    @checkpoint.offset() > 0 and batch_size is some(enough) and @findings.size >= enough
  }

  claim if succeeds and batch_size is some(enough) {
    @findings.size < max(enough, old @findings.size + 1) + 2 * 65_536
  }

  room = batch_size.map(enough => BatchSize(max(enough - @findings.size, 1)))

  // Taking the checkpoint out saves copying the whole history.
  report = scan(log, replace(edit @checkpoint, Checkpoint()), watched, accepts, room)
  spec added = events_of(report.findings)
  @findings.append(report.findings.map(finding => FileFinding { file: log.name, finding }))
  (@checkpoint, @stopped_early) = (take report.checkpoint, report.stopped_early)
  proof scanning_moves_batch_on(old self, self, log.name, added, watched, accepts)
}

// Goes to the start of the next file, unless this one has more complete lines. Any bytes after its
// last line feed will now never be finished, so they're reported as unreadable.
fn RotatedReport.leave_if_finished(edit self, log: io.File) -> Bool {
  claim every contents: List<u8> {
    if succeeds and io.holds(log.name, contents) and (old @checkpoint).fits(contents) {
      result == not contents[(old @checkpoint).offset()..].has('\n')
        and (if result {
          is_leaving(Part { name: log.name, contents }, old self, self)
        })
    }
  }

  match rest_of(log, @checkpoint.offset()) {
    :lines(_) => return false
    :torn => {
      line_number = @checkpoint.line_count() + 1
      @findings.push(FileFinding { file: log.name, finding: :unreadable(line_number) })
    }
    :nothing => {}
  }

  @checkpoint.rewind()
  true
}

// Returns the checkpoint to go on from after `PlaceLost`. It keeps the history, and starts at the
// oldest file, so the files that were examined before the gap are examined again.
pub fn Checkpoint.accept_gap(take self) -> Checkpoint {
  claim result.offset() == 0 and result.line_count() == 0
  claim every contents: List<u8> { result.fits(contents) }
  claim every key: Text, value: Text {
    result.progress.remembers(key, value) == (old self).progress.remembers(key, value)
      and result.progress.current_value(key) is none
  }

  @rewind()

  // Any key may have changed in the gap.
  @progress.forget_current()
  self
}

// Goes to the start of a file, with the same history and current values.
fn Checkpoint.rewind(edit self) {
  @progress.rewind()
  (@tail_checksum, @file) = (crc.crc32(0, []), none)
}

// One of a log's distinct files, and its position in the list that it was given in.
type LogFile { file: read io.File, identity: FileIdentity, given_at: Size }

// A file that's given twice counts once, with its first position and name.
fn distinct_logs(files: [io.File]) -> List<LogFile> {
  claim if succeeds { result.is_empty() == files.is_empty() }
  claim if succeeds {
    every log in result {
      any at in 0..files.size { files[at].name == log.file.name }
    }
  }

  claim if succeeds {
    every i in 0..result.size {
      every j in 0..i { result[i].identity != result[j].identity }
    }
  }

  var logs = List<LogFile>(), seen = Set<FileIdentity>()
  for given_at, file in files {
    invariant every log in logs { seen.has(log.identity) }

    identity = identify(file)
    if seen.add(identity) { logs.push(LogFile { file, identity, given_at }) }
  }

  logs
}

// Returns the position of the file to resume in.
fn find_place(logs: [LogFile], from: Checkpoint) -> Size {
  require not logs.is_empty()
  claim if succeeds { result < logs.size }
  claim if from.offset() == 0 { succeeds and result == 0 }

  // It resumes in a file that fits, and passes over another only for the remembered one.
  claim every at in 0..logs.size {
    every contents: List<u8> {
      if succeeds and from.offset() > 0 and io.holds(logs[at].file.name, contents) {
        if at == result {
          from.fits(contents)
        } else {
          not from.fits(contents) or logs[result].identity == from.file
        }
      }
    }
  }

  // The place is lost only if no file fits.
  claim every at in 0..logs.size {
    every contents: List<u8> {
      if fails PlaceLost(_) and io.holds(logs[at].file.name, contents) { not from.fits(contents) }
    }
  }

  // It's in doubt only if several fit, and the remembered one isn't among them.
  claim if fails PlaceAmbiguous(doubt) { doubt.names.size > 1 }
  claim every at in 0..logs.size {
    every contents: List<u8> {
      if fails PlaceAmbiguous(doubt) and io.holds(logs[at].file.name, contents) {
        from.fits(contents) == doubt.names.has(logs[at].file.name)
          and not (from.fits(contents) and logs.find_where(log => log.identity == from.file) == at)
      }
    }
  }

  if from.offset() == 0 { return 0 }

  remembered = logs.find_where(log => log.identity == from.file)
  if remembered is some(at) and from.is_matched_by(logs[at].file) { return at }

  var fitting = List<Size>()
  for at, log in logs {
    invariant every found in fitting { found < at }
    invariant every done in 0..at {
      every contents: List<u8> {
        if io.holds(logs[done].file.name, contents) { fitting.has(done) == from.fits(contents) }
      }
    }

    if from.is_matched_by(log.file) { fitting.push(at) }
  }

  if fitting.size > 1 {
    fail PlaceAmbiguous { names: fitting.map(at => logs[at].file.name) }
  }

  fitting.first() else fail PlaceLost {}
}

fn Checkpoint.is_matched_by(self, log: io.File) -> Bool {
  claim every contents: List<u8> {
    if succeeds and io.holds(log.name, contents) { result == @fits(contents) }
  }

  tail = read_tail(log, @offset()) catch LogRewritten(_) { return false }
  crc.crc32(0, tail) == @tail_checksum
}

// The file that a scan is heading for, which is the newest that has a complete line. The older ones
// may only be left because of that line. `line_end` is where one of its early lines ends, and
// `tail` is the bytes just before that.
data Goal { position: Size, line_end: Size, tail: List<u8> }

// Fails if the goal's file has lost those lines, now that it has been scanned up to `reached`. That
// happens if it's copied and emptied while the older files are scanned. The copy isn't in the list,
// so its records would be missed.
fn Goal.confirm(self, log: io.File, reached: Checkpoint) {
  if reached.offset() == 0 { fail LogRewritten { name: log.name } }
  confirm_tail(log, @line_end, @tail)
}

spec fn is_goal(parts: [Part], goal: Goal?) -> Bool {
  last = if goal is some(newest) { newest.position } else { 0 }
  last < parts.size
    and (if goal is some(newest) {
      parts[last].contents.has('\n')
        and newest.line_end <= parts[last].contents.size
        and newest.tail == tail_of(parts[last].contents, newest.line_end)
    })
    and every newer in last + 1..parts.size { not parts[newer].contents.has('\n') }
}

// Returns none if no file after the first has a complete line.
fn find_goal(logs: [LogFile]) -> Goal? {
  require not logs.is_empty()
  claim if succeeds and result is some(goal) { 1 <= goal.position < logs.size }
  claim every parts: List<Part> {
    if are_parts(logs, parts) { fails io.Error(_) or (succeeds and is_goal(parts, result)) }
  }

  for position in reverse 1..logs.size {
    invariant every parts: List<Part> {
      if are_parts(logs, parts) {
        every newer in position..parts.size { not parts[newer].contents.has('\n') }
      }
    }

    log = logs[position].file
    rest = rest_of(log, 0)
    prove every parts: List<Part> {
      if are_parts(logs, parts) { (rest is :lines(_)) == parts[position].contents.has('\n') }
    } by {
      if are_parts(logs, parts) { prove io.holds(log.name, parts[position].contents) }
    }

    if rest is :lines(line_end) {
      return Goal { position, line_end, tail: read_tail(log, line_end) }
    }
  }

  none
}

// What a file has after an offset. If that includes complete lines, `end` is where one of them
// ends.
type Rest = nothing | torn | lines(end: Size)

fn rest_of(log: io.File, offset: Size) -> Rest {
  claim if succeeds and result is :torn { offset < Size.largest() }
  claim every contents: List<u8> {
    if succeeds and io.holds(log.name, contents) and offset <= contents.size {
      (result is :lines(_)) == contents[offset..].has('\n')
        and (result is :nothing) == (offset == contents.size)
        and (if result is :lines(end) { end <= contents.size })
    }
  }

  size = log.size()
  var at = offset
  while at < size {
    invariant offset <= at <= max(offset, size)
    invariant every contents: List<u8> {
      if io.holds(log.name, contents) and offset <= size { not contents[offset..at].has('\n') }
    }

    bytes = read_up_to(log, at, min(chunk_size, size - at))
    if bytes.is_empty() { break }
    if bytes.find_last('\n') is some(last) { return :lines(at + last + 1) }
    at += bytes.size
  }

  if at > offset { :torn } else { :nothing }
}
