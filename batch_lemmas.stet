// What the steps of a batch claim, and the facts that join them up. This is a part of keywatch, so
// that it can see inside a checkpoint. `origin` is where the batch began, in the first of `parts`.

part of keywatch

// Whether this is the file at that position, and has stayed as it is.
spec fn is_part(log: io.File, parts: [Part], at: Int) -> Bool {
  0 <= at < parts.size and parts[at].name == log.name and io.holds(log.name, parts[at].contents)
}

// Whether the batch has done with the files before this position, and no more.
spec fn RotatedReport.has_reached<E>(
  self,
  parts: [Part],
  at: Int,
  origin: Progress,
  watched: Watchlist,
  accepts: fn(Str, Str) -> Bool fails E,
) -> Bool {
  has_reached(parts, at, origin, @checkpoint.progress, named_events(@findings), watched, accepts)
}

// Whether it would be correct for the batch to end where it is, in the file at this position.
spec fn RotatedReport.has_scanned<E>(
  self,
  parts: [Part],
  at: Int,
  origin: Progress,
  watched: Watchlist,
  accepts: fn(Str, Str) -> Bool fails E,
) -> Bool {
  is_scan_across(parts, at, origin, @checkpoint.progress, named_events(@findings), watched, accepts)
    and 0 <= at < parts.size
    and @checkpoint.fits(parts[at].contents)
}

proof fn scanning_moves_batch_on<E>(
  before: RotatedReport,
  after: RotatedReport,
  name: Text,
  added: [Event],
  watched: Watchlist,
  accepts: fn(Str, Str) -> Bool fails E,
) {
  spec start = before.checkpoint.progress
  spec end = after.checkpoint.progress
  spec reported = named_events(before.findings)

  require named_events(after.findings) == named_events(before.findings) + in_file(name, added)

  claim every parts: List<Part>, at: Int, origin: Progress {
    if 0 <= at < parts.size
        and parts[at].name == name
        and before.has_reached(parts, at, origin, watched, accepts)
        and is_scan(parts[at].contents, start, end, added, watched, accepts) {
      is_scan_across(parts, at, origin, end, named_events(after.findings), watched, accepts)
    }
  } by {
    if 0 <= at < parts.size
        and before.has_reached(parts, at, origin, watched, accepts)
        and is_scan(parts[at].contents, start, end, added, watched, accepts) {
      rotation_lemmas.scan_extends(parts, at, origin, start, end, reported, added, watched, accepts)
    }
  }
}

// Whether going from `before` to `after` leaves a file that has no more complete lines.
spec fn is_leaving(part: Part, before: RotatedReport, after: RotatedReport) -> Bool {
  (end, next) = (before.checkpoint.progress, after.checkpoint.progress)
  end.offset <= part.contents.size
    and not part.contents[end.offset..].has('\n')
    and named_events(after.findings)
      == named_events(before.findings) + torn_notice(part, end.offset, end.line_count)
    and next.offset == 0
    and next.line_count == 0
    and every watched: Watchlist { has_values(end, [], watched, next) }
}

proof fn leaving_moves_batch_on<E>(
  before: RotatedReport,
  after: RotatedReport,
  watched: Watchlist,
  accepts: fn(Str, Str) -> Bool fails E,
) {
  claim every parts: List<Part>, at: Int, origin: Progress {
    if before.has_scanned(parts, at, origin, watched, accepts)
        and is_leaving(parts[at], before, after) {
      after.has_reached(parts, at + 1, origin, watched, accepts)
    }
  } by {
    if before.has_scanned(parts, at, origin, watched, accepts)
        and is_leaving(parts[at], before, after) {
      (end, next) = (before.checkpoint.progress, after.checkpoint.progress)
      events = named_events(before.findings)
      rotation_lemmas.leaving_reaches_next(parts, at, origin, end, next, events, watched, accepts)
    }
  }
}
