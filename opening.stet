// Opens a log's files for a scan across rotations, though they may be moving.

part of keywatch

// Each try that fails has seen a file move, and one rotation may move many.
const max_tries = 100

// The files moved during every try to open them, so their order can't be told. Try again later.
pub data FilesKeptMoving {}

pub FilesKeptMoving is Shown {
  fn text(self) -> Text { "the log's files kept moving, so their order can't be told" }
}

// Opens the files that had these names at one moment, and skips the names that had none. Give the
// names oldest first. The files are in the same order, which is the one that `scan_rotated` takes.
// Pass `io.open`, which a package can't call itself unless its users trust it with everything.
pub fn open_rotated(paths: [Path], open: fn(Path) -> io.File fails io.Error) -> List<io.File>
    fails io.Error | FilesKeptMoving uses files.read {
  for _ in 0..max_tries {
    // A rotation moves each file on to a name that's still to be tried, so none slips past unseen.
    var opened = List<io.File?>()
    for path in reverse paths { opened.push(open_if_present(path, open)) }
    opened.reverse()

    // A lone file can't be out of order, and is worth keeping even if it has just lost its name.
    if paths.size > 1 and has_moved(paths, opened, open) { continue }

    var files = List<io.File>()
    for found in take opened {
      if take found is some(file) { files.push(file) }
    }

    return files
  }

  fail FilesKeptMoving {}
}

fn open_if_present(path: Path, open: fn(Path) -> io.File fails io.Error) -> io.File? {
  open(path) catch io.Error { reason: :missing, .. } { none }
}

// Whether a name has gained, lost or changed its file since it was tried.
fn has_moved(paths: [Path], opened: [io.File?], open: fn(Path) -> io.File fails io.Error) -> Bool {
  require opened.size == paths.size

  // This goes newest first, the way that files move. Otherwise a new copy could be renamed from a
  // name that's still to be checked to one that has been, and no other name would show a change.
  for at, path in reverse paths {
    is_unchanged = match open_if_present(path, open) {
      some(now) => opened[at] is some(file) and file.stat().is_same_file(now.stat())
      none => opened[at] is none
    }

    if not is_unchanged { return true }
  }

  false
}

// Returns the files for the batch that goes on from `reached`, given those that the last batch
// `held`. A rotation may have made new files since, and taken unfinished ones out of the list.
// Those stay open, under their old names, until they're finished.
pub fn reopen_rotated(
  paths: [Path],
  open: fn(Path) -> io.File fails io.Error,
  take held: List<io.File>,
  reached: Checkpoint,
) -> List<io.File> fails io.Error | FilesKeptMoving uses files.read {
  earlier = distinct_logs(held)
  opened = open_rotated(paths, open)
  listed = distinct_logs(opened)
  order = next_order(identities(earlier), identities(listed), reached.file)

  // A file that's both held and listed is taken from the list. It may have been renamed, and its
  // findings should have the name that it can be found under now.
  var positions = Map.of(earlier, log => (log.identity, Int(log.given_at)))
  for log in listed { positions[log.identity] = held.size + log.given_at }

  held.append(opened)
  pick(held, order.map(identity => positions.get(identity) else panic("each is held or listed")))
}

fn identities(logs: [LogFile]) -> List<FileIdentity> { logs.map(log => log.identity) }

// Returns the files at these positions, in that order, and closes the others.
fn pick(take files: List<io.File>, positions: [Int]) -> List<io.File> {
  var left = List<io.File?>()
  for file in take files { left.push(file) }
  positions.map(at => left[at].take() else panic("each comes once"))
}

// Joins the last batch's files with those that are listed now. All are oldest first.
fn next_order(
  held: [FileIdentity],
  listed: [FileIdentity],
  place: FileIdentity?,
) -> List<FileIdentity> {
  proved require is_distinct(held)

  // No file comes twice, and none is left out unless it's both unlisted and before the place.
  claim is_distinct(result)
  claim every file in result { held.has(file) or listed.has(file) }
  claim every file in listed { result.has(file) }
  claim every at in 0..held.size {
    result.has(held[at]) or any later in at + 1..held.size { held[later] == place }
  }

  // The held files keep their order, so a run can't go back to an older one.
  claim result.filter(file => held.has(file)) == held.filter(file => result.has(file))

  // A new file goes just before the next one that's listed, since a copy is older than its log.
  var order = copy held, at = held.size
  for done, file in reverse listed {
    invariant 0 <= at <= order.size and is_distinct(order)
    invariant order.filter(other => held.has(other)) == held
    invariant every other in held { order.has(other) }
    invariant every other in listed[done..] { order.has(other) }
    invariant every other in order { held.has(other) or listed.has(other) }

    match order.find(file) {
      some(known) => at = known
      none => order.insert(at, file)
    }
  }

  // A finished file is kept for as long as it's listed. Otherwise the next batch would take it for
  // a new one, and could put it after the place, where it would be examined again.
  finished = held[..held.find_where(file => file == place) else 0]
  next = order.filter(file => listed.has(file) or not finished.has(file))
  prove next.filter(file => held.has(file)) == order
    .filter(file => held.has(file))
    .filter(file => listed.has(file) or not finished.has(file))
  proof filter_same(
    held,
    file => listed.has(file) or not finished.has(file),
    file => next.has(file),
  )
  next
}

spec fn is_distinct(files: [FileIdentity]) -> Bool {
  every i in 0..files.size {
    every j in 0..i { files[i] != files[j] }
  }
}
