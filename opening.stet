// Opens a log's files for a scan across rotations, though they may be moving.

part of keywatch

// Each try that fails has seen a file move, and one rotation may move many.
const max_tries = 100

// The files moved during every try to open them, so their order can't be told. Try again later.
pub data FilesKeptMoving {}

pub FilesKeptMoving is Shown {
  fn text(self) -> Text { "the log's files kept moving, so their order can't be told" }
}

// Opens the files that had these names at one moment, and skips the names that had none. Give the
// names oldest first. The files are in the same order, which is the one that `scan_rotated` takes.
pub fn open_rotated(paths: [Path]) -> List<io.File> fails io.Error | FilesKeptMoving
    uses files.read {
  claim never uses files except [files.read]

  for _ in 0..max_tries {
    // A rotation moves each file on to a name that's still to be tried, so none slips past unseen.
    var opened = List<io.File?>()
    for path in reverse paths { opened.push(open_if_present(path)) }
    opened.reverse()
    if has_moved(paths, opened) { continue }

    var files = List<io.File>()
    for found in take opened {
      if take found is some(file) { files.push(file) }
    }

    return files
  }

  fail FilesKeptMoving {}
}

fn open_if_present(path: Path) -> io.File? {
  io.open(path) catch io.Error { reason: :missing, .. } { none }
}

// Whether a name has gained, lost or changed its file since it was tried. The oldest name needn't
// be looked at: it was tried last, so if the others are unchanged, this is how they all were just
// then.
fn has_moved(paths: [Path], opened: [io.File?]) -> Bool {
  require opened.size == paths.size

  for at in 1..paths.size {
    is_unchanged = match io.stat(paths[at]) {
      some(now) => opened[at] is some(file) and file.stat().is_same_file(now)
      none => opened[at] is none
    }

    if not is_unchanged { return true }
  }

  false
}
