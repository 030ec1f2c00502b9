// demo/main.tests draws rotations that overlap whole runs. These are the single calls.

import file_details
import system { FakeDisk }
import ./tests/helpers { add }

with Fs, Disk, FileInfo, FileControl = FakeDisk.new()

const paths: List<Path> = ["log.2", "log.1", "log"]

// Each file's name and what it holds.
fn described(files: [io.File]) -> List<Text> {
  files.map(file => "{file.name}: {file.read_all().utf8_lossy().trim()}")
}

test "the files come in the order of their names, which are skipped if they have none" {
  expect open_rotated(paths, io.open).is_empty()

  add("old\n", to: "log.2")
  add("new\n")
  expect described(open_rotated(paths, io.open)) == ["log.2: old", "log: new"]
}

test "a file that can't be opened isn't taken for a missing one" {
  add("new\n")
  Disk.open.answer_next(:failed(:denied))
  expect open_rotated(paths, io.open) fails io.Error { reason: :denied, .. }
}

// Gives the log the name log.1, and starts a new one with this line.
fn rotate(line: Str) {
  if io.exists("log.1") { io.rename("log.1", "log.2") }
  io.rename("log", "log.1")
  add("{line}\n")
}

test "the files are those of one moment, whichever open a rotation comes before" {
  add("old\n", to: "log.1")
  add("middle\n")
  moment = each(1..=2 * paths.size)
  var opens = 0
  files = open_rotated(paths, path => {
    opens += 1
    if opens == moment { rotate("new") }
    io.open(path)
  })

  expect described(files) == ["log.2: old", "log.1: middle", "log: new"]
}

test "files that never stop moving are refused" {
  add("new\n")
  expect open_rotated(paths, path => {
    rotate("new")
    io.open(path)
  }) fails FilesKeptMoving {}

  expect "{FilesKeptMoving {}}" == "the log's files kept moving, so their order can't be told"
}

test "a lone file is kept, though it loses its name at once" {
  add("old\n")
  files = open_rotated(["log"], path => {
    file = io.open(path)
    rotate("new")
    file
  })

  expect described(files) == ["log: old"]
}

// Returns a checkpoint that has stopped in this file.
fn stopped_in(path: Path) -> Checkpoint {
  scan(io.open(path), Checkpoint(), watched, (_, _) => true).checkpoint
}

test "an unfinished file stays open under its old name, and a listed one gets its new name" {
  add("old\n", to: "log.2")
  add("middle\n")
  (held, reached) = (open_rotated(paths, io.open), stopped_in("log.2"))
  io.remove("log.2")
  rotate("new")
  expect described(reopen_rotated(paths, io.open, held, reached))
    == ["log.2: old", "log.1: middle", "log: new"]
}

test "a finished file is dropped once it has left the list" {
  add("old\n", to: "log.2")
  add("new\n")
  (held, reached) = (open_rotated(paths, io.open), stopped_in("log"))
  io.remove("log.2")
  expect described(reopen_rotated(paths, io.open, held, reached)) == ["log: new"]
}

test "a finished file that's still listed stays before the place, batch after batch" {
  add("old\n", to: "log.1")
  add("middle\n")
  reached = stopped_in("log")
  var files = open_rotated(paths, io.open)
  io.save("log", "new\n")
  for _ in 0..2 {
    files = reopen_rotated(paths, io.open, files, reached)
    expect described(files) == ["log.1: old", "log: middle", "log: new"]
  }
}

test "a copy that's made between batches goes before the log that it was made from" {
  add("old\n", to: "log.2")
  add("middle\n")
  (held, reached) = (open_rotated(paths, io.open), stopped_in("log.2"))
  add("middle\n", to: "log.1")
  Fs.write_file("log", "new\n")
  expect described(reopen_rotated(paths, io.open, held, reached))
    == ["log.2: old", "log.1: middle", "log: new"]
}

test "a file that's held or listed twice is reopened once, with its first name" {
  add("old\n", to: "log.2")
  file_details.make_hard_link("log.2", "log.1")
  add("new\n")
  (held, reached) = (open_rotated(paths, io.open), stopped_in("log.2"))
  expect held.size == 3

  is_listed = each(true, false)
  if not is_listed {
    for path in paths[..2] { io.remove(path) }
  }

  expect described(reopen_rotated(paths, io.open, held, reached)) == ["log.2: old", "log: new"]
}
