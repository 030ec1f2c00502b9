// Runs the demo while its log is rotated.

import system { At, FakeDisk, FakeStdout, FileAccess, OpenMode }

with Fs, Disk, FileInfo, FileControl = FakeDisk.new(), Stdout, Console = FakeStdout.new()

fn path_at(age: Size) -> Path {
  if age == 0 { "log" } else { system.any_path("log.{age}") }
}

// One thing that the writer does. `shift` gives a file the next older name.
type Step = write(Text) | shift(age: Size)

// A disk's operations can't wait, so this uses the fake's own calls, and not those of `io`.
fn Step.perform(self) {
  match self {
    :write(lines) => Fs.write_file("log", concat([Fs.files.get("log") else [], lines]))
    :shift(age) => {
      renamed = Fs.rename(:path(path_at(age)), :path(path_at(age + 1)))
      expect renamed is :done | :failed(:missing)
    }
  }
}

// The writer, which takes its steps while the demo is held up.
type Writer { steps: List<Step> }

fn Writer.go_on(edit self, count: Size = Size.largest()) {
  for _ in 0..min(count, @steps.size) { @steps.remove(0).perform() }
}

// A disk that holds the demo up just before it opens this file.
type SlowToOpen { name: Text, writer: Writer }

SlowToOpen is Disk {
  fn open(edit self, at: At, mode: OpenMode, access: FileAccess) -> Disk.open {
    if at is :path(path) and path.display() == @name { @writer.go_on() }
    Disk.open(at, mode, access)
  }

  forward open_like, open_to_change, open_above, save_target, draft, draft_in_turn, draft_like
  forward create_to_replace, publish, copy_range, read_at, read_at_yielding, write_at, sync
  forward sync_yielding, resize, reserve, truncate_and_reopen, size, stat_file, lock, is_locked
  forward sync_parent, unlink, keep_open, free_space, close, real_path
}

fn run(rotated: Size) { check_rotated_log("log", rotated, false, "checkpoint") }

fn printed() -> List<Text> { Stdout.out.utf8_lossy().lines().map(line => copy line) }

test "two rotations while a run opens its files don't take it back to an older one" {
  Fs.write_file("log.1", "tls=1.0\n")
  Fs.write_file("log", "tls=1.2\n")
  run(rotated: 2)

  first: List<Step> = [:shift(1), :shift(0), :write("mode=a\n")]
  second: List<Step> = [:shift(2), :shift(1), :shift(0), :write("mode=debug\n")]
  writer = Writer { steps: first + second }
  with Disk = SlowToOpen { name: each("log.2", "log.1"), writer } { run(rotated: 2) }
  run(rotated: 2)
  expect printed()
    == [`log.1 line 1: tls = "1.0" was rejected`, `log line 1: mode = "debug" was rejected`]
}
