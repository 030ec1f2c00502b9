// Runs the demo while its log is rotated.

import keywatch { FilesKeptMoving }
import sim
import system { At, FakeDisk, FakeStdout, FileAccess, OpenMode }

with Fs, Disk, FileInfo, FileControl = FakeDisk.new(), Stdout, Console = FakeStdout.new()

fn path_at(age: Size) -> Path {
  if age == 0 { "log" } else { system.any_path("log.{age}") }
}

// One thing that the writer does. `shift` gives a file the next older name.
type Step = write(Text) | shift(age: Size) | copy_and_truncate

// A disk's operations can't wait, so this uses the fake's own calls, and not those of `io`.
fn Step.perform(self) {
  match self {
    :write(lines) => Fs.write_file("log", concat([Fs.files.get("log") else [], lines]))
    :shift(age) => {
      renamed = Fs.rename(:path(path_at(age)), :path(path_at(age + 1)))
      expect renamed is :done | :failed(:missing)
    }
    :copy_and_truncate => if Fs.files.get("log") is some(contents) {
      Fs.write_file("log.1", contents)
      Fs.write_file("log", "")
    }
  }
}

// The writer takes its steps while the demo is held up.
port Writer {
  go_on(about_to_open: Str)
}

// A disk that gives the writer a turn before each open.
type BusyDisk {}

BusyDisk is Disk {
  fn open(self, at: At, mode: OpenMode, access: FileAccess) -> Disk.open {
    if at is :path(path) { Writer.go_on(path.display()) }
    Disk.open(at, mode, access)
  }

  forward open_like, open_to_change, open_above, save_target, draft, draft_in_turn, draft_like
  forward create_to_replace, publish, copy_range, read_at, read_at_yielding, write_at, sync
  forward sync_yielding, resize, reserve, truncate_and_reopen, size, stat_file, lock, is_locked
  forward sync_parent, unlink, keep_open, free_space, close, real_path
}

fn run(
  rotated: Size,
  on_lost_place: OnLostPlace = :give_up,
  batch_size: BatchSize = findings_per_batch,
) {
  paths = rotated_paths("log", rotated)
  check_rotated_log(paths, on_lost_place, CheckpointFile("checkpoint"), batch_size)
}

fn run_beside_writer(rotated: Size) {
  with Disk = BusyDisk {} { run(rotated) }
}

fn printed() -> List<Text> { Stdout.out.utf8_lossy().lines().map(line => copy line) }

// It takes all its steps at one moment.
type SuddenWriter { moment: Text, steps: List<Step> }

SuddenWriter is Writer {
  fn go_on(edit self, about_to_open: Str) {
    if about_to_open != @moment { return }
    for step in replace(edit @steps, []) { step.perform() }
  }
}

test "two rotations while a run opens its files don't take it back to an older one" {
  Fs.write_file("log.1", "tls=1.0\n")
  Fs.write_file("log", "tls=1.2\n")
  run(rotated: 2)

  first: List<Step> = [:shift(1), :shift(0), :write("mode=a\n")]
  second: List<Step> = [:shift(2), :shift(1), :shift(0), :write("mode=debug\n")]
  with Writer = SuddenWriter { moment: each("log.2", "log.1"), steps: first + second } {
    run_beside_writer(rotated: 2)
  }

  run(rotated: 2)
  expect printed()
    == [`log.1 line 1: tls = "1.0" was rejected`, `log line 1: mode = "debug" was rejected`]
}

// It takes some steps before each of a run's opens of a log's file, in turn.
type SteadyWriter { turns: List<List<Step>> }

SteadyWriter is Writer {
  fn go_on(edit self, about_to_open: Str) {
    if not about_to_open.starts_with("log") or @turns.is_empty() { return }
    for step in @turns.remove(0) { step.perform() }
  }
}

test "a copy that's made while a run opens its files isn't missed, though it's renamed too" {
  Fs.write_file("log", "tls=1.0\n")
  rotated: Size = each(2, 3)
  copying: List<Step> = [:copy_and_truncate, :write("mode=debug\n")]
  turns = [[], [], copying] + List.filled(each(0..6), List<Step>()) + [[Step.shift(1)]]
  with Writer = SteadyWriter { turns } { run_beside_writer(rotated) }
  expect alerts() == [`tls = "1.0" was rejected`, `mode = "debug" was rejected`]
}

// It replaces the log during this many of a run's tries to open its files.
type RestlessWriter { tries: Size }

RestlessWriter is Writer {
  fn go_on(edit self, about_to_open: Str) {
    if about_to_open != "log.1" or @tries == 0 { return }
    @tries -= 1
    Step.shift(0).perform()
    Step.write("tls=1.0\n").perform()
  }
}

test "a run gives up, with nothing printed or saved, only if the files move during 100 tries" {
  Fs.write_file("log", "tls=1.0\n")
  with Writer = RestlessWriter { tries: 100 } {
    expect run_beside_writer(rotated: 1) fails FilesKeptMoving {}
  }

  expect printed().is_empty() and not io.exists("checkpoint")
  with Writer = RestlessWriter { tries: 99 } { run_beside_writer(rotated: 1) }
  expect printed()
    == [`log.1 line 1: tls = "1.0" was rejected`, `log line 1: tls = "1.0" was rejected`]
}

// It takes any number of steps at any moment, and may stop partway through a rotation.
type UnevenWriter { steps: List<Step>, are_files_open: Bool = true }

UnevenWriter is Writer {
  fn go_on(edit self, about_to_open: Str) {
    // A try goes through the names twice, and the second time only checks them.
    if about_to_open == "log" { @are_files_open = not @are_files_open }
    if Sim.below(4) > 0 { return }
    for _ in 0..Sim.below(@steps.size + 1) {
      // README.md's limits leave out a copy that's made once the files are open.
      if @are_files_open and @steps[0] is :copy_and_truncate { return }
      @steps.remove(0).perform()
    }
  }
}

// A rotation, and how many records the writer adds after it.
data Rotation { by_copying: Bool, record_count: RecordCount }

type RecordCount = Int where 0 <= it <= 2
type Rotations = List<Rotation> where it.size <= 4

fn steps_to_rotate(by_copying: Bool, oldest: Size) -> List<Step> {
  last: Step = if by_copying { :copy_and_truncate } else { :shift(0) }
  List.filled_by(oldest, at => Step.shift(oldest - at)) + [last]
}

// The alerts so far, without the file and the line that each of them names.
fn alerts() -> List<Text> {
  printed().map(line => copy (line.cut_text(": ").1 else line))
}

fn rejections_up_to(count: Size) -> List<Text> {
  List.filled_by(count, index => "workers = \"x{index + 1}\" was rejected")
}

test "each record alerts once and in order, however the files move while runs open them" (
  rotations: Rotations,
) {
  Fs.write_file("log.1", "workers=x1\n")
  Fs.write_file("log", "workers=x2\n")
  var steps = List<Step>(), written = 2
  for done, rotation in rotations {
    steps.append(steps_to_rotate(rotation.by_copying, oldest: done + 1))
    for _ in 0..rotation.record_count {
      written += 1
      steps.push(:write("workers=x{written}\n"))
    }
  }

  // The oldest file ends up under the last name in the list.
  rotated = rotations.size + 1
  with Writer = UnevenWriter { steps } {
    for _ in 0..3 { run_beside_writer(rotated) }
    for step in Writer.steps { step.perform() }
  }

  run(rotated)
  expect alerts() == rejections_up_to(written)
}

// A log whose records each fill one read, so that a batch can end after any of them. If its files
// are alike, each of them fits a checkpoint from any other that's no longer.
type PaddedLog { are_alike: Bool, oldest: Size = 0, written: Size = 0 }

fn PaddedLog.add(edit self, count: Size) {
  for _ in 0..count {
    @written += 1
    record = "workers=x{@written}\n"
    padding = " ".repeat(65_535 - record.size) + "\n"
    Step.write(if @are_alike { record + padding } else { padding + record }).perform()
  }
}

fn PaddedLog.rotate(edit self, by_copying: Bool) {
  for step in steps_to_rotate(by_copying, @oldest) { step.perform() }
  @oldest += 1
}

// A pager that's so slow that the log is rotated while it takes each batch. `due` is how many
// records there were when the latest batch was scanned.
type SlowPager { log: PaddedLog, rotated: Size, waits: List<Rotations>, due: Size = 0 }

fn SlowPager.wait(edit self) {
  @due = @log.written
  if @waits.is_empty() { return }

  // Within README.md's limits, each new file is still in the list when the wait is over, and a copy
  // can be told from the other files.
  next = @waits.remove(0)
  rotations = next.first_items(@rotated + 1)
  for done, rotation in rotations {
    can_copy = rotations.size - done <= @rotated and not @log.are_alike
    @log.rotate(rotation.by_copying and can_copy)
    @log.add(rotation.record_count)
  }
}

SlowPager is Stdout {
  fn write_unbuffered(edit self, data: [u8], more_ms: Int) -> Stdout.write_unbuffered {
    @wait()
    Stdout.write_unbuffered(data, more_ms)
  }

  forward write, flush
}

type FileSizes = List<RecordCount> where it.size <= 2
type Waits = List<Rotations> where it.size <= 4

test "a run finishes its files and the newer ones, however they're rotated between its batches" (
  older_files: FileSizes,
  waits: Waits,
  are_alike: Bool,
  on_lost_place: OnLostPlace,
) {
  var log = PaddedLog { are_alike }
  for record_count in older_files {
    log.add(record_count)
    log.rotate(by_copying: false)
  }

  log.add(3)
  rotated = older_files.size
  var pager = SlowPager { log, rotated, waits }
  with Stdout = edit pager { run(rotated, on_lost_place, batch_size: 1) }

  expect alerts().size >= pager.due
  run(rotated: pager.log.oldest)
  expect alerts() == rejections_up_to(pager.log.written)
}
