// Prints what's new in a settings log since the last run. Run it on a timer, and send its output
// to your pager.

import cli
import io
import json
import keywatch { BatchSize, Checkpoint, PlaceLost, Watchlist }
import system

// Prints an alert when tls, mode or workers takes an unexpected value, or goes back to an old one.
data Options {
  log: cli.File,         // the log, with a key=value record on each line
  checkpoint: cli.File,  // where to keep the place between runs
  rotated: Size?,        // follow the log across rotations, from LOG.N down to LOG.1 and then LOG
  accept_gap: Bool,      // if the place is lost, say so and go on
} where rotated is not none or not accept_gap, "--accept-gap needs --rotated"

Options is cli.Cli {
  log as "LOG", checkpoint as "CHECKPOINT", rotated as "--rotated N"
}

const watched = Watchlist(["tls", "mode", "workers"]) catch _ { panic("these are valid keys") }

// A backlog is delivered in batches of about this size, so that it needn't all fit in memory.
const findings_per_batch = 100_000

// The registry.
pub fn is_expected(key: Str, value: Str) -> Bool {
  match key {
    "tls" => value is "1.2" | "1.3"
    "mode" => value != "debug"
    "workers" => value.to_int() is some(count) and 1 <= count <= 64
    else => false
  }
}

data DamagedCheckpoint { name: Text, cause: json.Error }

DamagedCheckpoint is Shown {
  fn text(self) -> Text { "the checkpoint in {@name} is damaged: {@cause}" }
}

// The file that keeps the checkpoint between runs. A run holds its lock throughout, since runs that
// overlapped would start from the same checkpoint, and both raise its alerts.
type CheckpointFile { path: Path, lock: io.Lock }

fn CheckpointFile.new(path: Path) -> CheckpointFile {
  CheckpointFile { path, lock: io.lock("{path}.lock") }
}

fn CheckpointFile.load(self) -> Checkpoint {
  saved = io.read(@path) catch io.Error { reason: :missing, .. } { return Checkpoint() }
  json.decode_saved<Checkpoint>(saved) catch cause {
    fail DamagedCheckpoint { name: @path.display(), cause }
  }
}

// The findings go out first, so a crash here can repeat an alert, but can't lose one.
fn deliver<T: Shown>(findings: [T], reached: Checkpoint, checkpoint: CheckpointFile) {
  io.write_stdout(findings.map(finding => "{finding}\n").join(""))
  io.save_private(checkpoint.path, json.encode(reached))
}

// Checks a log that isn't rotated.
fn check_log(log: Path, checkpoint: CheckpointFile, batch_size: BatchSize) {
  // It doesn't stop while there's a backlog.
  claim if succeeds {
    last keywatch.scan returned report and not report.stopped_early
  }

  file = io.open(log)
  var from = checkpoint.load()
  loop {
    report = keywatch.scan(file, from, watched, is_expected, batch_size)
    deliver(report.findings, report.checkpoint, checkpoint)
    if not report.stopped_early { return }
    from = report.checkpoint
  }
}

// Returns LOG.N down to LOG.1, and then LOG.
fn rotated_paths(log: Path, count: Size) -> List<Path> {
  // As a plain Path, log.1 would be shown as ./log.1, and couldn't be a link to another folder.
  List.filled_by(count, at => system.any_path("{log.display()}.{count - at}")) + [log]
}

// What to do if none of the log's files fits the checkpoint.
type OnLostPlace = give_up | accept_gap

// Checks a log whose files have these names, oldest first.
fn check_rotated_log(
  paths: [Path],
  on_lost_place: OnLostPlace,
  checkpoint: CheckpointFile,
  batch_size: BatchSize,
) {
  // It doesn't stop while there's a backlog.
  claim if succeeds {
    last keywatch.scan_rotated returned report and not report.stopped_early
  }

  // It only goes on past records that may have been missed if it's asked to.
  claim before Checkpoint.accept_gap(_) { on_lost_place is :accept_gap }

  // Loading may be slow, so it comes first. A copy that's made once the files are open is missed.
  var from = checkpoint.load()
  var files = keywatch.open_rotated(paths, io.open)
  loop {
    report = keywatch.scan_rotated(
      files, from, watched, is_expected, batch_size,
    ) catch PlaceLost(lost) {
      if on_lost_place is :give_up { fail lost }
      io.write_stdout("records may have been missed\n")

      // Loading it again saves copying the whole history for every batch.
      from = checkpoint.load().accept_gap()
      continue
    }

    deliver(report.findings, report.checkpoint, checkpoint)
    if not report.stopped_early { return }
    from = report.checkpoint
    files = keywatch.reopen_rotated(paths, io.open, files, from)
  }
}

fn main() -> u8 {
  options = cli.read<Options>("demo") catch e { return cli.report(e) }
  log = options.log.path()
  checkpoint = CheckpointFile(options.checkpoint.path())
  match options.rotated {
    some(count) => {
      on_lost_place: OnLostPlace = if options.accept_gap { :accept_gap } else { :give_up }
      check_rotated_log(rotated_paths(log, count), on_lost_place, checkpoint, findings_per_batch)
    }
    none => check_log(log, checkpoint, findings_per_batch)
  }

  0
}
