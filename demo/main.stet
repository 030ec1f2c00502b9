// Prints what's new in a settings log since the last run. Run it on a timer, and send its output
// to your pager.

import cli
import io
import json
import keywatch { Checkpoint, Watchlist }

// Prints an alert when tls, mode or workers takes an unexpected value, or goes back to an old one.
data Options {
  log: cli.File,         // the log, with a key=value record on each line
  checkpoint: cli.File,  // where to keep the place between runs
}

Options is cli.Cli { log as "LOG", checkpoint as "CHECKPOINT" }

// The registry.
fn is_expected(key: Str, value: Str) -> Bool {
  match key {
    "tls" => value is "1.2" | "1.3"
    "mode" => value != "debug"
    "workers" => value.to_int() is some(count) and 1 <= count <= 64
    else => false
  }
}

data DamagedCheckpoint { name: Text, cause: json.Error }

DamagedCheckpoint is Shown {
  fn text(self) -> Text { "the checkpoint in {@name} is damaged: {@cause}" }
}

fn load_checkpoint(path: Path) -> Checkpoint {
  saved = io.read(path) catch io.Error { reason: :missing, .. } { return Checkpoint() }
  json.decode_saved<Checkpoint>(saved) catch cause {
    fail DamagedCheckpoint { name: path.display(), cause }
  }
}

fn check_log(log: Path, checkpoint: Path) {
  // It doesn't stop while there's a backlog.
  claim if succeeds {
    last keywatch.scan returned report and not report.stopped_early
  }

  // Runs that overlapped would start from the same checkpoint, and both raise its alerts.
  _lock = io.lock("{checkpoint}.lock")

  watched = Watchlist(["tls", "mode", "workers"])
  file = io.open(log)
  var from = load_checkpoint(checkpoint)
  loop {
    report = keywatch.scan(file, from, watched, is_expected, batch_size: 100_000)

    // The findings go out first, so a crash here can repeat an alert, but can't lose one.
    io.write_stdout(report.findings.map(finding => "{finding}\n").join(""))
    io.save_private(checkpoint, json.encode(report.checkpoint))
    if not report.stopped_early { return }
    from = report.checkpoint
  }
}

fn main() -> u8 {
  options = cli.read<Options>("demo") catch e { return cli.report(e) }
  check_log(options.log.path(), options.checkpoint.path())
  0
}
