# keywatch

A Stet package that scans an append-only log of settings. It alerts when a watched key takes a value that your registry rejects, or one that it held before. Each scan resumes from the last one's checkpoint, so it suits a timer.

## Using it

    stet add PATH/TO/keywatch ops/keywatch

Below the package's entry in your package.stet, write `may use files.read`. It reads only the file that you pass it. If your program has a `limits` block, list the files below there too.

```stet
import io
import json
import ops/keywatch { Checkpoint, Watchlist }

// The registry. It may read your data, or fail, but the compiler won't let it change anything.
fn is_expected(key: Str, value: Str) -> Bool { key != "tls" or value is "1.2" | "1.3" }

fn load_checkpoint() -> Checkpoint {
  saved = io.read("checkpoint.json") catch io.Error { reason: :missing, .. } { return Checkpoint() }
  json.decode_saved<Checkpoint>(saved)
}

fn main() {
  _lock = io.lock("checkpoint.lock")  // Runs that overlapped would raise the same alerts.
  watched = Watchlist(["tls", "mode"])
  report = keywatch.scan(io.open("settings.log"), load_checkpoint(), watched, is_expected)

  // Page first and save after, so that a crash can repeat an alert but can't lose one.
  for finding in report.findings { io.write_stdout("{finding}\n") }
  io.save_private("checkpoint.json", json.encode(report.checkpoint))
}
```

- The log has one `key=value` record on each line. A record is complete once its line feed is written.
- A finding is an `:alert(alert)` or an `:unreadable(line_number)`. An `Alert` has `line_number`, `key`, `value` and a `reason`, which is `:rejected` or `:repeated`.
- A scan fails with `LogRewritten` if the log was cut or replaced, with `io.Error` if it can't be read, or with your registry's own failure. Your checkpoint is then as it was. After rotating a log, start from `Checkpoint()`.
- For a long backlog, pass `batch_size: 100_000`, and scan again while `report.stopped_early`. Otherwise all the findings are in memory at once.
- A checkpoint holds each distinct value of each watched key, so it grows with those.

## The demo

demo/main.stet is a whole program for a timer, with batches. It watches `tls`, `mode` and `workers`.

    $ stet build demo/main.stet -o tmp/demo
    $ printf 'tls=1.3\ntls=1.0\ntls=1.' > tmp/log
    $ tmp/demo tmp/log tmp/checkpoint
    line 2: tls = "1.0" was rejected
    $ printf '3\n' >> tmp/log
    $ tmp/demo tmp/log tmp/checkpoint
    line 3: tls = "1.3" was repeated

It scanned 50 million records (1.4 GB, one in a hundred watched) in 1.3 s and 35 MB.

## What's proved

These hold of a scan that succeeds, if the log stays as it is during that scan and the registry answers from the data that it has, without reading a file or the clock. rules.stet has the exact terms.

- The offset never moves back, and moves forward only to the end of a complete record. No complete record is left behind, unless the report says that its batch was full.
- The findings are exactly those due for the records that were passed, each once and in order: a rejection where the registry rejects a watched key's value, a repeat where that key held the value earlier while it was watched, and a notice of each unreadable line.
- With the same watchlist and registry, any run of resumed scans of a growing log reports what one scan of those records would.
- No alert is about a key that isn't watched.

The compiler checks that the registry changes nothing, though it may print or log.

Only tested: a registry that reads a file, that a checkpoint survives being saved as JSON, that a scan of a sound log succeeds, scanning while a writer appends, retrying after a failure, the wording of findings, and the demo. Each scan checks at run time that the log hasn't been cut or replaced, by the last 4 KB before the offset, so it doesn't notice an edit further back.
