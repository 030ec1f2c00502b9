# keywatch

A Stet package that scans an append-only log of settings. It alerts when a watched key takes a value that your registry rejects, or goes back to one that it held before. Each scan resumes from the last one's checkpoint, so it suits a timer.

## Using it

    stet add PATH/TO/keywatch ops/keywatch

Below the package's entry in your package.stet, write `may use files.read`. It reads only the file that you pass it. If your program has a `limits` block, list the files below there too.

```stet
import io
import json
import ops/keywatch { Checkpoint, Watchlist }

// The registry. It may read your data, or fail, but the compiler won't let it change anything.
fn is_expected(key: Str, value: Str) -> Bool { key != "tls" or value is "1.2" | "1.3" }

fn load_checkpoint() -> Checkpoint {
  saved = io.read("checkpoint.json") catch io.Error { reason: :missing, .. } { return Checkpoint() }
  json.decode_saved<Checkpoint>(saved)
}

fn main() {
  _lock = io.lock("checkpoint.lock")  // Runs that overlapped would raise the same alerts.
  watched = Watchlist(["tls", "mode"])
  report = keywatch.scan(io.open("settings.log"), load_checkpoint(), watched, is_expected)

  // Page first and save after, so that a crash can repeat an alert but can't lose one.
  for finding in report.findings { io.write_stdout("{finding}\n") }
  io.save_private("checkpoint.json", json.encode(report.checkpoint))
}
```

- The log is UTF-8, with one `key=value` record on each line. A record is complete once its line feed is written.
- **CR alone ends no line.** A log with such line ends is one half-written record, and gives no finding.
- **A torn record hides the next one, if that's joined straight to it.** `color=re` and then `tls=1.0` make `color=retls=1.0`, which is one record of `color`, and nothing is said about `tls`. So a writer has to end or take back a torn record before it goes on.
- A finding is an `:alert(alert)` or an `:unreadable(line_number)`. An `Alert` has `line_number`, `key`, `value` and a `reason`, which is `:rejected` or `:repeated`.
- Restating a key's current value isn't a repeat, though a rejected value alerts every time. The current value isn't known in a checkpoint that an earlier version saved, or once a scan has passed a line without watching the key. Until the key's next record, any value that it has held is then a repeat.
- A line that's neither blank nor a record is unreadable. So is any line with a zero byte, and so are `10:00 tls=1.0` and `export tls=1.0` where `tls` is watched. No rule can tell those from keys with spaces in them, so `max workers=3` is unreadable too where only `workers` is watched. Watch `max workers` as well, and it's a record of that key.
- Only the part of a key after its last space or tab is tried in that way. So `[10:00]tls=1.0` and `at=10:00 tls=1.0` give no finding, and nor does `10:00 max workers=3` where only `max workers` is watched.
- A scan fails with `LogRewritten` if what it had examined was cut or replaced, before the scan or during it, with `io.Error` if it can't be read, or with your registry's own failure. Your checkpoint is then as it was.
- After rotating a log, scan the old file once more with its checkpoint, or its last records are never examined. Then start the new one from `Checkpoint()`, which has no history.
- For a long backlog, pass `batch_size: 100_000`, and scan again while `report.stopped_early`. Otherwise all the findings are in memory at once.
- A checkpoint holds each distinct value of each watched key, so it grows with those, and so does the time to save it after each batch.
- A checkpoint that this version saves is refused by versions that kept no current values.
- A line is held in memory whole, even if its key isn't watched, and so is a run of zero bytes.

## The demo

demo/main.stet is a whole program for a timer, with batches. It watches `tls`, `mode` and `workers`.

    $ stet build demo/main.stet -o tmp/demo
    $ printf 'tls=1.3\ntls=1.0\ntls=1.' > tmp/log
    $ tmp/demo tmp/log tmp/checkpoint
    line 2: tls = "1.0" was rejected
    $ printf '3\n' >> tmp/log
    $ tmp/demo tmp/log tmp/checkpoint
    line 3: tls = "1.3" was repeated

It counts an alert as delivered once it's printed, so a pager that fails at the other end of a pipe loses it. Where that matters, call your pager before you save the checkpoint.

It scanned 50 million records (1.4 GB, one in a hundred watched) in 1.5 s and 35 MB.

## What's proved

The proofs are for a registry that answers from the data that it has, without reading a file or the clock. The claims are on `scan`, `Watchlist.new` and the demo's `check_log`, and in proved.stet, and rules.stet has their terms.

If the log stays as it is during a scan, and the scan succeeds:

- The offset never moves back, and moves forward only to the end of a complete record. No complete record is left behind, unless the report says that its batch was full.
- The findings are exactly those due for the records that were passed, each once and in order: a rejection where the registry rejects a watched key's value, a repeat where that key held the value earlier while it was watched and it isn't the key's known current value, and a notice of each unreadable line.
- A watched key's current value is the one in its last record, or stays as it was if the scan passed none. Any other key's becomes unknown, unless the scan passed no line at all.
- With the same watchlist and registry, any run of resumed scans of a growing log reports what one scan of those records would.
- No alert is about a key that isn't watched.
- The registry is asked as many times as there are records of watched keys. The proof counts the calls of one helper, `ask`. That nothing goes round it, and what each question is, are only tested.

About failing:

- If the log stays as it is during a scan, it's refused as rewritten only if it's shorter than the offset, or its last 4096 bytes before the offset have another checksum. Such a log is never accepted. So one that has only been added to is never refused, and one that's cut, or has one of those bytes changed, always is.
- A scan fails with an `io.Error` of its own only if a call on the file failed, or it isn't a regular file.
- A scan doesn't succeed once the registry has failed.
- A scan doesn't panic, unless the registry does or memory runs out. Nor can it spin: after each read it stops, moves on, or asks for more of what's left.

And also:

- A scan stops at the size that the log had when it began, even if the log grows meanwhile.
- A batch has fewer than `batch_size` + 131,072 findings, whatever the log holds.
- A checkpoint that's saved as JSON loads as the same one, whatever keys and values it holds.
- A watchlist refuses only a key that's empty, has an `=`, a line feed or a zero byte in it, has space at either end, or starts with a byte-order mark. Any other key is recognized in its `key=value` record, if the value has no zero byte.
- A complete line with a zero byte anywhere in it, as a crash can leave, is reported as unreadable, and never taken for a record.
- A record of a watched key is never passed over in silence because of a prefix, if the prefix has no `=` and ends in a space or a tab, and the key has neither.
- A run of the demo only succeeds if its last batch didn't stop early.

The compiler checks that the registry changes nothing, though it may print or log.

## What's checked at run time

A scan compares the log with the last 4 KB that were examined: at its start, after each read and at its end. So it doesn't notice an edit further back, a new log that has the same 4 KB in that place, or a cut in the part that it hasn't read yet. Between scans it only keeps their CRC-32, which catches accidents but not forgery.

## What's only tested

- Refusing a log that's cut or replaced during a scan, and the findings of a scan while a writer appends.
- A registry that reads a file or waits.
- Retrying after a failure.
- That a scan stops at the first read that fills its batch.
- Refusing a damaged checkpoint.
- That a checkpoint from an earlier version loads, with no current value known.
- The wording of findings, that they're safe to print, and the rest of the demo.
