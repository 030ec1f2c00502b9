# keywatch

A Stet package that scans an append-only log of settings. It alerts when a watched key takes a value that your registry rejects, or goes back to one that it held before. Each scan resumes from the last one's checkpoint, so it suits a timer. It can follow a log across rotations.

## Using it

    stet add PATH/TO/keywatch ops/keywatch

Below the package's entry in your package.stet, write `may use files.read`. It reads only the files that you pass it. If your program has a `limits` block, list the files below there too.

```stet
import io
import json
import ops/keywatch { Checkpoint, Watchlist }

// The registry. It may read your data, or fail, but the compiler won't let it change anything.
fn is_expected(key: Str, value: Str) -> Bool { key != "tls" or value is "1.2" | "1.3" }

fn load_checkpoint() -> Checkpoint {
  saved = io.read("checkpoint.json") catch io.Error { reason: :missing, .. } { return Checkpoint() }
  json.decode_saved<Checkpoint>(saved)
}

fn main() {
  _lock = io.lock("checkpoint.lock")  // Runs that overlapped would raise the same alerts.
  watched = Watchlist(["tls", "mode"])
  report = keywatch.scan(io.open("settings.log"), load_checkpoint(), watched, is_expected)

  // Page first and save after, so that a crash can repeat an alert but can't lose one.
  for finding in report.findings { io.write_stdout("{finding}\n") }
  io.save_private("checkpoint.json", json.encode(report.checkpoint))
}
```

- The log is UTF-8, with one `key=value` record on each line, which may have a timestamp in front (see below). A record is complete once its line feed is written.
- **CR alone ends no line.** A log with such line ends is one half-written record, and gives no finding.
- **A torn record hides the next one, if that's joined straight to it.** `color=re` and then `tls=1.0` make `color=retls=1.0`, which is one record of `color`, and nothing is said about `tls`. So a writer has to end or take back a torn record before it goes on.
- A finding is an `:alert(alert)` or an `:unreadable(line_number)`. An `Alert` has `line_number`, `key`, `value` and a `reason`, which is `:rejected` or `:repeated`.
- Restating a key's current value isn't a repeat, though a rejected value alerts every time. The current value isn't known in a checkpoint that an earlier version saved, or once a scan has passed any line without watching the key, even a blank or unreadable one. Until the key's next record, any value that it has held is then a repeat.
- A line that's neither blank nor a record is unreadable. So is any line with a zero byte, and so are `1767780000 tls=1.0` and `export tls=1.0` where `tls` is watched. No rule can tell those from keys with spaces in them, so `max workers=3` is unreadable too where only `workers` is watched. Watch `max workers` as well, and it's a record of that key.
- Only the part of a key after its last space or tab is tried in that way. So `[10:00]tls=1.0` and `at=10:00 tls=1.0` give no finding, and nor does `export max workers=3` where only `max workers` is watched.
- A scan fails with `LogRewritten` if what it had examined was cut or replaced, before the scan or during it, with `io.Error` if it can't be read, or with your registry's own failure. Your checkpoint is then as it was.
- `scan` doesn't follow a rotation. For that, use `scan_rotated`, below.
- For a long backlog, pass `batch_size: 100_000`, and scan again while `report.stopped_early`. Otherwise all the findings are in memory at once.
- A checkpoint holds each distinct value of each watched key, so it grows with those, and so does the time to save it after each batch.
- A checkpoint that this version saves is refused by earlier versions, which don't know its `file` field.
- A line is held in memory whole, even if its key isn't watched, and so is a run of zero bytes.

## Timestamps

A record may have a *stamp* in front of it. There's nothing to switch on, one log may mix lines with and without stamps, and both kinds of scan read them.

| Form | Examples |
|-|-|
| A time | `10:00 tls=1.2`, `2027-01-07T11:09:00+01:00 tls=1.2` |
| A date, one space and a time | `2027/01/07 10:00:00,123 tls=1.2` |
| Either, in square brackets | `[10:01] tls=1.2`, `[2027-01-07 10:02:00.5] tls=1.2` |

- A date and a time each start with a digit, and have only digits and the characters `-/:.,+TZ`. A time has at least one colon, and a date has none, so `2027-01-07T10:00:00Z` counts as a time. Nothing checks that they're real, or in order.
- The stamp comes first on the line, after any byte-order mark and space, and is followed by at least one space or tab. The rest is read as a whole line would be, except that a second stamp counts as part of the key. A stamp with nothing after it is unreadable.
- The stamp is no part of the key or the value, and findings don't show it.
- A key may look like a stamp, or start with one. If all that a line has before its `=`, without its padding, is a watched key, no stamp is dropped. So `02:00 backup=on` is a record of `02:00 backup` where that's watched, even if `backup` is too, and so is `03:00 02:00 backup=on`.
- A stamp with nothing but space between it and the `=` is the key, watched or not, as in `10.0.0.1:80 = up`.
- Any other prefix counts as part of the key, as described above. That includes `1767780000`, `2027-01-07` alone and `Jan 7 10:00:00`.
- Stamped lines that an earlier version passed aren't examined again, so their values aren't in a key's history, and didn't change its current value.

## Following a log across rotations

`scan_rotated` takes the log's files, oldest first, and treats them as one log, so history and current values carry over. Either kind of scan resumes from the other's checkpoint. In the program above, change the scan:

```stet
  // Loading may be slow, so it comes first. A copy that's made once the files are open is missed.
  from = load_checkpoint()
  paths: List<Path> = ["settings.log.2", "settings.log.1", "settings.log"]
  report = keywatch.scan_rotated(keywatch.open_rotated(paths, io.open), from, watched, is_expected)
```

- `open_rotated` opens the files that had those names at one moment, and skips the names that had none. If you open them one by one yourself, a rotation meanwhile can put them out of order.
- Each finding is a `FileFinding`, which has the `finding` and the name of its `file` as you opened it. It's shown as `log.1 line 3: tls = "1.0" was rejected`. Lines are numbered from 1 in each file, and a checkpoint's offset and line count are those of its own file.
- A file that's given twice, under any names, counts once, with its first position and name. An empty list fails with `NoFiles`.
- A checkpoint that has passed no line starts at the oldest file. Any other resumes in the file that it stopped in, under any name, if that still *fits*, which means that it has the same last 4 KB before the offset. Failing that, as after a copy and truncate, it resumes in the only file that fits. The files before that place aren't examined.
- If several fit, the scan fails with `PlaceAmbiguous`, which has their `names`. Leave out the wrong ones.
- If none fits, it fails with `PlaceLost`. To go on, though records may have been missed, scan from `checkpoint.accept_gap()`. That has passed no line, keeps all the history, and knows no current value.
- A file is left only once a newer one has a complete line. Any bytes after its last line feed are then reported once, as an unreadable line, and are never joined to the next file.
- A batch counts findings across files. A failure in any file delivers nothing, and leaves your checkpoint as it was.
- Between batches, call `files = keywatch.reopen_rotated(paths, io.open, files, report.checkpoint)`, as the demo does. It adds the files that a rotation has made since, and keeps the unfinished ones open, under their old names, even if they've left the list.

Its limits:

- **Compressed files** aren't unpacked. One would be read as a log of unreadable lines, and its records missed. Keep a file uncompressed until a scan has left it.
- **A file that's left out of the list** is missed without a word, unless the checkpoint stopped in it. List enough files to cover the longest time between scans. A copy that's made after you've opened the files is left out too, so open them again for each scan.
- **A file that comes and goes unseen between two batches is missed,** without a word. That happens if the log is rotated so often during one wait that a new file has already left the list. The run finishes the files that it has open, and goes on to the newer ones.
- **A log that's replaced by a longer copy of itself between two batches is examined twice,** which also gives false repeats. rsync replaces a file in that way, and the copy can't be told from a new file that starts with the same lines.
- **A quiet log that's rotated while empty** loses its place once the file with its last line drops off the list, however often it's scanned, since the place only moves to a newer file that has a complete line. The scan then fails with `PlaceLost`. To avoid that, don't rotate an empty log, which is logrotate's `notifempty`. Or write a line to each new file, such as `rotated=2027-01-07T10:00:00Z` with a key that you don't watch.
- **Writes to a file that the scan has left** are never examined. So every writer has to finish with the old file before any of them completes a line in the new one.
- **A wrong file that fits** is taken for the right one, such as a log that was emptied in place and has the same bytes again, or another with those bytes once the right one is gone. Records may then be missed or examined twice. A copy also passes for a file of its own until the log is emptied, so don't scan in the middle of a copy and truncate. If the original is removed or replaced instead, between two batches, both are examined.
- **Files that keep moving** can't be put in order. `open_rotated` and `reopen_rotated` start again if a name changed hands while they opened the files, and fail with `FilesKeptMoving` after 100 tries. The demo then fails, with nothing printed or saved from those files, and its next run goes on from the last checkpoint.
- **After a gap, files are examined again,** from the oldest that you give. Their rejections come again, and their values count as repeats. Leave out those that you know were finished.

## The demo

demo/main.stet is a whole program for a timer, with batches. It watches `tls`, `mode` and `workers`.

    $ stet build demo/main.stet -o tmp/demo
    $ printf 'tls=1.3\ntls=1.0\ntls=1.' > tmp/log
    $ tmp/demo tmp/log tmp/checkpoint
    line 2: tls = "1.0" was rejected
    $ printf '3\n' >> tmp/log
    $ tmp/demo tmp/log tmp/checkpoint
    line 3: tls = "1.3" was repeated

With `--rotated N`, it follows `LOG.N` down to `LOG.1`, and then `LOG`. It skips those that don't exist, and fails if none does when it starts. If the log is rotated between its batches, it finishes the files that it began with, and then the newer ones that have those names. With `--accept-gap` as well, a lost place makes it print `records may have been missed`, accept the gap and go on.

    $ mv tmp/log tmp/log.1
    $ printf 'tls=1.2\ntls=1.3\n' > tmp/log
    $ tmp/demo tmp/log tmp/checkpoint --rotated 3
    tmp/log line 2: tls = "1.3" was repeated

It counts an alert as delivered once it's printed, so a pager that fails at the other end of a pipe loses it. Where that matters, call your pager before you save the checkpoint.

It scanned 50 million records (1.4 GB, one in a hundred watched) in 1.5 s and 35 MB, and as many in four rotated files in about the same. With stamps (2.4 GB), they take about twice as long.

## What's proved

The proofs are for a registry that answers from the data that it has, without reading a file or the clock. The compiler checks that a registry changes nothing, though it may print or log.

The claims are on `scan` and `Watchlist.new`, and in records.stet, stamps.stet, rotation.stet, opening.stet, proved.stet and the demo. rules.stet and rotation_rules.stet have most of their terms.

### Lines, watchlists and checkpoints

These hold for both kinds of scan.

- A watchlist refuses only a key that's empty, has an `=`, a line feed or a zero byte in it, has space at either end, or starts with a byte-order mark. Any other key is recognized in its `key=value` record, whatever it looks like, if the value is UTF-8 and has no zero byte.
- Space around such a key, or a byte-order mark at the start of its line, changes nothing, whether or not it's watched.
- Exactly the forms above are taken for stamps.
- Putting a stamp in front of an unstamped record changes none of its findings, nor any later line's, unless the stamp and key together are a watched key. That leaves out a record that starts with spaces or tabs and then a byte-order mark, since those can't be told from the space after the stamp.
- A complete line with a zero byte anywhere in it, as a crash can leave, is reported as unreadable, and never taken for a record.
- A prefix, as in `export tls=1.0`, never makes a scan ignore a watched `key=value`. The line is read as a record or reported as unreadable. This needs a key with no space or tab in it, and a prefix that has no `=` and ends in a space or a tab. So `level=info tls=1.0` can still hide `tls`.
- A checkpoint that's saved as JSON loads as the same one, whatever keys and values it holds.

### The one-file scan

If the scan succeeds, and nothing is written to the log while it runs:

- The offset never moves back, and moves forward only to the end of a complete record. No complete record is left behind, unless the report says that its batch was full.
- The findings are exactly those due for the lines that were passed, each once and in order. A rejection is due where the registry rejects a watched key's value. A repeat is due where the key held that value earlier while it was watched, unless it's the key's known current value. A notice is due for each unreadable line.
- A watched key's current value is the one in its last record, or stays as it was if the scan passed none. Any other key's becomes unknown, unless the scan passed no line at all.
- With the same watchlist and registry, any run of resumed scans of a log that grows between them reports what one scan of those records would.
- No alert is about a key that isn't watched.
- The registry is asked as many times as there are records of watched keys. The proof counts the calls of one helper, `ask`. That nothing goes round it, and what each question is, are only tested.

If the log was changed between scans, but not during one:

- It's refused as rewritten only if it's shorter than the offset, or its last 4096 bytes before the offset have another checksum. So a log that has only been added to is never refused.
- A log that's shorter than the offset, or has one of those bytes changed, is never accepted.

Whatever the log does:

- A scan stops at the size that the log had when it began.
- A batch has fewer than `batch_size` + 131,072 findings.
- A scan fails with an `io.Error` of its own only if a call on the file failed, or it isn't a regular file.
- A scan doesn't succeed once the registry has failed.
- A scan doesn't panic, unless the registry does or memory runs out. Nor can it spin: after each read it stops, moves on, or asks for more of what's left.

### A scan across rotations

Such a scan drops any file that's given twice, finds its place among the rest, and scans on from there. The last two steps are proved separately. That they're joined up, and get all the distinct files in the right order, is only tested. No proof can tell that you left a file out of the list.

If the files have different names, and stay as they are during the scan:

- It never succeeds from a checkpoint that has passed a line unless one of the files fits.
- The place is the oldest file if no line has been passed. Otherwise it's a file that fits, and if another fits too, it's the remembered one.
- The place is called lost only if no file fits. It's called ambiguous only if several do and the remembered one doesn't, and that failure names each file that fits.
- From the place on, the findings are exactly those due for the lines that were passed, each once and in order, with their files' names and line numbers, and with one notice for the torn end of each file that was left. History and the watched keys' current values carry over.
- The alerts are those that one log of the same complete lines would give, apart from names and line numbers.
- A file is left only once a line of a newer one has been passed, and no complete record is left behind, unless the report says that its batch was full. The next checkpoint fits the file that the scan ended in.
- From a place that fits, no file is refused as rewritten.

Whatever the files do:

- An empty list is refused, and no other is refused as empty.
- It doesn't succeed once the registry has failed, and doesn't panic, unless the registry does or memory runs out.
- A batch has fewer than `batch_size` + 131,072 findings, plus one for each file from the place on.
- Accepting a gap keeps all the history, and leaves no line passed and no current value known.

When `reopen_rotated` joins the last batch's files with those that are listed now, no file comes twice, the last batch's keep their order, and none is left out unless it's before the place and no longer listed. That's proved of their identities. Where a new file goes, and opening the files, are only tested.

### The demo

- A run only succeeds if its last batch didn't stop early.
- It only accepts a gap if it's asked to.

That doesn't prove that the demo misses nothing. Reading its options, passing the right files to each batch and printing the findings are only tested.

## What's checked at run time

A scan compares the log with the last 4 KB that were examined: at its start, after each read and at its end. So it doesn't notice an edit further back, a new log that has the same 4 KB in that place, or a cut in the part that it hasn't read yet. Between scans it only keeps their CRC-32, which catches accidents but not forgery.

A scan across rotations does that in each file. It also notes up to 4 KB of the early lines of the newest file that has any, and fails with `LogRewritten` if it gets there and they've changed, as after a copy and truncate meanwhile. It does that for no other file.

## What's only tested

- Refusing a log that's cut or replaced during a scan, and the findings of a scan while a writer appends.
- A registry that reads a file or waits.
- Retrying after a failure.
- That a scan stops at the first read that fills its batch.
- Refusing a damaged checkpoint.
- That a checkpoint from an earlier version loads, with no current value known.
- That `open_rotated` gives the files in order, however they move while it opens them.
- That a checkpoint remembers the right file, and that a file that's given twice counts once, in its first position.
- That a run of resumed scans across rotations reports what one would, also while a writer appends or rotates. The proofs cover one such scan at a time, and not one that has two files of one name, as `reopen_rotated` can give.
- In a scan across rotations, that it can't spin, how often the registry is asked, and forgetting the current values of keys that aren't watched.
- That a log without stamps is scanned about as fast as before they were read, which was only timed by hand. Watching a key that starts with a stamp and a space slows a stamped log by 10 to 15%.
- The wording of findings, that they're safe to print, and the rest of the demo.
