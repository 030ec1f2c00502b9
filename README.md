# keywatch

keywatch is a Stet package that watches an append-only log of settings, such as `tls=1.3`. It alerts you when a key takes a value that it shouldn't, or goes back to an old one, which often means that someone has restored a stale configuration.

You give it the keys to watch and a *registry*, which is your own function that says whether a value is acceptable. A scan returns its *findings*, which you pass on to your pager, and a *checkpoint*, which you save. The next scan resumes from that checkpoint, so you can run it on a timer, and each record is examined once.

## Your first scan

Make a project and add the package. The last line lets the package read the files that you pass it, which is all that it does with your disk.

```sh
stet new monitor tool empty
cd monitor
stet add PATH/TO/keywatch ops/keywatch
echo '  may use files.read' >> package.stet
```

Save this program as src/main.stet.

```stet
import io
import json
import ops/keywatch { Checkpoint, Watchlist }

// The registry. It may read your data, or fail, but the compiler won't let it change anything.
fn is_expected(key: Str, value: Str) -> Bool { key != "tls" or value is "1.2" | "1.3" }

fn load_checkpoint() -> Checkpoint {
  saved = io.read("checkpoint.json") catch io.Error { reason: :missing, .. } { return Checkpoint() }
  json.decode_saved<Checkpoint>(saved)
}

fn main() {
  _lock = io.lock("checkpoint.lock")  // Runs that overlapped would raise the same alerts.
  watched = Watchlist(["tls", "mode"])
  report = keywatch.scan(io.open("settings.log"), load_checkpoint(), watched, is_expected)

  // Page first and save after, so that a crash can repeat an alert but can't lose one.
  for finding in report.findings { io.write_stdout("{finding}\n") }
  io.save_private("checkpoint.json", json.encode(report.checkpoint))
}
```

Build it. The first command adds the files that the program uses to the limits in package.stet.

```sh
stet needs src/main.stet --fix
stet build src/main.stet -o monitor
```

Each run reports only what's new. Here the first finds a value that the registry rejects, the second finds one that `tls` has held before, and the third finds nothing.

```console
$ printf 'tls=1.3\ncolor=red\ntls=1.0\n' > settings.log
$ ./monitor
line 3: tls = "1.0" was rejected
$ echo tls=1.3 >> settings.log
$ ./monitor
line 4: tls = "1.3" was repeated
$ ./monitor
```

## Everyday use

**The log** is UTF-8, with one `key=value` record on each line. A record may have a [timestamp](#timestamps) in front. It's complete once its line feed is written, and until then it's left for a later scan.

**A finding** is an `:alert(alert)` or an `:unreadable(line_number)`. An `Alert` has a `line_number`, a `key`, a `value` and a `reason`, which is `:rejected` or `:repeated`. Restating a key's current value isn't a repeat, though a rejected value alerts every time. A line that's neither blank nor a record is reported as unreadable, since it may hide a change to a key that you watch.

**A scan that fails** delivers nothing and leaves your checkpoint as it was, so you can try again. It fails with `LogRewritten` if what it had examined was cut or replaced, before the scan or during it. It fails with `io.Error` if the log can't be read, and with your registry's own failure if that fails.

**A long backlog** is best scanned in batches, since a scan holds all its findings in memory. Pass `batch_size: 100_000`, and scan again while `report.stopped_early` is true, as [the demo](#the-demo) does.

## Following a log across rotations

`scan` reads one file, and doesn't follow a rotation. `scan_rotated` takes the log's files, oldest first, and treats them as one log, so history and current values carry over. Either kind of scan resumes from the other's checkpoint. In the program above, replace the line that calls `keywatch.scan` with these.

```stet
  // Loading may be slow, so it comes first. A copy that's made once the files are open is missed.
  from = load_checkpoint()
  paths: List<Path> = ["settings.log.2", "settings.log.1", "settings.log"]
  report = keywatch.scan_rotated(keywatch.open_rotated(paths, io.open), from, watched, is_expected)
```

Build it again.

```sh
stet needs src/main.stet --fix
stet build src/main.stet -o monitor
```

It now finishes the old file before it starts on the new one, and each finding names its file.

```console
$ echo tls=1.1 >> settings.log
$ mv settings.log settings.log.1
$ echo tls=1.3 > settings.log
$ ./monitor
settings.log.1 line 5: tls = "1.1" was rejected
settings.log line 1: tls = "1.3" was repeated
```

Always get the files from `open_rotated`. It opens those that had the names at one moment, and skips the names that had none. If you open them one by one yourself, a rotation meanwhile can put them out of order.

Each finding is a `FileFinding`, which has the `finding` and the name of its `file` as you opened it. Lines are numbered from 1 in each file, and a checkpoint's offset and line count are those of its own file.

A batch counts findings across files. Between batches, call `files = keywatch.reopen_rotated(paths, io.open, files, report.checkpoint)`. It adds the files that a rotation has made since, and keeps the unfinished ones open, under their old names, even if they've left the list.

Rotation has [limits](#limits-on-rotation), and some of them lose alerts, so compare them with how your log is rotated.

### Where a scan resumes

A checkpoint that has passed no line starts at the oldest file. Any other resumes in the file that it stopped in, under any name, if that still *fits*, which means that it has the same last 4 KB before the offset. Failing that, as after a copy and truncate, it resumes in the only file that fits. The files before that *place* aren't examined.

- If several fit, the scan fails with `PlaceAmbiguous`, which has their `names`. Leave out the wrong ones.
- If none fits, it fails with `PlaceLost`. To go on, though records may have been missed, scan from `checkpoint.accept_gap()`. That has passed no line, keeps all the history, and knows no current value.
- An empty list fails with `NoFiles`. A file that's given twice, under any names, counts once, with its first position and name.

A file is left only once a newer one has a complete line. Any bytes after its last line feed are then reported once, as an unreadable line, and are never joined to the next file. A failure in any file fails the whole scan.

## The demo

demo/main.stet is a whole program for a timer, with batches, which you can copy. It watches `tls`, `mode` and `workers`. Build it in a new folder.

```sh
mkdir ../try
cd ../try
stet build PATH/TO/keywatch/demo/main.stet -o demo
```

It takes the log, and the file to keep its checkpoint in. Here the third line is half-written at first, so it waits for the second run.

```console
$ printf 'tls=1.3\ntls=1.0\ntls=1.' > log
$ ./demo log checkpoint
line 2: tls = "1.0" was rejected
$ printf '3\n' >> log
$ ./demo log checkpoint
line 3: tls = "1.3" was repeated
```

With `--rotated N`, it follows `LOG.N` down to `LOG.1`, and then `LOG`. It skips those that don't exist, and fails if none does when it starts. If the log is rotated between its batches, it finishes the files that it began with, and then the newer ones that have those names. With `--accept-gap` as well, a lost place makes it print `records may have been missed`, accept the gap and go on.

```console
$ mv log log.1
$ printf 'tls=1.2\ntls=1.3\n' > log
$ ./demo log checkpoint --rotated 3
log line 2: tls = "1.3" was repeated
```

It counts an alert as delivered once it's printed, so a pager that fails at the other end of a pipe loses it. Where that matters, call your pager before you save the checkpoint.

It scanned 50 million records (1.4 GB, one in a hundred watched) in 1.5 s and 35 MB, and as many in four rotated files in about the same. With stamps (2.4 GB), they take about twice as long.

## Timestamps

A record may have a *stamp* in front of it. There's nothing to switch on, one log may mix lines with and without stamps, and both kinds of scan read them.

| Form | Examples |
|-|-|
| A time | `10:00 tls=1.2`, `2027-01-07T11:09:00+01:00 tls=1.2` |
| A date, one space and a time | `2027/01/07 10:00:00,123 tls=1.2` |
| Either, in square brackets | `[10:01] tls=1.2`, `[2027-01-07 10:02:00.5] tls=1.2` |

- A date and a time each start with a digit, and have only digits and the characters `-/:.,+TZ`. A time has at least one colon, and a date has none, so `2027-01-07T10:00:00Z` counts as a time. Nothing checks that they're real, or in order.
- The stamp comes first on the line, after any byte-order mark and space, and is followed by at least one space or tab. The rest is read as a whole line would be, except that a second stamp counts as part of the key. A stamp with nothing after it is unreadable.
- The stamp is no part of the key or the value, and findings don't show it.
- A key may look like a stamp, or start with one. If all that a line has before its `=`, without its padding, is a watched key, no stamp is dropped. So `02:00 backup=on` is a record of `02:00 backup` where that's watched, even if `backup` is too, and so is `03:00 02:00 backup=on`.
- A stamp with nothing but space between it and the `=` is the key, watched or not, as in `10.0.0.1:80 = up`.
- Any other prefix counts as part of the key, as [the limits](#lines-that-can-hide-a-record) describe. That includes `1767780000`, `2027-01-07` alone and `Jan 7 10:00:00`.

## Limits

### Lines that can hide a record

- **CR alone ends no line.** A log with such line ends is one half-written record, and gives no finding.
- **A torn record hides the next one, if that's joined straight to it.** `color=re` and then `tls=1.0` make `color=retls=1.0`, which is one record of `color`, and nothing is said about `tls`. So a writer has to end or take back a torn record before it goes on.
- **A line with a zero byte** is unreadable, whatever else it has.
- **A word before a watched key** makes the line unreadable, as in `1767780000 tls=1.0` or `export tls=1.0` where `tls` is watched. No rule can tell those from keys with spaces in them, so `max workers=3` is unreadable too where only `workers` is watched. Watch `max workers` as well, and it's a record of that key.
- **Other text before a watched key can hide it,** since only the part of a key after its last space or tab is tried in that way. So `[10:00]tls=1.0` and `at=10:00 tls=1.0` give no finding, and nor does `export max workers=3` where only `max workers` is watched.

### Limits on rotation

These can lose alerts without a word.

- **A file that's left out of the list is missed,** unless the checkpoint stopped in it. List enough files to cover the longest time between scans. A copy that's made after you've opened the files is left out too, so open them again for each scan.
- **A file that comes and goes unseen between two batches is missed.** That happens if the log is rotated so often during one wait that a new file has already left the list. The run finishes the files that it has open, and goes on to the newer ones.
- **Writes to a file that the scan has left** are never examined. So every writer has to finish with the old file before any of them completes a line in the new one.
- **After a copy and truncate, a new log that starts with the lines that were passed hides the rest of the copy.** Say that a scan passes `tls=1.3`, and `tls=1.0` is written just before the log is copied and emptied. If the new log also starts with `tls=1.3`, the next scan resumes there, and never sees `tls=1.0`.
- **Any other wrong file that fits** is taken for the right one too, such as a log that was emptied in place and has the same bytes again, or another with those bytes once the right one is gone. Records may then be missed or examined twice.
- **Compressed files** aren't unpacked. One would be read as a log of unreadable lines, and its records missed. Keep a file uncompressed until a scan has left it.

These make a scan fail.

- **Two daily copies with the same lines fail each run** with `PlaceAmbiguous`, even with the demo's `--accept-gap`, until one is left out of the list. That happens if a log that's copied and truncated has just `tls=1.2` on two days running. To go on, run once with a list that has only the newer copy and the log, as `--rotated 1` does.
- **A quiet log that's rotated while empty** loses its place once the file with its last line drops off the list, however often it's scanned, since the place only moves to a newer file that has a complete line. The scan then fails with `PlaceLost`. To avoid that, don't rotate an empty log, which is logrotate's `notifempty`. Or write a line to each new file, such as `rotated=2027-01-07T10:00:00Z` with a key that you don't watch.
- **Files that keep moving** can't be put in order. `open_rotated` and `reopen_rotated` start again if a name changed hands while they opened the files, and fail with `FilesKeptMoving` after 100 tries. The demo then fails, with nothing printed or saved from those files, and its next run goes on from the last checkpoint.

These repeat alerts.

- **A log that's replaced by a longer copy of itself between two batches is examined twice,** which also gives false repeats. rsync replaces a file in that way, and the copy can't be told from a new file that starts with the same lines.
- **A copy passes for a file of its own until the log is emptied,** so don't scan in the middle of a copy and truncate. If the original is removed or replaced instead, between two batches, both are examined.
- **After a gap, files are examined again,** from the oldest that you give. Their rejections come again, and their values count as repeats. Leave out those that you know were finished.

### Memory

- A checkpoint holds each distinct value of each watched key, so it grows with those, and so does the time to save it after each batch.
- A line is held in memory whole, even if its key isn't watched, and so is a run of zero bytes.

### Changing the watchlist, and upgrading

- A key's current value isn't known once a scan has passed any line without watching the key, even a blank or unreadable one. Nor is it known in a checkpoint that an earlier version saved without current values. Until the key's next record, any value that it has held is then a repeat.
- Stamped lines that an earlier version passed aren't examined again, so their values aren't in a key's history, and didn't change its current value.
- A checkpoint that this version saves is refused by earlier versions, which don't know its `file` field.

## What's proved

In short, the compiler has proved that if the files stay as they are during a scan, and it succeeds, it reports exactly the findings that are due, each once and in order, and doesn't stop inside a record. Across rotations, that's proved from the place on. What happens while a writer appends or rotates is only tested, and so is opening the files. The rest of this page gives the exact terms.

The proofs are for a registry that answers from the data that it has, without reading a file or the clock. The compiler checks that a registry changes nothing, though it may print or log.

The claims are in proved.stet, and on the functions in keywatch.stet, records.stet, stamps.stet, rotation.stet, opening.stet and the demo. rules.stet, rotation_rules.stet and records.stet have most of their terms. To check them and run the tests, use `stet prove --thorough` and `stet test --thorough --scripts` in the package's folder.

### Lines, watchlists and checkpoints

These hold for both kinds of scan.

- A watchlist refuses only a key that's empty, has an `=`, a line feed or a zero byte in it, has space at either end, or starts with a byte-order mark. Any other key is recognized in its `key=value` record, whatever it looks like, if the value is UTF-8 and has no zero byte.
- Space around such a key, or a byte-order mark at the start of its line, changes nothing, whether or not it's watched.
- Exactly the forms above are taken for stamps.
- Putting a stamp in front of an unstamped record changes none of its findings, nor any later line's, unless the stamp and key together are a watched key. That leaves out a record that starts with spaces or tabs and then a byte-order mark, since those can't be told from the space after the stamp.
- A complete line with a zero byte anywhere in it, as a crash can leave, is reported as unreadable, and never taken for a record.
- A prefix, as in `export tls=1.0`, never makes a scan ignore a watched `key=value`. The line is read as a record or reported as unreadable. This needs a key with no space or tab in it, and a prefix that has no `=` and ends in a space or a tab. So `level=info tls=1.0` can still hide `tls`.
- A checkpoint that's saved as JSON loads as the same one, whatever keys and values it holds.

### The one-file scan

If the scan succeeds, and nothing is written to the log while it runs:

- The offset never moves back, and moves forward only to the end of a complete record. No complete record is left behind, unless the report says that its batch was full.
- The findings are exactly those due for the lines that were passed, each once and in order. A rejection is due where the registry rejects a watched key's value. A repeat is due where the key held that value earlier while it was watched, unless it's the key's known current value. A notice is due for each unreadable line.
- A watched key's current value is the one in its last record, or stays as it was if the scan passed none. Any other key's becomes unknown, unless the scan passed no line at all.
- With the same watchlist and registry, any run of resumed scans of a log that grows between them reports what one scan of those records would.
- No alert is about a key that isn't watched.
- The registry is asked as many times as there are records of watched keys. The proof counts the calls of one helper, `ask`. That nothing goes round it, and what each question is, are only tested.

If the log was changed between scans, but not during one:

- It's refused as rewritten only if it's shorter than the offset, or its last 4096 bytes before the offset have another checksum. So a log that has only been added to is never refused.
- A log that's shorter than the offset, or has one of those bytes changed, is never accepted.

Whatever the log does:

- A scan stops at the size that the log had when it began.
- A batch has fewer than `batch_size` + 131,072 findings.
- A scan fails with an `io.Error` of its own only if a call on the file failed, or it isn't a regular file.
- A scan doesn't succeed once the registry has failed.
- A scan doesn't panic, unless the registry does or memory runs out. Nor can it spin: after each read it stops, moves on, or asks for more of what's left.

### A scan across rotations

Such a scan drops any file that's given twice, finds its place among the rest, and scans on from there. The last two steps are proved separately. That they're joined up, and get all the distinct files in the right order, is only tested. No proof can tell that you left a file out of the list.

If the files have different names, and stay as they are during the scan:

- It never succeeds from a checkpoint that has passed a line unless one of the files fits.
- The place is the oldest file if no line has been passed. Otherwise it's a file that fits, and if another fits too, it's the remembered one.
- The place is called lost only if no file fits. It's called ambiguous only if several do and the remembered one doesn't, and that failure names each file that fits.
- From the place on, the findings are exactly those due for the lines that were passed, each once and in order, with their files' names and line numbers, and with one notice for the torn end of each file that was left. History and the watched keys' current values carry over.
- The alerts are those that one log of the same complete lines would give, apart from names and line numbers.
- A file is left only once a line of a newer one has been passed, and no complete record is left behind, unless the report says that its batch was full. The next checkpoint fits the file that the scan ended in.
- From a place that fits, no file is refused as rewritten.

Whatever the files do:

- An empty list is refused, and no other is refused as empty.
- It doesn't succeed once the registry has failed, and doesn't panic, unless the registry does or memory runs out.
- A batch has fewer than `batch_size` + 131,072 findings, plus one for each file from the place on.
- Accepting a gap keeps all the history, and leaves no line passed and no current value known.

When `reopen_rotated` joins the last batch's files with those that are listed now, no file comes twice, the last batch's keep their order, and none is left out unless it's before the place and no longer listed. That's proved of their identities. Where a new file goes, opening the files, and returning the right one for each identity are only tested.

### The demo

- A run only succeeds if its last batch didn't stop early.
- It only accepts a gap if it's asked to.

That doesn't prove that the demo misses nothing. Reading its options, passing the right files to each batch and printing the findings are only tested.

## What's checked at run time

A scan compares the log with the last 4 KB that were examined: at its start, after each read and at its end. So it doesn't notice an edit further back, a new log that has the same 4 KB in that place, or a cut in the part that it hasn't read yet. Between scans it only keeps their CRC-32, which catches accidents but not forgery.

A scan across rotations does that in each file. It also notes up to 4 KB of the early lines of the newest file that has any, and fails with `LogRewritten` if it gets there and they've changed, as after a copy and truncate meanwhile. It does that for no other file.

## What's only tested

Tests cover these, but no proof does.

- A log that's cut or replaced during a scan is refused, and a scan's findings are right while a writer appends.
- A registry may read a file or wait.
- A scan can be tried again after a failure.
- A scan stops at the first read that fills its batch.
- A damaged checkpoint is refused.
- A checkpoint from an earlier version loads, with no current value known.
- `open_rotated` gives the files in order, however they move while it opens them.
- A checkpoint remembers the right file, and a file that's given twice counts once, in its first position.
- A run of resumed scans across rotations reports what one would, also while a writer appends or rotates. The proofs cover one such scan at a time, and not one that has two files of one name, as `reopen_rotated` can give.
- A scan across rotations doesn't spin, asks the registry once about each record, and forgets the current values of keys that aren't watched.
- Findings are worded as shown here, and are safe to print.
- The rest of the demo works as described, and this page's examples run as shown.

Speed was only timed by hand. A log without stamps is scanned about as fast as it would be if stamps weren't read. Watching a key that starts with a stamp and a space slows a stamped log by 10 to 15%.
