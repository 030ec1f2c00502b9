# Notes

## Open questions about the spec
- Should a run fail if every file that it has open has left the list between two batches? It goes on to the newer files, as it has to with `--rotated 0`. But it can't tell whether one came and went unseen in between, and such a file is missed without a word, like any that's left out of the list.
- Does anything replace a log with a longer copy of itself, as rsync does? Between two batches, that can't be told from a new file that starts with the same lines. It's taken for a new file, so its alerts come twice, but none is lost.

## Rules that must always hold
1. Each complete record is examined exactly once, however often I stop and resume, unless I accept a gap. With the same watchlist, where I stop and resume changes no finding.
2. My saved place only moves forward, in its file or to a newer one, and never into a half-written record. Only accepting a gap takes it back.
3. I'm alerted whenever a watched key takes a value that my registry rejects, and never told that it rejected one that it accepts.
4. I get a repeat alert exactly when a watched key takes a value that it held earlier while watched, unless that's its known current value.
5. A key that I don't watch never alerts me. Its line may be reported as unreadable, which isn't an alert.
6. Asking my registry never changes it, and a scan asks it once about each record of a watched key.
7. A log that was cut or replaced, even during a scan, isn't taken for the one that was scanned, as far as the last 4 KB before my offset can tell.
8. A scan of a log that has only been added to succeeds, unless the disk or my registry fails.
9. A checkpoint that I save and load is the same one.
10. A complete line with a zero byte is never passed over in silence, nor taken for a record.
11. Within README.md's limits on rotation, each complete record is examined exactly once and in order, wherever I stop. A run that succeeds has skipped no record and examined none twice, whenever the log is rotated.
12. Rotation loses no history. I get the alerts that one log of the same complete lines would give, apart from file names and line numbers.
13. A scan never passes a lost place unless I accept the gap, as far as the last 4 KB can tell.
14. A watched key's records alert me, whatever the key looks like. Putting a stamp in front of an unstamped record changes none of its findings, unless the stamp and key together are a watched key.
15. A log without stamps is scanned about as fast as it would be if stamps weren't read. Allowing for keys that look like stamps hardly slows any log.

## Other rules
- A record is a `key=value` line that ends with a line feed, and may have a stamp in front, in one of README.md's forms. CR alone ends no line.
- A torn record with the next one joined straight to it, as in `color=retls=1.0`, is one record.
- A record is cut at its first `=`, and its value may be empty. ASCII space around the key and the value is dropped, which includes the CR of a CR LF, and so is a byte-order mark at the start of a line.
- A stamp is dropped with all the spaces and tabs after it, and the rest is read as a whole line, so it may start with a byte-order mark too. That makes one exception to rule 14: a record that starts with spaces or tabs and then a mark has the mark in its key, but not once it's stamped.
- Only one stamp is dropped. A second counts as part of the key, so `10:00 10:01 color=red` is ignored unless `color`, `10:01 color` or `10:00 10:01 color` is watched.
- Apart from what's dropped, keys and values are compared byte for byte, so `On` isn't `on`, and `1.0` isn't `1`.
- Lines are numbered from 1 in each file, and blank ones count but are otherwise ignored.
- A line is unreadable if it has no `=` or no key, if it gives a watched key a value that isn't UTF-8, or if it has a zero byte anywhere, as after a crash or in UTF-16. It's also unreadable if its key isn't watched, but the part of that key after its last space or tab is.
- An unreadable line is reported once, isn't shown to the registry, changes no history or current value, and doesn't stop the scan.
- A key's current value is the one in its last examined record, and lasts across scans, batches and saved checkpoints. A record that restates it raises no repeat alert, but the registry is still asked, and a rejected value alerts every time.
- A key's current value isn't known in a checkpoint that an earlier version saved without one, after a gap, or once a scan has passed any line without watching that key, even a blank or unreadable one. Any value in its history is then a repeat, and its next record makes it known again.
- A value that's rejected and repeated raises two alerts, the rejection first. A rejected value counts as one that the key held.
- An alert is shown on one line, with its value as a JSON string. Control characters, line separators and marks that change the text's direction are escaped.
- A key that no record could have, such as an empty one, `a=b` or one with a zero byte, is refused when the watchlist is made.
- A key has history only from while it was watched. One that's taken off the watchlist keeps the history that it had, in case it's put back.
- A new checkpoint has no history.
- A log is recognized by the last 4 KB before the offset, so a replacement that matches there is taken for it.
- A scan stops at the size that the log had when it began. The rest is left for the next scan.
- A log that's cut or overwritten during a scan fails that scan, if that changes the last 4 KB that it had read, and the scan delivers nothing. A cut further on just ends the scan there. If another file is renamed over it, the scan finishes the old one, and the next one-file scan refuses the new one.
- A batch ends after a whole read of the log, which is 64 KB or one longer line, so it may have more findings than `batch_size`.
- Only a regular file can be scanned. A pipe or a device is refused.
- A saved checkpoint that's damaged is refused, and never taken for a new one. Damage that leaves it valid, such as a value deleted from its history, isn't noticed.

## Other rules, for a scan across rotations
- It takes a log's files, oldest first. A file that's given twice counts once, with its first position and name. An empty list is refused, and so is one with anything but regular files, even before the place.
- A checkpoint from either kind of scan remembers its file's device and inode, once it has passed a line. The one-file scan doesn't go by that, and takes any file that fits.
- A checkpoint that has passed no line starts at the oldest file. Any other resumes in its remembered file if that's given and fits, or else in the only file that fits. If none fits, the place is lost. If several do, a different failure names them.
- Files before the place aren't examined. A file is left only once a newer one has a complete line, and any bytes after its last line feed are then reported once, as an unreadable line.
- Each file is scanned to the size that it had when the scan reached it. If it has gained a complete line by the time it would be left, the scan ends there, and the next one goes on.
- A scan that was going to move on to a file fails, if that file's first lines are cut or overwritten meanwhile.
- A batch counts findings across files. It never ends between leaving a file and passing a newer one's first line, so the notices of the files that it leaves may overfill it.
- A finding starts with its file's name, which isn't quoted. What isn't safe to print in it is escaped, as in a value.
- Accepting a gap gives a checkpoint that has passed no line, keeps all the history and knows no current value.
- The demo's `--rotated 0` follows `LOG` alone. `records may have been missed` goes to standard output, ahead of the findings.
- A file that's renamed during a run is shown under the last name that it was opened by, so two files may be shown under one name.
