# Notes

## Rules that must always hold
1. Each complete record is examined exactly once and in order, wherever I stop and resume, and whenever the log is rotated. The only exceptions are a gap that I accept, and README.md's limits on rotation.
2. With the same watchlist, where I stop and resume changes no finding. Nor does rotation lose any history: I get the alerts that one log of the same complete lines would give, apart from file names and line numbers.
3. My saved place only moves forward, in its file or to a newer one, and never into a half-written record. Only accepting a gap takes it back.
4. I'm alerted whenever a watched key takes a value that my registry rejects, and never told that it rejected one that it accepts.
5. I get a repeat alert exactly when a watched key takes a value that it held earlier while watched, unless that's its known current value.
6. A key that I watch alerts me whatever it looks like, and one that I don't watch never does. Its line may be reported as unreadable, which isn't an alert.
7. Asking my registry never changes it, and a scan asks it once about each record of a watched key.
8. As far as the last 4 KB before my offset can tell, a log that was cut or replaced, even during a scan, isn't taken for the one that was scanned, and a lost place isn't passed unless I accept the gap.
9. A scan of a log that has only been added to succeeds, unless the disk or my registry fails.
10. A checkpoint that I save and load is the same one.
11. A complete line with a zero byte is never passed over in silence, nor taken for a record.
12. Putting a stamp in front of an unstamped record changes none of its findings, unless the stamp and key together are a watched key, or the record starts with spaces or tabs and then a byte-order mark.

## Other rules
- A record is cut at its first `=`, and its value may be empty. ASCII space around the key and the value is dropped, which includes the CR of a CR LF.
- A byte-order mark is dropped at the very start of a line, or after a stamp and all the spaces and tabs that follow it. Anywhere else it's part of the key or the value.
- Apart from what's dropped, keys and values are compared byte for byte, so `On` isn't `on`, and `1.0` isn't `1`.
- Blank lines count in the line numbers, and are otherwise ignored.
- A line isn't a record if it has no `=` or no key, or if it gives a watched key a value that isn't UTF-8.
- An unreadable line isn't shown to the registry, changes no history or current value, and doesn't stop the scan.
- A value that's rejected and repeated raises two alerts, the rejection first. A rejected value counts as one that the key held.
- A finding is shown on one line, with its value as a JSON string and its file's name unquoted. Control characters, line separators and marks that change the text's direction are escaped.
- A new checkpoint has no history. A key that's taken off the watchlist keeps the history that it had, in case it's put back.
- A cut in the part of the log that a scan hasn't read yet just ends the scan there. If another file is renamed over the log, the scan finishes the old one, and the next one-file scan refuses the new one.
- A batch ends after a whole read of the log, which is 64 KB or one longer line, so it may have more findings than `batch_size`.
- Only a regular file can be scanned. A pipe or a device is refused, even if it comes before the place in a rotated log's list.
- A saved checkpoint that's damaged is refused, and never taken for a new one. Damage that leaves it valid, such as a value deleted from its history, isn't noticed.

## Other rules, for a scan across rotations
- A checkpoint from either kind of scan remembers its file by device and inode, once it has passed a line. The one-file scan doesn't go by that, and takes any file that fits.
- Each file is scanned to the size that it had when the scan reached it. If it has gained a complete line by the time it would be left, the scan ends there, and the next one goes on.
- Of the files that a scan is going to move on to, only the newest with a complete line fails the scan by having its first lines cut or overwritten meanwhile. Any other is scanned as it is when it's reached.
- A batch never ends between leaving a file and passing a newer one's first line, so the notices of the files that it leaves may overfill it.
- A file that's renamed during a run is shown under the last name that it was opened by, so two files may be shown under one name.
- The demo's `--rotated 0` follows `LOG` alone. `records may have been missed` goes to standard output, ahead of the findings.
