# Notes

## Open questions about the spec
- **What does a record look like?** The spec gives no format. Here it's a line, `key=value`, that ends with a line feed.
- **Is it a repeat to set a key to the value that it has now?** Here it is, since the key "already took" that value. A writer that restates unchanged settings will cause alerts.
- **What if a value is both rejected and repeated?** Here it raises two alerts, the rejection first, so that a team that routes by reason misses neither. A rejected value counts as one that the key held.
- **Does a key's history reach back to before it was watched?** Here it doesn't. Keeping every key's values would copy the whole log, secrets included, into the checkpoint. To get a newly watched key's full history, scan from a new checkpoint.
- **Should history outlast a rotation?** Here it doesn't, so a stale configuration that's restored after a rotation raises no repeat alert. The alternative is a call that gives a checkpoint for a new log, and keeps the old one's history.
- **What if a writer dies partway through a record, and the next one appends to it?** Here `color=re` and `tls=1.0` make one record of `color`, and the change to `tls` is missed without a word. Writers have to end or take back such a record. The alternative is a format with a length or a checksum in each record.
- **Should a log whose lines end in CR alone be refused?** Here it's one half-written record, so it passes as clean. The alternative is a limit on a line's length.
- **Is the last 4 KB enough to recognize a log?** Here it's taken to be. But records have no timestamps, so a replacement can match there, as when both logs end in a long run of `beat=1`, and then its earlier records are skipped without a word. The alternative is to check all that was scanned, which reads the whole log on every scan.

## Rules that must always hold
1. Each complete record is examined exactly once, however often I stop and resume.
2. My saved offset only moves forward, and never into a half-written record.
3. I'm alerted whenever a watched key takes a value that my registry rejects, and never told that it rejected one that it accepts.
4. I get a repeat alert exactly when the same key held that value earlier, while I was watching it.
5. A key that I don't watch never alerts me.
6. Asking my registry never changes it, and a scan asks it once about each record of a watched key.
7. A log that was cut or replaced, even during a scan, isn't taken for the one that was scanned, as far as the last 4 KB before my offset can tell.
8. A scan of a log that has only been added to succeeds, unless the disk or my registry fails.
9. A checkpoint that I save and load is the same one.
10. A complete line with a zero byte is never passed over in silence, nor taken for a record.

## Other rules
- A record is cut at its first `=`, and its value may be empty. ASCII space around the key and the value is dropped, which includes the CR of a CR LF, and so is a byte-order mark at the start of a line.
- Apart from that, keys and values are compared byte for byte, so `On` isn't `on`, and `1.0` isn't `1`.
- Lines are numbered from 1, and blank ones count but are otherwise ignored.
- A line is unreadable if it has no `=` or no key, if it gives a watched key a value that isn't UTF-8, or if it has a zero byte anywhere, as after a crash or in UTF-16. It's also unreadable if its key isn't watched, but the part of that key after its last space or tab is.
- An unreadable line is reported once, isn't shown to the registry, changes no history, and doesn't stop the scan.
- An alert is shown on one line, with its value as a JSON string. Control characters, line separators and marks that change the text's direction are escaped.
- A key that no record could have, such as an empty one, `a=b` or one with a zero byte, is refused when the watchlist is made.
- A key that's taken off the watchlist keeps the history that it had, in case it's put back.
- A scan stops at the size that the log had when it began. The rest is left for the next scan.
- A log that's cut or overwritten during a scan fails that scan, if that changes the last 4 KB that it had read. A cut further on just ends the scan there. If another file is renamed over it, the scan finishes the old one, and the next scan refuses the new one.
- A batch ends after a whole read of the log, which is 64 KB or one longer line, so it may have more findings than `batch_size`.
- Only a regular file can be scanned. A pipe or a device is refused.
- A saved checkpoint that's damaged is refused, and never taken for a new one. Damage that leaves it valid, such as a value deleted from its history, isn't noticed.
