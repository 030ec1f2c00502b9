# Notes

## Open questions about the spec
- **What does a record look like?** The spec gives no format. Here it's a line, `key=value`, that ends with a line feed.
- **Is it a repeat to set a key to the value that it has now?** Here it is, since the key "already took" that value. A writer that restates unchanged settings will cause alerts.
- **What if a value is both rejected and repeated?** Here it raises two alerts, the rejection first, so that a team that routes by reason misses neither. A rejected value counts as one that the key held.
- **Does a key's history reach back to before it was watched?** Here it doesn't. Keeping every key's values would copy the whole log, secrets included, into the checkpoint. To get a newly watched key's full history, scan from a new checkpoint.

## Rules that must always hold
1. Each complete record is examined exactly once, however often I stop and resume.
2. My saved offset only moves forward, and never into a half-written record.
3. I'm alerted whenever a watched key takes a value that my registry rejects, and never told that it rejected one that it accepts.
4. I get a repeat alert exactly when the same key held that value earlier, while I was watching it.
5. A key that I don't watch never alerts me.
6. Asking my registry never changes it.
