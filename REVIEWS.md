# Reviews

## 2027-01-07, of 54750c6

One bug, in the demo. None was found in the package itself.

### Bug: the demo loses a whole file's alerts if a copy and truncate drops its place between batches

The demo is working through more than one batch in its oldest file, and its pager is slow. The log is then rotated by copy and truncate, which drops that file from the list, and the writer goes on. In an empty folder:

    seq 150000 | sed 's/^/workers=x/' > log.1
    echo 'tls=1.0' > log
    demo log checkpoint --rotated 1 | {
      sleep 1
      rm log.1; cp log log.1; : > log; echo 'mode=debug' >> log
      cat
    } > out
    demo log checkpoint --rotated 1 >> out
    grep tls out

- **The right answer** is `log.1 line 1: tls = "1.0" was rejected`, between the `workers` alerts and the one on `mode`. Failing with a lost place would also do. SPEC.md says that each complete record is examined exactly once, and so does rule 11 in NOTES.md. README.md's limit on a file that's left out of the list doesn't excuse it. The user asked for `log` and `log.1`, the record was in one of them all along, and the copy and truncate was over before the second batch began.
- **What it did:** it printed the 150,000 `workers` alerts and then `log line 1: mode = "debug" was rejected`. Both runs exited with 0, and neither said anything of `tls` or of a gap, though `log.1` still holds `tls=1.0`. The value isn't in the history either, so a later return to it isn't a repeat.
- It happened on every try, also with `--accept-gap`, and with `--rotated 3` and the backlog in `log.3`. The alert does come if the log is rotated by renaming, or if the backlog's file stays in the list.

### For the owner to decide

README.md or NOTES.md names each of these gaps. Each was tried, and could hurt a user.

These lose an alert without a word:

1. **Other text before the key.** `10:00 level=info tls=1.0`, `ts=10:00 tls=1.0`, `10:00,tls=1.0` and `[10:00]tls=1.0` give no finding, so a whole logfmt or CSV log passes as clean. So does `Jan 7 10:00:00 max workers=1` where only `max workers` is watched. Should they be unreadable?
2. **A torn record, or CR line ends.** `color=re` and then `10:00 tls=1.0` give no finding. Nor does a log whose lines all end in CR alone.
3. **A wrong file that fits.** Scan `tls=1.3`, add `tls=1.0`, copy and truncate, and add `tls=1.3`. The rejection in `log.1` never comes. A writer that starts each file with the same lines could do this on any night. A log that only restates one value hides a replacement in the same way, however long it is.
4. **A file that's left out.** If a file between the place and `log` is compressed to `log.1.gz`, the demo skips it. From a checkpoint that has passed no line, it also misses a file that has been rotated past `LOG.N`.
5. **A late write.** `tls=1.0` is never examined if it's added to `log.1` after a scan has passed a line of `log`.
6. **A change ahead of the scan, or far behind it.** Emptying `log.1` while `log.2` is being scanned isn't noticed, if `log` has a line. Nor is overwriting the first line of a 12 KB `log` meanwhile. NOTES.md promises more here: "A scan that was going to move on to a file fails, if that file's first lines are cut or overwritten meanwhile." An edit more than 4 KB before the offset isn't noticed either.

These are noisy or costly:

7. **A quiet log** fails with a lost place after its fourth rotation with `--rotated 3`, though it was scanned after each and nothing was missed. **Accepting a gap** pages old values as repeats.
8. **A watchlist refuses `10.0.0.1:80 weight`,** which is the open question in NOTES.md. Where `10:00` is watched, `10:00 = 1` is unreadable.
9. **Many distinct values.** The demo saves the whole history after each batch. A backlog of distinct rejected values took 1 s for 1 million, 7 s for 4 million and 88 s for 20 million. With 20 million values in the history, a run that finds one new line takes 5 s and 1.4 GB.
10. **A run of zero bytes** is held in memory. A 3 GB hole, as a copy and truncate leaves if the writer doesn't append, took 3 GB, and the record after it was only reported as unreadable.

### What else was tried

- 1,500 random histories, with 15,000 runs of the demo, against a separate model of README.md and NOTES.md. They had stamps and near misses, marks, zero bytes, bad UTF-8, lines around 64 KB, torn writes, and both kinds of rotation. All 61,853 findings agreed.
- Three runs at once, over and over, while a writer added 1.2 million stamped records and rotated 60 times. Each alert came once, in order. Killing runs partway lost none.
- Pipes, devices, folders, links, odd file names, damaged checkpoints, the log as its own checkpoint, output added to the log itself, and a full or closed output.
- A 300 MB value, 10 million unreadable lines, and 3,000 rotated files.
- README.md's two programs, built in a new project. A caller with odd keys, two files of one name, up to 200,000 watched keys, and batches from 1 up.
