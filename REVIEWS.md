# Reviews

## 2027-01-07, of 54750c6

One bug, in the demo. None was found in the package itself.

### Bug: the demo loses a whole file's alerts if a copy and truncate drops its place between batches

The demo is working through more than one batch in its oldest file, and its pager is slow. The log is then rotated by copy and truncate, which drops that file from the list, and the writer goes on. In an empty folder:

    seq 150000 | sed 's/^/workers=x/' > log.1
    echo 'tls=1.0' > log
    demo log checkpoint --rotated 1 | {
      sleep 1
      rm log.1; cp log log.1; : > log; echo 'mode=debug' >> log
      cat
    } > out
    demo log checkpoint --rotated 1 >> out
    grep tls out

- **The right answer** is `log.1 line 1: tls = "1.0" was rejected`, between the `workers` alerts and the one on `mode`. Failing with a lost place would also do. SPEC.md says that each complete record is examined exactly once, and so does rule 11 in NOTES.md. README.md's limit on a file that's left out of the list doesn't excuse it. The user asked for `log` and `log.1`, the record was in one of them all along, and the copy and truncate was over before the second batch began.
- **What it did:** it printed the 150,000 `workers` alerts and then `log line 1: mode = "debug" was rejected`. Both runs exited with 0, and neither said anything of `tls` or of a gap, though `log.1` still holds `tls=1.0`. The value isn't in the history either, so a later return to it isn't a repeat.
- It happened on every try, also with `--accept-gap`, and with `--rotated 3` and the backlog in `log.3`. The alert does come if the log is rotated by renaming, or if the backlog's file stays in the list.

### For the owner to decide

README.md or NOTES.md names each of these gaps. Each was tried, and could hurt a user.

These lose an alert without a word:

1. **Other text before the key.** `10:00 level=info tls=1.0`, `ts=10:00 tls=1.0`, `10:00,tls=1.0` and `[10:00]tls=1.0` give no finding, so a whole logfmt or CSV log passes as clean. So does `Jan 7 10:00:00 max workers=1` where only `max workers` is watched. Should they be unreadable?
2. **A torn record, or CR line ends.** `color=re` and then `10:00 tls=1.0` give no finding. Nor does a log whose lines all end in CR alone.
3. **A wrong file that fits.** Scan `tls=1.3`, add `tls=1.0`, copy and truncate, and add `tls=1.3`. The rejection in `log.1` never comes. A writer that starts each file with the same lines could do this on any night. A log that only restates one value hides a replacement in the same way, however long it is.
4. **A file that's left out.** If a file between the place and `log` is compressed to `log.1.gz`, the demo skips it. From a checkpoint that has passed no line, it also misses a file that has been rotated past `LOG.N`.
5. **A late write.** `tls=1.0` is never examined if it's added to `log.1` after a scan has passed a line of `log`.
6. **A change ahead of the scan, or far behind it.** Emptying `log.1` while `log.2` is being scanned isn't noticed, if `log` has a line. Nor is overwriting the first line of a 12 KB `log` meanwhile. NOTES.md promises more here: "A scan that was going to move on to a file fails, if that file's first lines are cut or overwritten meanwhile." An edit more than 4 KB before the offset isn't noticed either.

These are noisy or costly:

7. **A quiet log** fails with a lost place after its fourth rotation with `--rotated 3`, though it was scanned after each and nothing was missed. **Accepting a gap** pages old values as repeats.
8. **A watchlist refuses `10.0.0.1:80 weight`,** which is the open question in NOTES.md. Where `10:00` is watched, `10:00 = 1` is unreadable.
9. **Many distinct values.** The demo saves the whole history after each batch. A backlog of distinct rejected values took 1 s for 1 million, 7 s for 4 million and 88 s for 20 million. With 20 million values in the history, a run that finds one new line takes 5 s and 1.4 GB.
10. **A run of zero bytes** is held in memory. A 3 GB hole, as a copy and truncate leaves if the writer doesn't append, took 3 GB, and the record after it was only reported as unreadable.

### What else was tried

- 1,500 random histories, with 15,000 runs of the demo, against a separate model of README.md and NOTES.md. They had stamps and near misses, marks, zero bytes, bad UTF-8, lines around 64 KB, torn writes, and both kinds of rotation. All 61,853 findings agreed.
- Three runs at once, over and over, while a writer added 1.2 million stamped records and rotated 60 times. Each alert came once, in order. Killing runs partway lost none.
- Pipes, devices, folders, links, odd file names, damaged checkpoints, the log as its own checkpoint, output added to the log itself, and a full or closed output.
- A 300 MB value, 10 million unreadable lines, and 3,000 rotated files.
- README.md's two programs, built in a new project. A caller with odd keys, two files of one name, up to 200,000 watched keys, and batches from 1 up.

## 2027-01-07, of 9bcac49

A second review of the same code, which looked where the first didn't. It found three more bugs, all in the demo with `--rotated`, and none in the package itself. Each script starts in an empty folder.

### Bug: the demo skips records if a rename drops its place between batches, and the next file starts alike

A writer keeps restating a rejected value, without stamps. The demo is working through that backlog, and its pager is slow. The log is then rotated by renaming.

    { yes tls=1.0 | head -150000; echo mode=debug; } > log.1
    yes tls=1.0 | head -150000 > log
    demo log checkpoint --rotated 1 | {
      sleep 1
      mv log.1 log.2; mv log log.1; : > log
      cat
    } > out
    demo log checkpoint --rotated 1 >> out
    grep -c tls out; grep mode out

- **The right answer** is 300,000 alerts on `tls`, with `log.1 line 150001: mode = "debug" was rejected` halfway. NOTES.md's last line says that if the demo's place has been rotated out of the list between batches, "it goes on in the files that it still has open". README.md's limit on a wrong file that fits applies "once the right one is gone", but the demo had the right one open.
- **What it did:** it printed 150,000 alerts on `tls` and none on `mode`. Both runs exited with 0, and reported no gap.
- It happened on every try. All the alerts come if `log` has `tls=1.1` instead, or if the two files' lines have different stamps.

### Bug: the demo abandons its backlog if none of the files exists between batches

The log is renamed during a run, and the writer hasn't made a new one yet.

    { seq 150000 | sed 's/^/workers=x/'; echo tls=1.0; } > log
    demo log checkpoint --rotated 0 | { sleep 1; mv log log.1; cat; } > out
    echo mode=a > log
    demo log checkpoint --rotated 0

- **The right answer** is all 150,001 alerts from the first run, by the same line of NOTES.md. They do all come if an empty `log` is made straight after the `mv`.
- **What it did:** it printed 101,150 of them, and exited with 1 and `there are no log files to scan`. The second run failed with a lost place. So the loss isn't silent, but no run with those options gives the other alerts, not even with `--accept-gap`.

### Bug: two rotations while the demo opens its files take it back to an older file

This needs a run to stall between two opens for as long as two rotations take, so it's by far the least likely. Here strace stalls it.

    echo tls=1.0 > log.1; echo tls=1.2 > log
    demo log checkpoint --rotated 2
    strace -o /dev/null -P log.2 -e inject=openat2:delay_enter=2s demo log checkpoint --rotated 2 &
    sleep 1
    mv log.1 log.2; mv log log.1; echo mode=a > log
    mv log.2 log.3; mv log.1 log.2; mv log log.1; echo mode=b > log
    wait
    demo log checkpoint --rotated 2

- **The right answer** is no finding after the first run, and no failure. The place's file is in the list throughout, and rules 2 and 11 in NOTES.md say that the place only moves forward, "even if the files are renamed" during a run.
- **What it did:** the second run printed `log.1 line 1: tls = "1.0" was rejected` again, and then a false `log.1 line 1: tls = "1.0" was repeated`, and exited with 0. The third failed with a lost place.
- README.md's `open_files` opens them in the same way, and says that opening one twice "does no harm". Only the demo was tried.

### For the owner to decide

These are gaps that the first review didn't list. Each was tried.

These lose an alert without a word:

1. **README.md's program for rotations loads its checkpoint after opening the files.** A copy that's made in between is missed, as README.md warns, but the example makes that window as long as the load. With 5 million values in the history and the place in `settings.log.1`, a copy and truncate 0.2 s into a run lost the `tls=1.0` in the copy. The demo loads first.
2. **A pager that dies.** After `demo log checkpoint | { sleep 1; exit 1; }`, the alert never comes again.
3. **A key that only looks like a watched one.** `tls=1.0` gives no finding with a no-break space, a zero-width space, a vertical tab or a color code against the key, nor after a space and a byte-order mark. Nor do `"tls"=1.0` and `TLS=1.0`.
4. **An upgrade from before stamps.** If that version passed `tls=1.2` and `10:00 tls=1.3`, then `10:01 tls=1.2` raises no repeat.

These are noisy or costly:

5. **Two copies that fit stop the demo for days.** With a nightly copy and truncate, let the log have just `tls=1.2` on two days running, with a run after each write and each rotation. Every run then fails with `several files fit the checkpoint`, even with `--accept-gap`. With `--rotated 3`, a later `mode=debug` was only reported two rotations on.
6. **A scan in the middle of a copy and truncate** gave a rejection twice, and two false repeats.
7. **A hole at the start of the newest file** slows every batch of an older file's backlog. 10 million findings in `log.1` took 5 s, but 63 s with a 3 GB hole in `log`.
8. **Keys that start with a digit or `[`,** such as `10.0.0.1:8080`, scanned about a quarter to a half slower than before stamps were read (6fe1f6f), in noisy timings of 20 million lines. Other keys were no slower. Is that "about as fast"?
9. **A backlog needs more open files than the list has.** With 365 rotated files and a hard limit of 1,024, a run failed after its second batch. The next run finished the job.

### What else was tried

- An error or a kill at each of a rotated run's file calls in turn, 511 runs in all, each followed by a clean run. No alert was lost, and none came twice unless the first run failed. A run that got SIGTERM, SIGINT or SIGHUP while it printed saved nothing.
- Every Unicode character but the zero byte and the line feed, in a value, twice, with a saved checkpoint between. Each was printed safely, read back exactly, and then found to be a repeat.
- Checkpoints that three earlier versions saved, resumed across a rotation. Checkpoints reached through links, and log names with bad UTF-8, a line feed, or `..` after a link.
- A caller in a new project, with eight tasks that scan the same open files at once, in batches, and a registry that reads a file and the clock, or fails. Their counts of findings matched a model's. A scan that ran out of time failed, and gave no partial report.
- Ten registries that write, lock, run a program or read standard input. None builds.
