#!/bin/sh
# Drives the built demo on a log that's rotated.
. test/helpers.sh

shift_files() {
  if [ -e log.2 ]; then mv log.2 log.3; fi
  if [ -e log.1 ]; then mv log.1 log.2; fi
}

rotate() { shift_files; mv log log.1; : > log; }
copy_and_truncate() { shift_files; cp log log.1; : > log; }

# A run that follows the log through three rotations.
follow() { run --rotated 3 "$@"; }

begin "History and current values carry over a rotation."
add tls=1.2 tls=1.3; follow; printed
add workers=0; rotate; add tls=1.3 tls=1.2
follow; printed 'log.1 line 3: workers = "0" was rejected' 'log line 2: tls = "1.2" was repeated'
grep -q '"offset":16,"line_count":2,' state
follow; printed

begin "It follows several rotations, from a new checkpoint too."
add mode=a; follow
add mode=b; rotate; add mode=debug; rotate; rotate; add mode=a
for _ in resumed new; do
  follow; printed 'log.2 line 1: mode = "debug" was rejected' 'log line 1: mode = "a" was repeated'
  rm state
done

begin "It leaves a file only once a newer one has a complete line."
printf 'tls=1.3\ntls=1.' >> log; rotate
follow; printed
printf '0\nmode=de' >> log.1
follow; printed 'log.1 line 2: tls = "1.0" was rejected'
printf bug >> log
follow; printed
echo >> log
follow
printed 'log.1 line 3: not a readable key=value record' \
  'log line 1: not a readable key=value record'
follow; printed

begin "A write to a file that it has left is never examined."
echo tls=1.2 > log.1; add mode=a
run --rotated 1; printed
echo tls=1.0 >> log.1; add mode=debug
run --rotated 1; printed 'log line 2: mode = "debug" was rejected'

for link in : 'ln log.1 log.2' 'ln -s "$PWD/log.1" log.2'; do
  begin "It resumes in the file that a one-file scan stopped in, though another fits ($link)."
  add tls=1.0
  run; printed 'line 1: tls = "1.0" was rejected'
  rotate; add tls=1.0; eval "$link"
  follow; printed 'log line 1: tls = "1.0" was rejected'
  follow; printed
done

begin "After a copy and truncate, it resumes in the copy."
add tls=1.2 tls=1.3; follow
add mode=debug; copy_and_truncate; add tls=1.2
follow; printed 'log.1 line 3: mode = "debug" was rejected' 'log line 1: tls = "1.2" was repeated'

begin "After a copy and truncate, a new log that starts alike hides the rest of the copy."
add tls=1.3; follow; printed
add tls=1.0; copy_and_truncate; add tls=1.3
follow; printed

begin "Two copies with the same lines fail each run, until one is left out."
add tls=1.2; follow; printed
copy_and_truncate; follow; printed
add tls=1.2; follow; printed
copy_and_truncate
refused 1 'several files fit the checkpoint: log.2, log.1' --rotated 3
add mode=debug
refused 1 'several files fit the checkpoint: log.2, log.1' --rotated 3 --accept-gap
run --rotated 1; printed 'log line 1: mode = "debug" was rejected'
follow; printed

begin "It doesn't choose between files that fit an earlier version's checkpoint."
printf '%s' '{"progress":{"offset":16,"line_count":2,"history":{"tls":["1.2","1.3"]},' \
  '"current":{"tls":"1.3"}},"tail_checksum":1254328193}' > state
add tls=1.2 tls=1.3; rotate; add tls=1.2 tls=1.3 workers=0; rotate; add tls=1.2
refused 1 'several files fit the checkpoint: log.2, log.1' --rotated 3
refused 1 'several files fit the checkpoint: log.2, log.1' --rotated 3 --accept-gap
run --rotated 1
printed 'log.1 line 3: workers = "0" was rejected' 'log line 1: tls = "1.2" was repeated'

begin "It passes a lost place only if the gap is accepted."
add tls=1.2 tls=1.3; follow
rotate; rm log.1; add tls=1.3
refused 1 'the place is lost' --rotated 3
follow --accept-gap; printed 'records may have been missed' 'log line 1: tls = "1.3" was repeated'
follow --accept-gap; printed

begin "No other failure is taken for a gap."
add tls=1.2; follow
refused 2 '--accept-gap needs --rotated' --accept-gap
mkdir log.1
refused 1 'log.1' --rotated 3 --accept-gap
rmdir log.1; rm log
refused 1 'there are no log files' --rotated 3 --accept-gap

begin "It skips the files that don't exist, even the newest."
echo tls=1.0 > log.3; echo tls=1.1 > log.1; echo mode=debug > log.4; rm log
follow; printed 'log.3 line 1: tls = "1.0" was rejected' 'log.1 line 1: tls = "1.1" was rejected'

# Expects the file $1 to reject each value up to $2, once and in order, and to say nothing else.
rejected_up_to() {
  sed -E 's/^log(\.[1-3])? line [0-9]+: //' "$1" > alerts
  seq "$2" | sed 's/.*/workers = "x&" was rejected/' | cmp - alerts
}

begin "Runs beside a writer that rotates reject each value once, in order."
{
  for first in $(seq 1 5000 200000); do
    records "$first" $((first + 4999)) >> log
    case $first in 45001 | 95001 | 145001) rotate ;; esac
    sleep 0.01
  done
  : > finished
} &
while [ ! -e finished ]; do follow; cat out >> all; done
wait $!
follow; cat out >> all
rejected_up_to all 200000

# Runs the demo with the options after $1, and runs the command $1 while it waits to print its first
# batch. Expects it to succeed.
run_around() {
  change=$1
  shift
  { ../demo log state "$@" && : > succeeded; } |
    { read -r line; echo "$line"; $change; cat; } > all
  rm succeeded
}

rotate_past_the_list() { rotate; records 250011 250020 >> log; }
begin "A run finishes a file that's rotated out of its list between batches."
records 1 250000 >> log; rotate; records 250001 250010 >> log
run_around rotate_past_the_list --rotated 1 --accept-gap
follow; cat out >> all
rejected_up_to all 250020

copy_and_go_on() { copy_and_truncate; records 150011 150020 >> log; }
begin "A run finds the copy that a copy and truncate makes between batches."
records 1 150010 >> log
run_around copy_and_go_on --rotated 1 --accept-gap
rejected_up_to all 150020

# Like `workers_rejected`, for lines that are all tls=1.0.
tls_rejected() { seq "$1" | sed "s/.*/$2 line &: tls = \"1.0\" was rejected/"; }

copy_over_the_backlog() { rm log.1; cp log log.1; : > log; add mode=debug; }
for option in '' --accept-gap; do
  begin "A run finishes its backlog, and then a copy that has taken its name ($option)."
  records 1 150000 > log.1; add tls=1.0
  run_around copy_over_the_backlog --rotated 1 $option
  {
    workers_rejected 150000 log.1
    tls_rejected 1 log.1
    echo 'log line 1: mode = "debug" was rejected'
  } | cmp - all
  run --rotated 1 $option; printed
done

begin "A run finishes a renamed file, though the next one starts with the same lines."
yes tls=1.0 | head -n 150000 > log
{ cat log; echo mode=debug; } > log.1
run_around rotate --rotated 1
{
  tls_rejected 150000 log.1
  echo 'log.1 line 150001: mode = "debug" was rejected'
  tls_rejected 150000 log.1
} | cmp - all
run --rotated 1; printed

begin "A run finishes its backlog when none of its names has a file any more."
records 1 150000 >> log; add tls=1.0
run_around 'mv log log.1' --rotated 0
{ workers_rejected 150000 log; echo 'log line 150001: tls = "1.0" was rejected'; } | cmp - all
refused 1 'there are no log files to scan' --rotated 0
add mode=debug
run --rotated 1; printed 'log line 1: mode = "debug" was rejected'

rotate_twice() { rotate; add tls=1.0; rotate; add mode=debug; }
begin "A file that comes and goes unseen between two batches is missed."
records 1 150000 >> log
run_around rotate_twice --rotated 0
{ workers_rejected 150000 log; echo 'log line 1: mode = "debug" was rejected'; } | cmp - all
run --rotated 0; printed

replace_with_longer_copy() { { cat log; echo tls=1.0; } > longer; mv longer log; }
begin "A log that's replaced by a longer copy of itself between two batches is examined twice."
records 1 150000 >> log
run_around replace_with_longer_copy --rotated 0
{
  workers_rejected 150000 log
  workers_rejected 150000 log | sed 'p; s/rejected/repeated/'
  echo 'log line 150001: tls = "1.0" was rejected'
} | cmp - all
run --rotated 0; printed
