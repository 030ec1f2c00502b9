#!/bin/sh
# Drives the built demo on one real file.
. test/helpers.sh

begin "It resumes, and waits for a half-written record."
add tls=1.3 tls=1.0 color=red color=red; printf tls=1. >> log
run; printed 'line 2: tls = "1.0" was rejected'
add 3
run; printed 'line 5: tls = "1.3" was repeated'
run; printed

begin "A torn record hides one that's joined to it, and CR alone ends no line."
add color=retls=1.0
run; printed
printf 'tls=1.0\rmode=debug\r' >> log
run; printed
grep -q '"offset":16,' state
echo >> log
run; printed 'line 2: tls = "1.0\rmode=debug" was rejected'

begin "An alert that couldn't be written comes again."
add tls=1.3; run
add workers=0
if ../demo log state > /dev/full 2> err; then exit 1; fi
run; printed 'line 2: workers = "0" was rejected'

begin "A log that was cut is refused, and the checkpoint stays."
add tls=1.3; run
: > log
refused 1 'cut or replaced'

begin "A damaged checkpoint is refused by name."
echo '{' > state
refused 1 'the checkpoint in state is damaged'

begin "One run works through a backlog of several batches."
records 1 250000 >> log
run; workers_rejected 250000 | cmp - out
run; printed

begin "Runs that overlap each other and a writer raise each alert once."
records 1 200000 >> log &
jobs=$!
for number in 1 2 3 4 5 6; do
  ../demo log state > "out-$number" &
  jobs="$jobs $!"
done
for job in $jobs; do wait "$job"; done
run
workers_rejected 200000 | sort > wanted
sort out-* out | cmp - wanted

begin "It gets through five million records, and two lines of 50 MB."
{
  seq 1000000 | sed 's/.*/mode=m&\na=&\nb=&\nc=&\nd=&/'
  printf 'blob='; head -c 50000000 /dev/zero | tr '\0' x; echo
  printf 'blob='; head -c 50000000 /dev/zero; echo
} >> log
run; printed 'line 5000002: not a readable key=value record'
add mode=m1
run; printed 'line 5000003: mode = "m1" was repeated'

begin "It scans across the 4 GB mark, and resumes beyond it."
# The part that has been scanned is a hole, apart from its last 4096 bytes.
truncate -s $((4294967292 - 4096)) log
yes other=1 | head -n 512 >> log
echo '{"progress":{"offset":4294967292,"line_count":9,"history":{}},"tail_checksum":351695737}' \
  > state
add tls=1.0 tls=1.3
run; printed 'line 10: tls = "1.0" was rejected'
add tls=1.3 tls=1.2 tls=1.3
run; printed 'line 14: tls = "1.3" was repeated'
