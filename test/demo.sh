#!/bin/sh
# Drives the built demo on real files.
set -e

work=$(mktemp -d)
trap 'rm -rf "$work"' EXIT
stet build demo/main.stet -o "$work/demo"
cd "$work"

expect() {
  [ "$1" = "$2" ] || { printf 'expected:\n%s\ngot:\n%s\n' "$2" "$1"; exit 1; }
}

echo "It resumes, and waits for a half-written record."
printf 'tls=1.3\ntls=1.0\ncolor=red\ncolor=red\ntls=1.' > log
./demo log state > out
expect "$(cat out)" 'line 2: tls = "1.0" was rejected'
printf '3\n' >> log
./demo log state > out
expect "$(cat out)" 'line 5: tls = "1.3" was repeated'
./demo log state > out
expect "$(cat out)" ''

echo "An alert that couldn't be written comes again."
echo 'workers=0' >> log
if ./demo log state > /dev/full 2> err; then exit 1; fi
./demo log state > out
expect "$(cat out)" 'line 6: workers = "0" was rejected'

echo "A log that was cut is refused, and the checkpoint stays."
cp state before
: > log
if ./demo log state 2> err; then exit 1; fi
grep -q 'cut or replaced' err
cmp state before

echo "A damaged checkpoint is refused by name."
echo '{' > damaged
if ./demo log damaged 2> err; then exit 1; fi
grep -q 'the checkpoint in damaged is damaged' err

echo "One run works through a backlog of several batches."
seq 250000 | sed 's/^/workers=x/' > backlog
./demo backlog backlog-state > out
seq 250000 | sed 's/.*/line &: workers = "x&" was rejected/' | cmp - out
./demo backlog backlog-state > out
expect "$(cat out)" ''

echo "Runs that overlap each other and a writer raise each alert once."
: > busy
seq 200000 | sed 's/^/workers=x/' >> busy &
runs=$!
for run in 1 2 3 4 5 6; do
  ./demo busy busy-state > "busy-out-$run" &
  runs="$runs $!"
done
for run in $runs; do wait "$run"; done
./demo busy busy-state > busy-out-last
seq 200000 | sed 's/.*/line &: workers = "x&" was rejected/' | sort > wanted
sort busy-out-* | cmp - wanted

echo "It gets through five million records, and two lines of 50 MB."
{
  seq 1000000 | sed 's/.*/mode=m&\na=&\nb=&\nc=&\nd=&/'
  printf 'blob='; head -c 50000000 /dev/zero | tr '\0' x; echo
  printf 'blob='; head -c 50000000 /dev/zero; echo
} > large
./demo large large-state > out
expect "$(cat out)" 'line 5000002: not a readable key=value record'
echo 'mode=m1' >> large
./demo large large-state > out
expect "$(cat out)" 'line 5000003: mode = "m1" was repeated'

echo "It scans across the 4 GB mark, and resumes beyond it."
# The part that has been scanned is a hole, apart from its last 4096 bytes.
truncate -s $((4294967292 - 4096)) huge
yes other=1 | head -n 512 >> huge
echo '{"progress":{"offset":4294967292,"line_count":9,"history":{}},"tail_checksum":351695737}' \
  > huge-state
printf 'tls=1.0\ntls=1.3\n' >> huge
./demo huge huge-state > out
expect "$(cat out)" 'line 10: tls = "1.0" was rejected'
printf 'tls=1.3\ntls=1.2\ntls=1.3\n' >> huge
./demo huge huge-state > out
expect "$(cat out)" 'line 14: tls = "1.3" was repeated'
