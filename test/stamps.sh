#!/bin/sh
# Drives the built demo on logs whose records have stamps.
. test/helpers.sh

begin "Stamped records raise alerts, which don't show the stamp."
add '2027-01-07T10:00:00Z tls=1.2' '2027-01-07T10:05:00Z tls=1.3' '2027-01-07T10:06:00Z color=red' \
  '2027-01-07T11:09:00+01:00 tls=1.2' '2027-01-07T10:10:00Z tls=1.0'
run; printed 'line 4: tls = "1.2" was repeated' 'line 5: tls = "1.0" was rejected'

begin "One log may mix the forms of stamp, and lines with none."
add mode=a '2027/01/07 10:00:00,123 mode=b' '[10:01]\tmode = b' \
  '  [2027-01-07 10:02:00.5] mode=a' '10:03 mode=10:03 b'
run; printed 'line 4: mode = "a" was repeated'

begin "No other prefix is taken for a stamp."
add '1767780000 tls=1.0' '2027-01-07 tls=1.0' 'Jan 7 10:00:00 tls=1.0' '10:00 10:01 tls=1.0' \
  '10:00 export tls=1.0' '[10:00 tls=1.0' '10:00 ' '[10:00]tls=1.0'
run; seq 7 | sed 's/.*/line &: not a readable key=value record/' | diff - out

begin "A key with a space in it is read whole after a stamp."
add '10:00 max workers=3' '10:01 workers=3'
run; printed 'line 1: not a readable key=value record'

begin "A byte-order mark is dropped at the start of a line or after a stamp, but not after a space."
mark='\0357\0273\0277'
add " ${mark}tls=1.0" "$mark tls=1.1" "10:00  ${mark}tls=1.0"
run; printed 'line 2: tls = "1.1" was rejected' 'line 3: tls = "1.0" was rejected'

begin "A half-written stamp waits for its line feed."
add '10:00 tls=1.2' '10:01 tls=1.3'; printf 10:0 >> log
run; printed
grep -q '"offset":28,' state
add '2 tls=1.2'
run; printed 'line 3: tls = "1.2" was repeated'

begin "Stamped records are read across a rotation."
add tls=1.2 '23:59 tls=1.3'
run --rotated 3; printed
mv log log.1; add '00:01 tls=1.3' '00:02 tls=1.2'
run --rotated 3; printed 'log line 2: tls = "1.2" was repeated'

digits() { head -c 25000000 /dev/zero | tr '\0' 1; }

begin "It gets through five million stamped records, a stamp of 50 MB and a near miss as long."
seq 1000000 | sed 's/.*/0:& mode=m&\n[0:&] a=1\n7 0:& b=1\n[7 0:&] c=1\n0:& d=1/' >> log
{ digits; printf ' '; digits; echo ': mode=m1'; } >> log
{ digits; printf ' '; digits; echo ' mode=m2'; } >> log
run
printed 'line 5000001: mode = "m1" was repeated' 'line 5000002: not a readable key=value record'
