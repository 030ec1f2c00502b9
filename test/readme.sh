#!/bin/sh
# Builds README.md's program for rotations as a user would, who only lets the package read files.
set -e

package=$PWD
work=$(mktemp -d)
trap 'rm -rf "$work"' EXIT
cd "$work"

mkdir src
head -n 1 "$package/package.stet" > package.stet
stet add "$package" ops/keywatch
echo '  may use files.read' >> package.stet

# Prints README.md's block of Stet with this number.
block() { awk -v n="$1" '/^```$/ { on = 0 } on; /^```stet$/ { on = ++seen == n }' "$package/README.md"; }

block 2 > rotated_scan
block 1 | sed -e '/keywatch\.scan(/{r rotated_scan' -e 'd;}' > src/main.stet
stet build src/main.stet --dev -o program

echo tls=1.0 > settings.log.2
echo tls=1.1 > settings.log
./program > out
printf '%s\n' 'settings.log.2 line 1: tls = "1.0" was rejected' \
  'settings.log line 1: tls = "1.1" was rejected' | diff - out

echo "It loses nothing to a copy and truncate during a slow load."
mv settings.log settings.log.1
echo mode=a > settings.log
./program > out
mv settings.log.1 settings.log.2
mv settings.log settings.log.1
echo tls=1.0 > settings.log

# The checkpoint comes through a pipe, so the load waits until the log has been rotated.
mv checkpoint.json saved
mkfifo checkpoint.json
timeout 60 sh -c '
  exec > checkpoint.json
  mv settings.log.1 settings.log.2; cp settings.log settings.log.1; : > settings.log
  rm checkpoint.json
  cat saved
' &
./program > out
wait $!
printf '%s\n' 'settings.log.1 line 1: tls = "1.0" was rejected' \
  'settings.log.1 line 1: tls = "1.0" was repeated' | diff - out
