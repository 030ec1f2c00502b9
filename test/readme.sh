#!/bin/sh
# Follows README.md as a user would, who only lets the package read files.
set -e

package=$PWD
work=$(mktemp -d)
trap 'rm -rf "$work"' EXIT
cd "$work"

# Prints README.md's block number $2 of those in the language $1.
block() {
  awk -v fence="\`\`\`$1" -v n="$2" '/^```$/ { on = 0 } on; $0 == fence { on = ++seen == n }' \
    "$package/README.md"
}

# Runs the commands in this `sh` block.
set_up() { eval "$(block sh "$1" | sed 's|PATH/TO/keywatch|"$package"|')"; }

# Runs the commands in this `console` block, and expects them to print what it shows.
replay() {
  block console "$1" > "$work/shown"
  [ -s "$work/shown" ]
  sed -n 's/^\$ //p' "$work/shown" | while IFS= read -r command; do
    printf '$ %s\n' "$command"
    sh -c "$command" || echo "exit $?"
  done | diff "$work/shown" -
}

echo "The first program runs as shown."
set_up 1
block stet 1 > src/main.stet
set_up 2; replay 1

echo "So does the one for rotations."
block stet 2 > "$work/rotated_scan"
block stet 1 | sed -e "/keywatch\.scan(/{r $work/rotated_scan" -e 'd;}' > src/main.stet
set_up 3; replay 2

echo "So does the demo."
set_up 4; replay 3; replay 4

echo "The program for rotations finds a file beyond a name that has none."
mkdir ../gap; cd ../gap
echo tls=1.0 > settings.log.2
echo tls=1.1 > settings.log
../monitor/monitor > out
printf '%s\n' 'settings.log.2 line 1: tls = "1.0" was rejected' \
  'settings.log line 1: tls = "1.1" was rejected' | diff - out

echo "It loses nothing to a copy and truncate during a slow load."
mv settings.log settings.log.1
echo tls=1.0 > settings.log

# The checkpoint comes through a pipe, so the load waits until the log has been rotated.
mv checkpoint.json saved
mkfifo checkpoint.json
timeout 60 sh -c '
  exec > checkpoint.json
  mv settings.log.1 settings.log.2; cp settings.log settings.log.1; : > settings.log
  rm checkpoint.json
  cat saved
' &
../monitor/monitor > out
wait $!
printf '%s\n' 'settings.log.1 line 1: tls = "1.0" was rejected' \
  'settings.log.1 line 1: tls = "1.0" was repeated' | diff - out
