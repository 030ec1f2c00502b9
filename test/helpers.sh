# What the scripts that drive the built demo share. With no #! line, this isn't run as a test.
set -e

work=$(mktemp -d)
trap 'rm -rf "$work"' EXIT
stet build demo/main.stet -o "$work/demo"

# Starts a case, with an empty log and no checkpoint.
begin() {
  echo "$1"
  cd "$(mktemp -d "$work/case.XXXXXX")"
  : > log
}

# Adds these lines to the log. They may have printf's escapes.
add() { printf '%b\n' "$@" >> log; }

# Runs the demo on the log, with these options.
run() { ../demo log state "$@" > out; }

# Expects the last run to have printed exactly these lines.
printed() { for line; do printf '%s\n' "$line"; done | diff - out; }

# Expects a run with these options to exit with $1 and say $2, and to deliver and save nothing.
refused() {
  wanted=$1 message=$2 code=0
  shift 2
  cp state before
  run "$@" 2> err || code=$?
  [ $code = "$wanted" ] && grep -qF -- "$message" err || { echo "exit $code"; cat err; exit 1; }
  printed
  cmp state before
}

# Prints the records numbered $1 to $2, each with a value that's rejected.
records() { seq "$1" "$2" | sed 's/^/workers=x/'; }

# Prints the alerts that the first $1 of those give, after the file's name $2 if there is one.
workers_rejected() { seq "$1" | sed "s/.*/${2:+$2 }line &: workers = \"x&\" was rejected/"; }
