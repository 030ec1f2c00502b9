#!/bin/sh
# A program whose registry changes something mustn't build.
set -e

mkdir -p tmp
work=$(mktemp -d tmp/registry.XXXXXX)
trap 'rm -rf "$work"' EXIT

# Builds a program whose registry runs the statement $1.
build_with() {
  cat > "$work/main.stet" <<END
import io
import keywatch { Checkpoint, Watchlist }

fn main() {
  var allowed = Set<Text>()
  allowed.add("on")
  _ = keywatch.scan(io.open("log"), Checkpoint(), Watchlist(["a"]), (_, value) => {
    $1
    allowed.has(value)
  })
}
END
  stet build "$work/main.stet" --dev -o "$work/program" > "$work/out" 2>&1
}

build_with '_ = io.open("registry").read_all()' || { cat "$work/out"; exit 1; }

# Expects the statement $1 to be refused with the error code $2.
refuse() {
  if build_with "$1"; then echo "built with: $1"; exit 1; fi
  grep -q "error: $2:" "$work/out" || { cat "$work/out"; exit 1; }
}

refuse 'allowed.add(value)' capture-edited
refuse 'io.save("registry", value)' effect-not-allowed
