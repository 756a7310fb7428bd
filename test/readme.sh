#!/bin/sh
# Runs the two examples in README.md, and compares what they print with what it shows.
set -e

library=$(cd "$(dirname "$0")/.." && pwd)
work=$(mktemp -d)
trap 'rm -rf "$work"' EXIT

# Prints the code block that's marked with this language.
block() {
  sed -n '/^```'"$1"'$/,/^```$/p' "$library/README.md" | sed '1d;$d'
}

mkdir "$work/tmp"
cp "$PROGRAM" "$work/tmp/main"
cd "$work"
block sh | sh > answers
test -s answers
{ block json | sed 's/^ *//' | tr -d '\n'; echo; } | diff - answers

stet new caller tool empty
cd caller
stet add "$library" insurer/inforce
block stet > src/main.stet
stet build -o caller
./caller > answers
block text | diff - answers
