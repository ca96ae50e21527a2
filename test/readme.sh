#!/bin/sh
# Runs each program in README.md from a separate project, and compares what it prints with the text
# that follows it. An example that's only a `main` takes the place of the last program's.
set -eu

package=$PWD
project=$(mktemp -d)
trap 'rm -rf "$project"' EXIT
cd "$project"
stet new . tool empty
stet add "$package" local/departures

mkdir -p tmp/examples
awk '
  /^```stet$/ { count += 1; file = "tmp/examples/" count ".code"; next }
  /^```text$/ { file = "tmp/examples/" count ".printed"; next }
  /^```$/     { file = ""; next }
  file != ""  { print > file }
' "$package/README.md"

for example in tmp/examples/*.code; do
  if head -n 1 "$example" | grep -q '^fn main'; then
    sed '/^fn main/,$d' src/main.stet > tmp/functions
    cat tmp/functions "$example" > src/main.stet
  else
    cp "$example" src/main.stet
  fi

  stet run src/main.stet > tmp/printed
  diff "${example%.code}.printed" tmp/printed
done
