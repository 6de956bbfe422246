#!/bin/sh
# Runs each program in README.md, and checks that it prints what the comments on its prints say.
set -eu

mkdir -p tmp
work=$(mktemp -d tmp/readme.XXXXXX)
trap 'rm -rf "$work"' EXIT

awk -v work="$work" '
  /^```stet/ { file = work "/example" ++count ".stet"; next }
  /^```/ { file = "" }
  file { sub(/^import hardware\//, "import "); print > file }
' README.md

for program in "$work"/*.stet; do
  sed -n 's|.*Console\.print(.*)  // ||p' "$program" > "$work/expected"
  stet run "$program" > "$work/printed"
  diff "$work/expected" "$work/printed"
done
