#!/bin/sh
# Runs each program in README.md, and the two on streams that it points to, and checks that each
# prints what the comments on its prints say.
set -eu

mkdir -p tmp
work=$(mktemp -d tmp/readme.XXXXXX)
trap 'rm -rf "$work"' EXIT

awk -v work="$work" '
  /^```stet/ { file = work "/example" ++count ".stet"; next }
  /^```/ { file = "" }
  file { sub(/^import hardware\//, "import "); print > file }
' README.md

for program in "$work"/*.stet demo/resume.stet demo/stream_times.stet; do
  sed -n 's|.*Console\.print(.*)   *// ||p' "$program" > "$work/expected"
  stet run "$program" > "$work/printed"
  diff "$work/expected" "$work/printed"
done
