#!/bin/sh
# Runs each of README.md's `sh` blocks in a new folder that has only the program and the demo. If a
# `text` block follows one, that's all that it may print.
set -eu
top=$(cd "$(dirname "$0")/.." && pwd)

awk '/^```sh$/ { file = ++count ".example"; next }
  /^```text$/ { file = count ".expected"; next }
  /^```$/ { file = "" }
  file { print > file }' "$top/README.md"

for example in *.example; do
  number=${example%.example}
  mkdir -p "$number/tmp"
  ln -s "$PROGRAM" "$number/tmp/main"
  ln -s "$top/demo" "$number/demo"
  (cd "$number" && sh -e "../$example") > printed
  if [ -f "$number.expected" ]; then diff "$number.expected" printed; fi
done
