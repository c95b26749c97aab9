#!/bin/sh
# A team of 40 at full size, with the default batch. It takes over a minute and 3 GB, so the gate
# doesn't run it. After `stet build`, run it from the project's top.
set -eu
top=$PWD
work=$(mktemp -d)
trap 'rm -r "$work"' EXIT
cd "$work"
PROGRAM=$top/tmp/main "$top/test/team.sh" 5000 500
