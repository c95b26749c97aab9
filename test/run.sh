#!/bin/sh
# Tests the output and exit codes of the built program, $PROGRAM. It runs in an empty folder.
set -eu
demo=$(dirname "$0")/../demo

"$PROGRAM" run "$demo/menus.txt" > out
diff "$demo/menus.out" out

code=0
printf 'nodes ann bo\nnetwork loss 100\nann: add open Open\nsettle\n' | "$PROGRAM" run 2> err || code=$?
test "$code" = 1
grep -q "can't settle" err
