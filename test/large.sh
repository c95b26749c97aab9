#!/bin/sh
# A desktop's worth of strings: 5,000 in 8 languages, of which half are reworded after they ship.
# A translator then adopts a draft for each of those.
set -eu

awk 'function text(i) { return "Open item " (i * 7919 % 10007) " of list " (i * 104729 % 997) " in {app}" }
BEGIN {
  print "nodes dev ann rev"
  for (l = 0; l < 8; l++) print "language l" l " one other"
  print "network loss 20 duplicates 10 delay 3"
  for (i = 0; i < 5000; i++) print "dev: add k" i " \"" text(i) "\""
  print "settle"
  for (l = 0; l < 8; l++) for (i = 0; i < 5000; i++) print "ann: translate k" i " l" l " \"" i " {app}\""
  print "settle"
  for (l = 0; l < 8; l++) for (i = 0; i < 5000; i++) print "rev: approve k" i " l" l " \"" i " {app}\""
  for (i = 0; i < 5000; i += 2) print "dev: reword k" i " \"" text(i) "...\""
  print "settle"
  print "dev: crash"
  print "dev: restart"
  print "dev: release"
  for (l = 0; l < 8; l++) for (i = 0; i < 5000; i += 2) print "ann: adopt k" i " l" l " 1"
  print "ann: release"
}' > script

"$PROGRAM" run script > out
test "$(grep -c '^catalog l[0-7]: 2,500 of 5,000 strings$' out)" = 16
test "$(grep -c '^    was v1 ' out)" = 20000
test "$(grep -c '^    draft 1: ' out)" = 20000
sed -n 's/^    draft 1: \("[^"]*"\).*/\1/p' out > offered
sed -n 's/^    \("[^"]*"\) by ann: not approved$/\1/p' out > adopted
cmp offered adopted

"$PROGRAM" simulate --nodes 12 --edits 3000 --loss 50 --crashes 10 > out
grep -q 'every node has every confirmed edit' out
