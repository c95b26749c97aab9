#!/bin/sh
# 5,000 strings ship in 40 languages, are all reworded, and are kept with one line each. After a
# crash and a sync, another node ships them all.
set -eu

awk 'BEGIN {
  print "nodes dev ann"
  for (l = 0; l < 40; l++) print "language l" l " one other"
  for (i = 0; i < 5000; i++) {
    print "dev: add k" i " \"Open " i "...\""
    for (l = 0; l < 40; l++) {
      print "dev: translate k" i " l" l " k" i ".l" l
      print "dev: approve k" i " l" l " k" i ".l" l
    }
    print "dev: reword k" i " \"Open " i "…\""
    print "dev: keep k" i " 1"
  }
  print "dev: crash"
  print "dev: restart"
  print "dev: sync ann"
  print "ann: release"
}' > script

"$PROGRAM" run script > out
test "$(grep -c ": kept in $(seq -s ', ' -f 'l%g' 0 39)\$" out)" = 5000

# Every entry has its own string's wording, in its own language.
test "$(awk '/^catalog / { code = substr($2, 1, length($2) - 1) }
  $2 == "=" && $3 == "\"" $1 "." code "\"" { right++ }
  END { print right }' out)" = 200000
