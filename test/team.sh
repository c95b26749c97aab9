#!/bin/sh
# team.sh [STRINGS BATCH]
# Each of 40 translators imports and reviews every string in their own language. Sharing that work
# in small messages should take about as much processor time as in large ones. Three times as much
# fails, which leaves room for a busy machine.
set -eu
strings=${1:-600}
batch=${2:-200}

for i in $(seq -w "$strings"); do
  printf '\nmsgctxt "k%s"\nmsgid "Open item %s"\nmsgstr "Eintrag %s öffnen"\n' "$i" "$i" "$i"
done > all.po

# Prints the milliseconds that a run takes, given the network's faults and batch.
time_run() {
  {
    echo 'nodes dev'
    for i in $(seq 40); do printf 'nodes t%s\nlanguage l%s one other\n' "$i" "$i"; done
    printf 'dev: template all.po\nsettle\n'
    for i in $(seq 40); do printf 't%s: %s l%s all.po\n' "$i" import "$i" "$i" review "$i"; done
    printf 'network %s batch %s\nsettle\n' "$1" "$2"
    printf 'plurals l1 "n != 1"\nt40: export l1 out.po\n'
  } > script
  rm -f out.po
  ("$PROGRAM" run script > out; times) > used
  tail -n +8 out.po | cmp - all.po >&2
  awk -F '[ms]' 'NR == 2 { printf "%d\n", 1000 * (60 * $1 + $2) }' used
}

compare() {
  small=$(time_run "$1" "$batch")
  large=$(time_run "$1" 1000000)
  echo "$1: $small ms, and $large ms with a large batch"
  test "$small" -le $((3 * large)) || code=1
}

code=0
compare 'loss 25 duplicates 10 delay 5'
compare 'loss 25 duplicates 10 delay 5 crashes 2'
compare 'loss 0'
compare 'loss 50 delay 1 crashes 10'
exit $code
