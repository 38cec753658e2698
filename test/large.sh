#!/bin/sh
# Takes 10,000 samples, far more than a lab has distinct tags for, through two rounds of runs.
set -eu

# Prints a sheet of samples whose tags are all at least 3 apart within each block of `distinct`.
make_samples() {
  awk -v distinct="$1" 'BEGIN {
    print "sample,tag,volume_ul,target_reads"
    for (sample = 0; sample < 10000; sample++) {
      word = ""
      rest = sample % distinct
      for (place = 0; place < 7; place++) {
        word = word substr("ACGT", rest % 4 + 1, 1)
        rest = int(rest / 4)
      }
      print "s" sample "," word word "+" word ",20,1000000"
    }
  }'
}

# Prints counts for one pool of plan.csv, from libraries whose strengths vary 20-fold.
sequence() {
  awk -F, -v pool="$1" 'BEGIN { print "sample,reads,duplicates,usable_reads" }
    $1 == pool {
      reads = int($3 * 100000 * (substr($2, 2) % 20 + 1))
      printf "%s,%.0f,%.0f,%.0f\n", $2, reads, int(reads / 50), int(reads * 0.9)
    }' plan.csv
}

# Checks that the plan has this many pools, and then runs them all.
run_pools() {
  "$PROGRAM" plan --csv > plan.csv
  test "$(tail -n 1 plan.csv | cut -d, -f1)" = "$2"
  for pool in $(seq "$2"); do
    "$PROGRAM" mix "$1-$pool" plan.csv --pool "$pool" > out
  done
  for pool in $(seq "$2"); do
    sequence "$pool" > counts.csv
    "$PROGRAM" add "$1-$pool" counts.csv > out
  done
}

# One huge pool, and then a few that reuse the same tags.
for layout in "10000 1" "2000 5"; do
  set -- $layout
  rm -f topup.json
  make_samples "$1" > samples.csv
  "$PROGRAM" init --run-reads 20000000000 > out
  "$PROGRAM" samples samples.csv > out
  run_pools first "$2"
  grep -q '^4,500 finished, 5,500 to sequence, 0 waiting for counts, 0 to prepare afresh' out
  run_pools second "$2"
done

# Libraries of many strengths are topped up in coarse steps that the minimum isn't a multiple of.
"$PROGRAM" withdraw second-1 > out
"$PROGRAM" set --volume-step 0.3 > out
"$PROGRAM" plan --csv > plan.csv
awk -F, 'NR > 1 { volume = int($3 * 100 + 0.5); if (volume % 30 != 0 || volume < 100) exit 1 }
  END { if (NR < 1000) exit 1 }' plan.csv

# A full pool and a nearly empty one are evened out, which makes room for the margin.
rm -f topup.json
make_samples 10000 > samples.csv
"$PROGRAM" init --run-reads 9000000000 --margin 30 > out
"$PROGRAM" samples samples.csv > out
"$PROGRAM" plan > before
test "$(grep -c '^Pool .* at least 6,500,000,000 reads' before)" = 2

# Every sample is shelved at once, and then brought back.
names=$(tail -n +2 samples.csv | cut -d, -f1)
"$PROGRAM" shelve $names > out
"$PROGRAM" plan > out
grep -q '^0 finished, 0 to sequence, .* 10,000 shelved\.$' out
"$PROGRAM" unshelve $names > out
"$PROGRAM" plan > after
cmp before after
