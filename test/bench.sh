#!/bin/sh
# Checks that the benchmark gives a figure for the block sizes that it's asked for, and that no row is slower.
# slow/budget.sh checks the figure against other shows.
set -eu
. hosts/c/build.sh

dist=dist/timing
stet build --lib c reverb.stet -o $dist
compile bench hosts/c/bench/bench.c
cd $dist
./bench 32 441 > rows.txt
for size in 32 441; do
  figure=$(sed -n "s/^For blocks of $size, plan on \(.*\) ns a unit\.$/\1/p" rows.txt)
  awk -v size=$size -v figure="$figure" '$1 == size && $NF > most { most = $NF } END { exit !(0 < most && most <= figure + 0) }' rows.txt
done

for size in 0 64x 1048577; do
  if ./bench $size 2> /dev/null; then exit 1; fi
done
