#!/bin/sh
# Plans by the benchmark, as README.md says, and checks that shows keep to the plan. It needs a quiet machine.
set -eu
. hosts/c/build.sh

dist=dist/budget
stet release reverb.stet --lib c -o $dist
compile bench hosts/c/bench/bench.c
compile shows_keep_to_plan hosts/c/slow/shows_keep_to_plan.c
cd $dist

status=0
for size in 16 32 64 128 256; do
  figure=$(./bench $size | sed -n 's/.* plan on \(.*\) ns a unit\.$/\1/p')
  ./shows_keep_to_plan $size "$figure" || status=1
done
exit $status
