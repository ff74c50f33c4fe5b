#!/bin/sh
# Plans by the benchmark, as README.md says, and checks that shows keep to the plan. It needs a quiet machine.
set -eu

stet release reverb.stet --lib c -o dist/budget
cd dist/budget
for program in bench planned; do
  cc -O2 -Wall -Wextra -iquote . ../../hosts/c/$program.c libreverb.a -pthread -lm -Wl,-z,now -o $program
done

status=0
for size in 16 32 64 128 256; do
  figure=$(./bench $size | sed -n 's/.* plan on \(.*\) ns a unit\.$/\1/p')
  ./planned $size "$figure" || status=1
done
exit $status
