#!/bin/sh
# The library has a version of its vector code for each kind of processor, and a machine with
# AVX-512 only ever runs that one. This runs the C tests of the sound on the next narrower version.
set -eu

stet build --lib c --no-avx512 reverb.stet -o dist/avx2
for program in test any_show ring_outs; do
  cc -O2 -Wall -Wextra -iquote dist/avx2 hosts/c/$program.c dist/avx2/libreverb.a -pthread -lm -Wl,-z,now -o dist/avx2/$program
  dist/avx2/$program
done
