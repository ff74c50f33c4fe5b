#!/bin/sh
# The library has a version of its vector code for each kind of processor, and a machine with
# AVX-512 only ever runs that one. This runs the C tests of the sound on the next narrower version.
set -eu
. hosts/c/build.sh

dist=dist/avx2
stet build --lib c --no-avx512 reverb.stet -o $dist
for name in steady_rooms changes refusals page_faults any_show ring_outs; do run_test $name; done
