#!/bin/sh
# Checks that the benchmark builds and runs to its end.
set -eu

stet build --lib c reverb.stet -o dist/timing
cc -O2 -Wall -Wextra -iquote dist/timing hosts/c/bench.c dist/timing/libreverb.a -pthread -lm -Wl,-z,now -o dist/timing/bench
dist/timing/bench
