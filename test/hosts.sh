#!/bin/sh
# Builds the library for C, and runs the C programs that call it.
set -eu

stet build --lib c reverb.stet -o dist/c
for program in test mixer bench musical; do
  cc -O2 -Wall -Wextra -iquote dist/c hosts/c/$program.c dist/c/libreverb.a -pthread -lm -o dist/$program
done

dist/test
dist/mixer dist/song.wav > dist/mixer.txt
diff test/mixer.expected dist/mixer.txt
[ "$(wc -c < dist/song.wav)" -eq 960044 ]
[ "$(dist/musical)" = "The sound's level is 0.1374." ]
dist/bench
